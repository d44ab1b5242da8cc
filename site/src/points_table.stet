// A curve's points, as they were entered.
import fields
import icons { Icon }
import locale
import extra/data_table
import widgets/toasts
import ../../share/curve { Curve, Hertz, Strength, max_points }
import ./pasting

data Row { hertz: Hertz, strength: Strength }

Row is fields.Fields

pub view PointsTable(label: Str, points: Curve) {
  live rows = points.map(point => Row { hertz: point.hertz, strength: point.strength })
  live columns = [
    data_table.column("hertz", "Frequency, Hz", sortable: false),
    data_table.column("strength", "Strength, g", sortable: false),
  ]
  live table = data_table.table(@rows, row => "{row.hertz}", @columns, data_table.Query {
    page_size: max_points,
  })

  <div class="points-table">
    <p>"Lines: {points[0].lines.label}"</p>
    <data_table.Table table={@table} label={label} cards={false} style.max-height="26rem">
      view cell(row, field) {
        match field {
          "hertz" => "{locale.number(F64(row.hertz), decimals: 1)}"
          else => "{locale.number(F64(row.strength), decimals: 2)}"
        }
      }
    </data_table.Table>
    <button
      class="ghost small"
      on.click={
        if await Clipboard.write(pasting.as_text(points)) {
          toasts.show("Copied. You can paste them into a spreadsheet, a test or a limit.")
        } else {
          toasts.show("This browser didn't allow copying.", kind: :error)
        }
      }
    >
      <Icon name={icons.clipboard_copy}/>"Copy points"
    </button>
  </div>
}
