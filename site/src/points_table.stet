// A curve's points, as they were entered.
import fields
import locale
import extra/data_table
import ../../share/curve { Curve, Hertz, Strength, max_points }

data Row { hertz: Hertz, strength: Strength }

Row is fields.Fields

pub view PointsTable(label: Str, points: Curve) {
  live rows = points.map(point => Row { hertz: point.hertz, strength: point.strength })
  live columns = [
    data_table.column("hertz", "Frequency, Hz", sortable: false),
    data_table.column("strength", "Strength, g", sortable: false),
  ]
  live table = data_table.table(@rows, row => "{row.hertz}", @columns, data_table.Query {
    page_size: max_points,
  })

  <data_table.Table table={@table} label={label} cards={false} class="points-table">
    view cell(row, field) {
      match field {
        "hertz" => "{locale.number(F64(row.hertz), decimals: 1)}"
        else => "{locale.number(F64(row.strength), decimals: 2)}"
      }
    }
  </data_table.Table>
}
