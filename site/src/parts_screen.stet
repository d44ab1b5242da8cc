// The list of parts.
import fields
import icons { Icon }
import extra/data_table { DataTable }
import ../../share/curve { Strength }
import ../../src/account
import ../../src/parts { Part }
import ./direction { Isolated }
import ./layout { Shell }
import ./words

data Row { id: Text, name: Text, range: Text, peak: Strength }

Row is fields.Fields

fn Row.new(part: Part) -> Row {
  limit = part.details.limit
  Row {
    id: part.id,
    name: part.details.name,
    range: words.range_of(limit),
    peak: curve.peak(limit),
  }
}

view PartsScreen() at "/parts" in Shell {
  live me = await Server.account.me()
  live all_parts = await Server.parts.list()
  live columns = [
    data_table.column("name", "Part"),
    data_table.column("range", "Limit covers", sortable: false),
    data_table.column("peak", "Greatest strength"),
  ]
  live table = data_table.table(@all_parts.map(part => Row(part)), row => row.id, @columns)

  <title>"Parts"</title>
  <header>
    <hgroup>
      <h1>"Parts"</h1>
      <p>"No test may go over a part's limit, whoever runs it."</p>
    </hgroup>
    if @me.is_supervisor {
      <a class="button primary" href="/parts/new"><Icon name={icons.plus}/>"Add a part"</a>
    }
  </header>
  <DataTable table={@table} label="Parts" empty="There are no parts yet.">
    view cell(row, field) {
      match field {
        "name" => <a class="row-link" href="/parts/{row.id}"><Isolated text={row.name}/></a>
        "peak" => "{words.strength(F64(row.peak))}"
        else => "{@table.cell_text(row, field)}"
      }
    }
  </DataTable>
}
