// A supervisor's list of everyone's limits.
import fields
import locale
import time
import extra/data_table { DataTable }
import ../../share/curve { Strength }
import ../../share/who { Who }
import ../../src/account { Addresses }
import ../../src/engineers { Engineer }
import ../../src/people
import ./direction { Isolated }
import ./layout { Shell }
import ./names { Address }
import ./roster
import ./words

// The table sorts and searches by `label`.
data Row { who: Who, label: Text, range: Text?, peak: Strength?, raised_through: time.Date? }

Row is fields.Fields

fn Row.new(engineer: Engineer, addresses: Addresses?) -> Row {
  standing = engineer.allowance.standing
  Row {
    who: engineer.who,
    label: names.with_address(engineer.who, addresses),
    range: standing.map(limit => words.range_of(limit)),
    peak: standing.map(limit => curve.peak(limit)),
    raised_through: engineer.allowance.increases.map(increase => increase.last_day).max(),
  }
}

view EngineersScreen() at "/engineers" in Shell {
  live everyone = await Server.engineers.list()
  live accounts = await Server.people.list()
  live addresses = Server.account.addresses()
  live rows = roster.listed(@everyone, @accounts).map(engineer => Row(engineer, @addresses))
  live columns = [
    data_table.column("label", "Engineer", cell_class: "wrap"),
    data_table.column("range", "Limit covers", sortable: false),
    data_table.column("peak", "Greatest strength"),
    data_table.column("raised_through", "Increase"),
  ]
  live table = data_table.table(@rows, row => row.who.id, @columns, default_sort: "label")

  <title>"Engineers"</title>
  <header>
    <hgroup>
      <h1>"Engineers"</h1>
      <p>"Nobody's tests pass until they have a limit, and nobody sets their own."</p>
    </hgroup>
  </header>
  <DataTable table={@table} label="Engineers">
    view cell(row, field) {
      match field {
        "label" => {
          <a class="row-link" href="/engineers/{row.who.id}"><Isolated text={row.who.name}/></a>
          <Address who={row.who}/>
        }
        "range" => if row.range is some(range) {
          "{range}"
        } else {
          <span class="muted">"No limit yet"</span>
        }
        "raised_through" => if row.raised_through is some(day) {
          <span class="badge for-now">"Through {locale.date(day)}"</span>
        }
        else => if row.peak is some(peak) { "{words.strength(F64(peak))}" }
      }
    }
  </DataTable>
}
