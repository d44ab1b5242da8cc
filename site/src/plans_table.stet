// A table of tests, and how each stands.
import fields
import locale
import extra/data_table { Column, DataTable, FilterOption }
import ../../share/who { Who }
import ../../src/account { Addresses }
import ../../src/overview { Status, Summary }
import ./direction { Isolated, isolated }
import ./names { Name }
import ./words

// The table sorts, filters and searches by these fields.
data Row {
  id: Text,
  title: Text,
  status: Status,
  badge: Text,
  part: Text,
  who: Who,
  engineer: Text,  // with their address, which keeps namesakes apart
  range: Text,
  peak: F64,
}

Row is fields.Fields

fn Row.new(summary: Summary, addresses: Addresses?) -> Row {
  Row {
    id: summary.id,
    title: summary.title,
    status: summary.status,
    badge: match summary.pass_ends {
      some(day) => "Passes through {locale.date(day, :month_and_day)}"
      none => label_of(summary.status)
    },
    part: isolated(summary.part),
    who: summary.engineer,
    engineer: names.with_address(summary.engineer, addresses),
    range: words.range(summary.from, summary.to),
    peak: F64(summary.peak),
  }
}

pub table label_of(status: Status) -> Str {
  :lost_pass      => "Lost its pass"
  :refused        => "Doesn't pass"
  :passes_for_now => "Passes for now"
  :passes         => "Passes"
}

pub table tone_of(status: Status) -> Literal {
  :lost_pass      => "danger lost"
  :refused        => "danger"
  :passes_for_now => "for-now"
  :passes         => "success"
}

fn columns_without(left_out: [Text]) -> List<Column> {
  statuses = Status.all.map(status => FilterOption { value: status.name, label: label_of(status) })
  every_column: List<Column> = [
    data_table.column("title", "Test", cell_class: "wrap"),
    data_table.column("status", "Verdict", options: statuses, also_shows: ["badge"]),
    data_table.column("part", "Part", filter: true, cell_class: "wrap"),
    data_table.column("engineer", "Engineer", filter: true, cell_class: "wrap"),
    data_table.column("range", "Frequencies", sortable: false),
    data_table.column("peak", "Peak"),
  ]

  every_column.filter(column => not left_out.has(column.field))
}

// `left_out` names the columns that would be the same in every row.
pub view PlansTable(tests: List<Summary>, left_out: List<Text>) {
  live columns = columns_without(left_out)
  live addresses = Server.account.addresses()
  live rows = tests.map(it => Row(it, @addresses))
  live table = data_table.table(@rows, row => row.id, @columns, default_sort: "status")

  <DataTable table={@table} label="Tests" class="tests">
    view cell(row, field) {
      match field {
        "title" => <a class="row-link" href="/tests/{row.id}"><Isolated text={row.title}/></a>
        "status" => <span class="badge {tone_of(row.status)}">{row.badge}</span>
        "part" => <Isolated text={row.part}/>
        "engineer" => <Name who={row.who}/>
        "peak" => "{words.strength(row.peak)}"
        else => "{@table.cell_text(row, field)}"
      }
    }
  </DataTable>
}

pub view PlansSection(heading: Str, tests: List<Summary>, left_out: List<Text>) {
  <section>
    <h2>{heading}</h2>
    if tests.is_empty() {
      <p class="muted">"There are none yet."</p>
    } else {
      <PlansTable tests={tests} left_out={left_out}/>
    }
  </section>
}
