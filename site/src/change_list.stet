// The history of a part's limit or an engineer's.
import locale
import ../../src/changes { Entry }
import ./direction { Isolated }
import ./names { Name }
import ./points_table { PointsTable }

pub view ChangeList(entries: List<Entry>) {
  <section>
    <h2>"History"</h2>
    <ul class="list folding changes">
      for entry in entries { <ChangeRow entry={entry}/> }
    </ul>
  </section>
}

view ChangeRow(entry: Entry) {
  var is_opened = false

  <li>
    <details on.toggle={@is_opened = true}>
      <summary>
        <span>
          <strong><WhatHappened entry={entry}/></strong>
          <small>
            {locale.date_time(entry.at)}
            if not entry.reason.is_empty() { " · "<Isolated text={entry.reason}/> }
          </small>
        </span>
      </summary>
      if @is_opened { <PointsTable label="Its points" points={entry.points}/> }
    </details>
  </li>
}

view WhatHappened(entry: Entry) {
  increase = "an increase through {entry.last_day.map(day => locale.date(day)) else ""}"

  match entry.cause {
    :part_limit | :standing_limit => { <Name who={entry.by}/>" set the limit" }
    :increase_granted => { <Name who={entry.by}/>" granted {increase}" }
    :increase_withdrawn => { <Name who={entry.by}/>" withdrew {increase}" }
    :increase_expired => "An increase ran out"
  }
  match entry.copied_from {
    some(:person(who)) => { ", copied from "<Name who={who}/> }
    some(:never_joined) => ", copied from someone who never joined"
    none => {}
  }
}
