// When a test was saved, and when it gained or lost its pass.
import locale
import ../../src/outcomes { Event }

pub view EventList(events: List<Event>) {
  <div>
    <h2>"History"</h2>
    <ul class="list events">
      for event in events {
        <li>
          <div>
            <strong class={if event.passes { "status success" } else { "status danger" }}>
              {result_of(event)}
            </strong>
            <small>{why(event)}</small>
            <small>{locale.date_time(event.at)}</small>
          </div>
        </li>
      }
    </ul>
  </div>
}

fn result_of(event: Event) -> Str {
  result_words(is_saving: event.cause is none, passes: event.passes)
}

table result_words(is_saving: Bool, passes: Bool) -> Str {
  true  | true  => "Passed"
  true  | false => "Didn't pass"
  false | true  => "Gained a pass"
  false | false => "Lost its pass"
}

fn why(event: Event) -> Text {
  match event.cause {
    none => "{event.by} saved it."
    some(:part_limit) => "{event.by} changed the part's limit."
    some(:standing_limit) => "{event.by} changed the engineer's limit."
    some(:increase_granted) => "{event.by} granted an increase."
    some(:increase_withdrawn) => "{event.by} withdrew an increase."
    some(:increase_expired) => "An increase ran out."
  }
}
