// When a test was saved, and when it gained or lost its pass.
import locale
import ../../src/outcomes { Event }
import ./names { Name }

pub view EventList(events: List<Event>) {
  <div>
    <h2>"History"</h2>
    <ul class="list events">
      for event in events {
        <li>
          <div>
            <strong class={if event.passes { "status success" } else { "status danger" }}>
              {result_of(event)}
            </strong>
            <small><Why event={event}/></small>
            <small>{locale.date_time(event.at)}</small>
          </div>
        </li>
      }
    </ul>
  </div>
}

fn result_of(event: Event) -> Str {
  result_words(is_saving: event.cause is none, passes: event.passes)
}

table result_words(is_saving: Bool, passes: Bool) -> Str {
  true  | true  => "Passed"
  true  | false => "Didn't pass"
  false | true  => "Gained a pass"
  false | false => "Lost its pass"
}

view Why(event: Event) {
  match event.cause {
    none => { <Name who={event.by}/>" saved it." }
    some(:part_limit) => { <Name who={event.by}/>" changed the part's limit." }
    some(:standing_limit) => { <Name who={event.by}/>" changed the engineer's limit." }
    some(:increase_granted) => { <Name who={event.by}/>" granted an increase." }
    some(:increase_withdrawn) => { <Name who={event.by}/>" withdrew an increase." }
    some(:increase_expired) => "An increase ran out."
  }
}
