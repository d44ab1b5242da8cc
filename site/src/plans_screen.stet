// The first screen, which has an engineer's own tests, or for a supervisor, everyone's.
import icons { Icon }
import ../../src/account { Me }
import ../../src/engineers
import ../../src/overview { Status, Summary }
import ./layout { Shell }
import ./plans_table { PlansTable, tone_of }

view PlansScreen() at "/" in Shell {
  live me = await Server.account.me()
  live own = await Server.engineers.own_allowance()
  live tests = await Server.overview.everything()
  live heading = if @me.is_supervisor { "The lab's tests" } else { "My tests" }

  <title>{@heading}</title>
  <header>
    <hgroup>
      <h1>{@heading}</h1>
      <p>"Each is checked against the limits as they stand right now."</p>
    </hgroup>
    <a class="button primary" href="/tests/new"><Icon name={icons.plus}/>"Plan a test"</a>
  </header>
  if not @me.is_supervisor and @own.curves().is_empty() {
    <p class="alert warning">
      "You have no limit yet, so none of your tests can pass. Ask a supervisor to set one."
    </p>
  }
  if @tests.is_empty() {
    <FirstSteps me={@me}/>
  } else {
    <Counts tests={@tests}/>
    <PlansTable tests={@tests} left_out={if @me.is_supervisor { [] } else { ["engineer"] }}/>
  }
}

table count_label(status: Status) -> Str {
  :lost_pass      => "Lost their pass"
  :refused        => "Don't pass"
  :passes_for_now => "Pass with an increase"
  :passes         => "Pass"
}

view Counts(tests: List<Summary>) {
  <dl class="stats">
    for status in Status.all key status {
      count = tests.count(summary => summary.status == status)
      <div>
        <dt>{count_label(status)}</dt>
        <dd class={if count > 0 { tone_of(status) } else { "muted" }}>
          "{count}"
        </dd>
      </div>
    }
  </dl>
}

view FirstSteps(me: Me) {
  <div class="empty">
    <Icon name={icons.activity}/>
    <h2>"No tests have been planned yet"</h2>
    if me.is_supervisor {
      <p>
        "To get the lab going, " <a href="/parts/new">"add a part"</a> ", "
        <a href="/people">"invite your engineers"</a>
        " and "
        <a href="/engineers">"set their limits"</a> "."
      </p>
    } else {
      <p>"Plan one, and it's charted against your limit and the part's as you type."</p>
    }
  </div>
}
