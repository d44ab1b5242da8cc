// One engineer's limit, as they or a supervisor see it.
import icons { Icon }
import ../../src/account
import ../../src/changes
import ../../src/engineers
import ../../src/overview
import ./change_list { ChangeList }
import ./chart/chart { Chart }
import ./increase_list { IncreaseList }
import ./layout { Shell }
import ./names
import ./plans_table { PlansSection }
import ./points_table { PointsTable }
import ./traces
import ./words

view EngineerScreen(id: Text) at "/engineers/{id}" in Shell {
  live me = await Server.account.me()
  live engineer = await Server.engineers.one(id)
  live tests = await Server.overview.of_engineer(id)
  live history = await Server.changes.of_engineer(id)
  live allowance = @engineer.allowance

  <header>
    <hgroup>
      if id == @me.id {
        <title>"My limit"</title>
        <h1>"My limit"</h1>
      } else {
        <names.Heading who={@engineer.who} after="'s limit"/>
      }
      <p>
        if @allowance.standing is some(standing) { "It covers {words.range_of(standing)}. " }
        if id == @me.id and @me.is_supervisor {
          "Only another supervisor can change it."
        } else {
          "Only a supervisor can change it."
        }
      </p>
    </hgroup>
    if @engineer.may_change {
      <a class="button" href="/engineers/{id}/increase">
        <Icon name={icons.calendar_clock}/>"Grant an increase"
      </a>
      <a class="button primary" href="/engineers/{id}/limit">
        <Icon name={icons.pencil}/>"Set limit"
      </a>
    }
  </header>
  if @allowance.curves().is_empty() {
    <p class="empty">"No limit has been set yet, so no test can pass."</p>
  } else {
    <div class="bench">
      <Chart label="The engineer's limit" traces={traces.engineer(@allowance)}/>
      <aside class="stack">
        if @allowance.standing is some(standing) {
          <PointsTable label="The limit's points" points={standing}/>
        } else {
          <p class="empty">
            "There's no standing limit, so only what an increase allows can pass."
          </p>
        }
      </aside>
    </div>
    <IncreaseList engineer={@engineer}/>
  }
  if @me.is_supervisor {
    <PlansSection heading="Tests" tests={@tests} left_out={["engineer"]}/>
  }
  if not @history.is_empty() { <ChangeList entries={@history}/> }
}
