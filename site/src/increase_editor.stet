// Where a supervisor raises an engineer's limit for a while.
import drafts
import editing { Draft }
import router
import time
import ../../src/engineers { Engineer }
import ../../src/increases { Grant }
import ../../src/plans { Details }
import ./chart/chart { Chart }
import ./impact_panel { ImpactPanel }
import ./layout { Field, FormButtons, SupervisorShell }
import ./names { Name }
import ./points_field { PointsField, add_blank_points, typed_so_far }
import ./traces

view IncreaseEditor(id: Text) at "/engineers/{id}/increase" in SupervisorShell {
  live engineer = await Server.engineers.one(id)
  live today = await Server.increases.today()

  <IncreasePage engineer={@engineer} today={@today} on.done={router.push("/engineers/{id}")}/>
}

// The same, starting from just what one test needs.
view IncreaseForPlan(
  id: Text,
  plan_id: Text,
) at "/engineers/{id}/increase/{plan_id}" in SupervisorShell {
  live engineer = await Server.engineers.one(id)
  live today = await Server.increases.today()
  live report = await Server.plans.one(plan_id)

  // If the form followed the test, its engineer could change what's about to be granted.
  var as_opened = @report.written.details

  if @report.written.details.points != @as_opened.points {
    <p class="alert warning" role="status">
      <span>
        <Name who={@report.engineer}/>" has changed the test's points since you opened this form."
      </span>
    </p>
  }
  <IncreasePage
    engineer={@engineer}
    today={@today}
    plan={@as_opened}
    on.done={router.push("/tests/{plan_id}")}
  />
}

view IncreasePage(engineer: Engineer, today: time.Date, plan: Details? = none, on.done) {
  <header>
    <hgroup>
      <names.Heading who={engineer.who} before="Raise " after="'s limit for a while"/>
      <p>"It needs points only where they need more. Every part's limit still applies."</p>
    </hgroup>
  </header>
  if engineer.may_change {
    <IncreaseForm engineer={engineer} today={today} plan={plan} on.done={on.done()}/>
  } else {
    <p class="alert warning">"You can't change your own limit. Ask another supervisor."</p>
  }
}

fn fill_in(edit draft: Draft<Grant>, plan: Details?) {
  if plan is some(details) {
    draft.points.set(details.points)
    draft.reason.set("For {details.title}")
  } else {
    add_blank_points(edit draft.points)
  }
}

view IncreaseForm(engineer: Engineer, today: time.Date, plan: Details?, on.done) {
  var draft = Draft<Grant>.blank().preset((edit new) => fill_in(edit new, plan))
  live shown =
    traces.engineer(engineer.allowance) + traces.new_increase(typed_so_far(@draft.points))

  <form
    class="editor"
    edits={edit @draft}
    key={engineer.id}
    on.submit={
      await Server.increases.grant(engineer.id, form)
      await on.done()
    }
  >
    <div class="stack">
      <PointsField label="The most that they may use meanwhile" points={edit @draft.points}/>
      <Field label="Last day" type="date" min="{today}" value={edit @draft.last_day} required/>
      <Field label="Reason" value={edit @draft.reason} required/>
      <FormButtons save="Grant increase" on.cancel={on.done()}/>
    </div>
    <div class="stack">
      <Chart label="The engineer's limit" traces={@shown}/>
      <ImpactPanel change={:increase} id={engineer.id} points={@draft.points.value()}/>
    </div>
    <drafts.Autosave name="increase"/>
  </form>
}
