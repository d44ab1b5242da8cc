// Where a supervisor raises an engineer's limit for a while.
import editing { Draft }
import router
import time
import ../../src/engineers { Engineer }
import ../../src/increases { Grant }
import ./chart/chart { Chart }
import ./layout { Field, FormButtons, SupervisorShell }
import ./points_field { PointsField, add_blank_points, typed_so_far }
import ./traces

view IncreaseEditor(id: Text) at "/engineers/{id}/increase" in SupervisorShell {
  live engineer = await Server.engineers.one(id)
  live today = await Server.increases.today()

  <title>"Raise {@engineer.name}'s limit"</title>
  <hgroup>
    <h1>"Raise {@engineer.name}'s limit for a while"</h1>
    <p>"Enter just the frequencies that need more. Every part's limit still applies."</p>
  </hgroup>
  if @engineer.may_change {
    <IncreaseForm engineer={@engineer} today={@today} on.done={router.push("/engineers/{id}")}/>
  } else {
    <p class="alert warning">"You can't change your own limit. Ask another supervisor."</p>
  }
}

view IncreaseForm(engineer: Engineer, today: time.Date, on.done) {
  var draft = Draft<Grant>.blank().preset((edit new) => add_blank_points(edit new.points))
  live shown =
    traces.engineer(engineer.allowance) + traces.new_increase(typed_so_far(@draft.points))

  <form
    class="editor"
    edits={edit @draft}
    key={engineer.id}
    on.submit={
      await Server.increases.grant(engineer.id, form)
      await on.done()
    }
  >
    <div class="stack">
      <PointsField label="The most that they may use meanwhile" points={edit @draft.points}/>
      <Field label="Last day" type="date" min="{today}" value={edit @draft.last_day} required/>
      <Field label="Reason" value={edit @draft.reason} required/>
      <FormButtons save="Grant increase" on.cancel={on.done()}/>
    </div>
    <Chart label="The engineer's limit" traces={@shown}/>
  </form>
}
