// Where a supervisor sets an engineer's standing limit.
import drafts
import editing { Draft }
import router
import ../../share/allowance { Allowance }
import ../../share/limit_form { form_for }
import ../../src/engineers { Engineer }
import ../../src/people
import ./chart/chart { Chart }
import ./copy_from_field { CopyFromField }
import ./impact_panel { ImpactPanel }
import ./layout { FormButtons, SupervisorShell }
import ./names
import ./points_field { PointsField, add_blank_points, typed_so_far }
import ./roster
import ./traces

view LimitEditor(id: Text) at "/engineers/{id}/limit" in SupervisorShell {
  live engineer = await Server.engineers.one(id)
  live everyone = await Server.engineers.list()
  live accounts = await Server.people.list()
  live others = roster.listed(@everyone, @accounts).filter(it => it.id != id)

  <names.Heading who={@engineer.who} before="Set " after="'s limit"/>
  if @engineer.may_change {
    <EditLimit engineer={@engineer} others={@others} on.done={router.push("/engineers/{id}")}/>
  } else {
    <p class="alert warning">"You can't change your own limit. Ask another supervisor."</p>
  }
}

view EditLimit(engineer: Engineer, others: List<Engineer>, on.done) {
  live saved = engineer.allowance.standing
  var draft = Draft.of(form_for(@saved)).preset((edit new) => add_blank_points(edit new.points))
  live typed = typed_so_far(@draft.points)
  live proposed = Allowance { ..engineer.allowance, standing: @typed }

  <form
    class="editor"
    edits={edit @draft}
    key={engineer.id}
    on.submit={
      await Server.engineers.set_limit(engineer.id, form)
      await on.done()
    }
  >
    <div class="stack">
      <CopyFromField
        others={others}
        chosen={edit @draft.copy_from}
        on.choose={@draft.points.set(value)}
      />
      <PointsField label="The most that they may use" points={edit @draft.points}/>
      if not engineer.allowance.increases.is_empty() {
        <p class="alert">"Their increases stay in force, even if you lower this."</p>
      }
      <FormButtons save="Save limit" on.cancel={on.done()}/>
    </div>
    <div class="stack">
      <Chart
        label="The engineer's limit"
        traces={traces.former(@saved, @typed) + traces.engineer(@proposed)}
      />
      <ImpactPanel change={:standing_limit} id={engineer.id} points={@draft.points.value()}/>
    </div>
    <drafts.Autosave name="limit"/>
  </form>
}
