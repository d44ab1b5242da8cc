// Where a supervisor adds a part or changes one.
import drafts
import editing { Draft }
import router
import ../../share/curve { Curve }
import ../../src/parts { Details }
import ./chart/chart { Chart }
import ./direction { Isolated, isolated }
import ./impact_panel { ImpactPanel }
import ./layout { Field, FormButtons, SupervisorShell }
import ./points_field { PointsField, add_blank_points, typed_so_far }
import ./traces

view NewPart() at "/parts/new" in SupervisorShell {
  var draft = Draft<Details>.blank().preset((edit new) => add_blank_points(edit new.limit))

  <title>"Add a part"</title>
  <h1>"Add a part"</h1>
  <form
    class="editor"
    edits={edit @draft}
    key={"new"}
    on.submit={
      id = await Server.parts.add(form)
      router.push("/parts/{id}")
    }
  >
    <PartFields part={edit @draft} on.cancel={router.push("/parts")}/>
    <Chart label="The part's limit" traces={limit_traces(none, @draft)}/>
    <drafts.Autosave name="part"/>
  </form>
}

view EditPart(id: Text) at "/parts/{id}/edit" in SupervisorShell {
  live part = await Server.parts.one(id)
  var draft = Draft.of(@part.details)

  <title>"Edit {isolated(@part.details.name)}"</title>
  <h1>"Edit "<Isolated text={@part.details.name}/></h1>
  <form
    class="editor"
    edits={edit @draft}
    key={id}
    on.submit={
      await Server.parts.update(id, form)
      router.push("/parts/{id}")
    }
  >
    <PartFields part={edit @draft} on.cancel={router.push("/parts/{id}")}/>
    <div class="stack">
      <Chart label="The part's limit" traces={limit_traces(@part.details.limit, @draft)}/>
      <ImpactPanel change={:part_limit} id={id} points={@draft.limit.value()}/>
    </div>
    <drafts.Autosave name="part"/>
  </form>
}

view PartFields(edit part: Draft<Details>, on.cancel) {
  <div class="stack">
    <Field label="Name" value={edit @part.name} required/>
    <PointsField label="The most that it can take" points={edit @part.limit}/>
    <label>"Notes" <textarea value={edit @part.notes}></textarea></label>
    <FormButtons save="Save part" on.cancel={on.cancel()}/>
  </div>
}

fn limit_traces(saved: Curve?, draft: Draft<Details>) -> List<traces.Trace> {
  typed = typed_so_far(draft.limit)
  traces.former(saved, typed) + traces.part(typed)
}
