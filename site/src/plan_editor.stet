// The screens where an engineer writes a test: a new one, a copy, or one that's saved.
import drafts
import editing { Draft }
import router
import ../../share/allowance { Allowance }
import ../../src/engineers
import ../../src/parts { Part }
import ../../src/plans { Details }
import ./direction { Isolated }
import ./layout { Shell }
import ./plan_fields { PlanFields }
import ./points_field { add_blank_points }

view NewPlan(part: Text? = none) at "/tests/new" in Shell {
  live all_parts = await Server.parts.list()
  live own = await Server.engineers.own_allowance()

  <title>"Plan a test"</title>
  <h1>"Plan a test"</h1>
  if @all_parts.is_empty() {
    <p class="empty">"There's nothing to test until a supervisor adds a part."</p>
  } else {
    <NewPlanForm all_parts={@all_parts} own={@own} part_id={part}/>
  }
}

view CopyPlan(id: Text) at "/tests/{id}/copy" in Shell {
  live all_parts = await Server.parts.list()
  live own = await Server.engineers.own_allowance()
  live report = await Server.plans.one(id)
  var as_opened = @report.written.details

  <title>"Copy a test"</title>
  <h1>"Copy "<Isolated text={@as_opened.title}/></h1>
  <NewPlanForm all_parts={@all_parts} own={@own} original={@as_opened}/>
}

view NewPlanForm(
  all_parts: List<Part>,
  own: Allowance,
  part_id: Text? = none,
  original: Details? = none,
) {
  var draft = Draft<Details>.blank().preset((edit new) => fill_in(edit new, part_id, original))

  <form
    class="editor"
    edits={edit @draft}
    key={"new"}
    on.submit={
      id = await Server.plans.add(form)
      router.push("/tests/{id}")
    }
  >
    <PlanFields plan={edit @draft} all_parts={all_parts} own={own} on.cancel={router.push("/")}/>
    <drafts.Autosave name="test"/>
  </form>
}

fn fill_in(edit draft: Draft<Details>, part_id: Text?, original: Details?) {
  if original is some(details) {
    draft.set(details)
    draft.title.set(plans.Title.of("Copy of {details.title}") else details.title)
  } else {
    draft.part_id.set(part_id)
    add_blank_points(edit draft.points)
  }
}

view EditPlan(id: Text) at "/tests/{id}/edit" in Shell {
  live all_parts = await Server.parts.list()
  live report = await Server.plans.one(id)
  var draft = Draft.of(@report.written.details)

  <title>"Edit a test"</title>
  <h1>"Edit "<Isolated text={@report.written.details.title}/></h1>
  if @report.may_change {
    <form
      class="editor"
      edits={edit @draft}
      key={id}
      on.submit={
        await Server.plans.update(id, form)
        router.push("/tests/{id}")
      }
    >
      <PlanFields
        plan={edit @draft}
        all_parts={@all_parts}
        own={@report.limits.engineer}
        on.cancel={router.push("/tests/{id}")}
      />
      <drafts.Autosave name="test"/>
    </form>
  } else {
    <p class="alert warning">"Only its engineer can change a test."</p>
  }
}
