// Where a supervisor adds a part.
import editing { Draft }
import router
import ../../src/parts { Details }
import ./layout { Field, Shell }
import ./points_field { PointsField, add_blank_points }

view NewPart() at "/parts/new" in Shell {
  var draft = Draft<Details>.blank().preset((edit new) => add_blank_points(edit new.limit))

  <title>"Add a part"</title>
  <h1>"Add a part"</h1>
  <form
    edits={edit @draft}
    key={"new"}
    on.submit={
      id = await Server.parts.add(form)
      router.push("/parts/{id}")
    }
  >
    <Field label="Name" value={edit @draft.name} required/>
    <PointsField label="The most that it can take" points={edit @draft.limit}/>
    <label>"Notes" <textarea value={edit @draft.notes}></textarea></label>
    <footer><button class="primary">"Save part"</button></footer>
  </form>
}
