// One part and its limit.
import calls
import icons { Icon }
import router
import widgets/dialog
import ../../src/account
import ../../src/changes
import ../../src/overview
import ../../src/parts { Part }
import ./change_list { ChangeList }
import ./chart/chart { Chart }
import ./direction { Isolated, isolated }
import ./layout { Shell }
import ./plans_table { PlansSection }
import ./points_table { PointsTable }
import ./traces
import ./words

view PartScreen(id: Text) at "/parts/{id}" in Shell {
  live me = await Server.account.me()
  live part = await Server.parts.one(id)
  live tests = await Server.overview.of_part(id)
  live history = await Server.changes.of_part(id)
  live details = @part.details

  <title>{isolated(@details.name)}</title>
  <header>
    <hgroup>
      <h1><Isolated text={@details.name}/></h1>
      <p>"Its limit covers {words.range_of(@details.limit)}."</p>
    </hgroup>
    if @me.is_supervisor { <PartButtons part={@part}/> }
    <a class="button primary" href="/tests/new?part={id}"><Icon name={icons.plus}/>"Plan a test"</a>
  </header>
  <div class="bench">
    <Chart label="The part's limit" traces={traces.part(@details.limit)}/>
    <aside class="stack">
      <PointsTable label="The limit's points" points={@details.limit}/>
      if not @details.notes.is_blank() { <p class="notes">{@details.notes}</p> }
    </aside>
  </div>
  if @me.is_supervisor {
    <PlansSection heading="Tests of this part" tests={@tests} left_out={["part"]}/>
  } else {
    <PlansSection heading="My tests of this part" tests={@tests} left_out={["part", "engineer"]}/>
  }
  <ChangeList entries={@history}/>
}

view PartButtons(part: Part) {
  live decision = calls.deciding_on(part)

  <button
    class="ghost"
    on.click={
      if await dialog.confirm(
        "Delete {isolated(part.details.name)}?",
        accept: "Delete part",
        is_destructive: true,
      ) {
        await Server.parts.delete(@decision.seen)
        router.push("/parts")
      }
    }
  >
    <Icon name={icons.trash}/>"Delete"
  </button>
  <a class="button" href="/parts/{part.id}/edit"><Icon name={icons.pencil}/>"Edit part"</a>
}
