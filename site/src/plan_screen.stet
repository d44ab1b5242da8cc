// One saved test, with its verdict and its chart.
import calls
import icons { Icon }
import locale
import router
import widgets/dialog
import ../../src/outcomes
import ../../src/plans { Written }
import ./chart/chart { Chart }
import ./direction { Isolated, isolated }
import ./event_list { EventList }
import ./layout { Shell }
import ./names { Address }
import ./points_table { PointsTable }
import ./traces
import ./verdict_panel { VerdictPanel }

view PlanScreen(id: Text) at "/tests/{id}" in Shell {
  live report = await Server.plans.one(id)
  live events = await Server.outcomes.of_plan(id)
  live an_increase_would_do = not @report.verdict.passes() and @report.verdict.over_part.is_empty()
  live details = @report.written.details

  <title>{isolated(@details.title)}</title>
  <header>
    <hgroup>
      <h1><Isolated text={@details.title}/></h1>
      <p>
        <a href="/parts/{@details.part_id else ""}"><Isolated text={@report.part}/></a>
        " · planned by "
        <a href="/engineers/{@report.engineer.id}"><Isolated text={@report.engineer.name}/></a>
        <Address who={@report.engineer}/>
      </p>
    </hgroup>
    if @report.may_change { <DeleteButton written={@report.written}/> }
    <a class="button" href="/tests/{id}/copy"><Icon name={icons.copy_plus}/>"Make a copy"</a>
    if @report.may_change {
      <a class="button primary" href="/tests/{id}/edit"><Icon name={icons.pencil}/>"Edit test"</a>
    }
  </header>
  <div class="bench">
    <div class="stack">
      <VerdictPanel
        planned={@details.points}
        limits={@report.limits}
        verdict={@report.verdict}
        pass_ends={@report.pass_ends}
        has_passed={@report.has_passed}
      >
        if @report.may_raise_limit and @an_increase_would_do {
          <a class="button small" href="/engineers/{@report.engineer.id}/increase/{id}">
            "Grant an increase"
          </a>
        }
        <small class="muted">"As of {locale.date_time(@report.checked_at)}"</small>
      </VerdictPanel>
      <Chart
        label="The test and its limits"
        traces={traces.limits(@report.limits) + traces.planned(@details.points)}
        faults={@report.verdict.over_part + @report.verdict.over_engineer}
      />
    </div>
    <aside class="stack">
      <PointsTable label="The test's points" points={@details.points}/>
      if not @details.notes.is_blank() { <p class="notes">{@details.notes}</p> }
      <EventList events={@events}/>
    </aside>
  </div>
}

view DeleteButton(written: Written) {
  live decision = calls.deciding_on(written)

  <button
    class="ghost"
    on.click={
      if await dialog.confirm(
        "Delete {isolated(written.details.title)}?",
        accept: "Delete test",
        is_destructive: true,
      ) {
        await Server.plans.delete(@decision.seen)
        router.push("/")
      }
    }
  >
    <Icon name={icons.trash}/>"Delete"
  </button>
}
