// A test's fields, and beside them a verdict and a chart that follow the typing.
import editing { Draft }
import text_search
import widgets/combobox
import widgets/toasts
import ../../share/allowance { Allowance }
import ../../share/curve { Curve }
import ../../share/verdict { Assessment, Limits }
import ../../src/parts { Part }
import ../../src/plans { Details }
import ./chart/chart { Chart }
import ./layout { Field, FormButtons }
import ./points_field { PointsField, has_log_log_zero, typed_so_far }
import ./traces
import ./trimming/trimming
import ./verdict_panel { VerdictPanel }

pub view PlanFields(edit plan: Draft<Details>, all_parts: List<Part>, own: Allowance, on.cancel) {
  live part_limit = all_parts.first_where(part => @plan.part_id.value() == part.id)?.details.limit

  <div class="stack">
    <Field label="Name" value={edit @plan.title} required/>
    <PartField part_id={edit @plan.part_id} all_parts={all_parts}/>
    <PointsField label="How hard to shake it" points={edit @plan.points}/>
    <label>"Notes" <textarea value={edit @plan.notes}></textarea></label>
    <FormButtons save="Save test" on.cancel={on.cancel()}/>
  </div>
  <Preview points={edit @plan.points} part_limit={@part_limit} own={own}/>
}

view PartField(edit part_id: Draft<Text?>, all_parts: List<Part>) {
  var search = ""
  live options = all_parts.map(part => combobox.Option { value: part.id, label: part.details.name })

  <div>
    <label>
      "Part"
      <combobox.SelectField
        value={edit @part_id}
        options={@options.filter(option => text_search.contains(option.label, @search))}
        saved={@options.first_where(option => @part_id.value() == option.value)}
        no_options="No part has that name."
        style.width="100%"
        placeholder="Choose or search"
        on.search={@search = value}
      />
    </label>
  </div>
}

// There's a verdict only once every row is valid, since one that's left out could be the fault.
view Preview(edit points: Draft<Curve>, part_limit: Curve?, own: Allowance) {
  var trimmed_to: Curve? = none
  live limits = part_limit.map(part => Limits { part, engineer: own })
  live assessed = assess(@points.value(), @limits)
  live faults = @assessed.map(it => it.verdict.over_part + it.verdict.over_engineer) else []
  live drawn =
    traces.part(part_limit) + traces.engineer(own) + traces.planned(typed_so_far(@points))

  action trim(planned: Curve, both: Limits) {
    restart if running

    fitting = trimming.trimmed(planned, both) else {
      toasts.show(
        "This test can't be trimmed to fit, so change its points by hand.",
        kind: :warning,
      )
      return
    }

    @points.set(fitting)
    @trimmed_to = fitting
    if await toasts.show_with_button("The test has been trimmed to fit.", "Undo") {
      @points.set(planned)
    }
  }

  // Once the points have been changed again, Undo would throw that away too.
  task withdraw_undo {
    run while @points.value() != @trimmed_to

    trim.stop()
  }

  <div class="stack">
    <Chart label="The test and its limits" traces={@drawn} faults={@faults}/>
    if @points.value() is some(planned)
        and @limits is some(limits)
        and @assessed is some(assessed) {
      <VerdictPanel
        planned={planned}
        limits={limits}
        verdict={assessed.verdict}
        pass_ends={assessed.pass_ends}
      >
        if not assessed.verdict.passes() {
          <button type="button" class="small" on.click={trim(planned, limits)}>
            "Trim to fit"
          </button>
        }
      </VerdictPanel>
    } else if part_limit is none {
      <p class="alert">"Choose a part to check this test."</p>
    } else if has_log_log_zero(@points) {
      <p class="alert">"To check this test, give every point at least 0.01 g, or choose Linear."</p>
    } else {
      <p class="alert">
        "To check this test, fill in every point, from the lowest frequency to the highest."
      </p>
    }
  </div>
}

fn assess(planned: Curve?, limits: Limits?) -> Assessment? {
  verdict.assess(try planned, try limits)
}
