// What was saved before there was a choice of lines. The build of that time wrote the files in
// before_lines/, in a scene, so they can't be made again from this one. forms.tests has the forms
// that it left unfinished.
import test_tabs { css }
import server/scenarios
import ../share/check/faults { Band }
import ../share/curve { curve_of }
import ./account { own_id, signed_in }
import ./changes
import ./engineers
import ./main { play_in }
import ./outcomes
import ./overview
import ./parts
import ./plans

with scenarios, test_tabs

const first_half: [u8] = embed "before_lines/state.0"
const second_half: [u8] = embed "before_lines/state.1"

test "an old lab's curves and histories are linear, and its verdicts are as they were" {
  play_in("UTC0", files: [("data/state.0", first_half), ("data/state.1", second_half)], () => {
    ann = signed_in("ann")
    (standing, raised) = (curve_of("5:0 10:4 200:4"), curve_of("50:7 80:7"))
    expect ann.send(Server.engineers.own_allowance()).curves() == [raised, standing]
    expect ann.send(Server.changes.of_engineer(own_id(ann))).map(it => it.points)
      == [raised, standing]

    [mirror] = ann.send(Server.parts.list()) else panic("there's one")
    limit = curve_of("5:0.5 20:8 200:8")
    expect mirror.details.limit == limit
    expect ann.send(Server.changes.of_part(mirror.id)).map(it => it.points) == [limit]

    // The gentle one would fail if the mirror's limit were read as log-log.
    rows = ann.send(Server.overview.everything())
    [hard, gentle] = rows.map(row => ann.send(Server.plans.one(row.id))) else panic("there are two")
    expect rows.map(row => row.status) == [:refused, :passes]
    expect gentle.written.details.points == curve_of("10:3 20:3")
    expect hard.written.details.points == curve_of("40:6 80:6")
    expect hard.verdict.over_engineer == [Band { from: 40, to: 50 }]
    for row in rows { expect ann.send(Server.outcomes.of_plan(row.id)).size == 1 }

    tab = ann.open_tab("/tests/{rows[1].id}")
    expect tab.texts(css(`.chart [aria-pressed="true"]`)) == ["Test", "Linear"]
  })
}
