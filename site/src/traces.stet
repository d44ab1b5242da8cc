// The curves that charts show, with the name of each. A curve that's missing gives no trace.
import locale
import ../../share/allowance { Allowance }
import ../../share/curve { Curve }
import ../../share/verdict { Limits }
import ./chart/plot { Kind }

pub type Trace = plot.Trace

fn trace(kind: Kind, label: Str, curve: read Curve?) -> List<Trace> {
  if curve is some(points) { [Trace { kind, label, curve: points }] } else { [] }
}

pub fn part(limit: read Curve?) -> List<Trace> { trace(:part, "Part's limit", limit) }

// The saved limit is drawn beside the one that's being typed, once the two differ.
pub fn former(saved: Curve?, typed: Curve?) -> List<Trace> {
  if saved == typed { [] } else { trace(:former, "Before this change", saved) }
}

pub fn engineer(allowance: Allowance) -> List<Trace> {
  raised = allowance.increases.map(increase => Trace {
    kind: :increase,
    label: "Increase through {locale.date(increase.last_day, :month_and_day)}",
    curve: increase.points,
  })

  trace(:standing, "Engineer's limit", allowance.standing) + raised
}

pub fn new_increase(points: Curve?) -> List<Trace> { trace(:new_increase, "This increase", points) }

pub fn limits(both: Limits) -> List<Trace> { part(both.part) + engineer(both.engineer) }
pub fn planned(points: Curve?) -> List<Trace> { trace(:planned, "Planned test", points) }
