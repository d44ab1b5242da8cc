// How hard one engineer may shake things.
import time
import ./curve { Curve }
import ./who { Who }

pub data Increase {
  key id: Text,
  points: Curve,
  last_day: time.Date,
  reason: Text = "",
  granted_by: Who = Who { id: "", name: "" },
}

// `standing` is none until a supervisor sets it. `increases` has only those that are in force.
pub data Allowance { standing: Curve? = none, increases: List<Increase> = [] }

pub spec fn Allowance.has(self, curve: Curve) -> Bool {
  @standing == curve or any increase in @increases { increase.points == curve }
}

// At each frequency, the highest of these is the engineer's limit.
pub fn Allowance.curves(self) -> List<Curve> {
  claim every curve: Curve { result.has(curve) == @has(curve) }

  var curves = @increases.map(increase => increase.points)
  if @standing is some(standing) { curves.push(standing) }
  curves
}

// Whether `curve` will still be part of the engineer's limit on `day`, if nothing is changed.
pub spec fn Allowance.has_on(self, day: time.Date, curve: Curve) -> Bool {
  @standing == curve
    or any increase in @increases { increase.points == curve and day <= increase.last_day }
}

// What's left once `day` is over.
pub fn Allowance.after(self, day: time.Date) -> Allowance {
  claim every curve: Curve {
    result.has(curve)
      == (@standing == curve
        or any increase in @increases { increase.points == curve and day < increase.last_day })
  }

  Allowance { standing: @standing, increases: @increases.filter(it => it.last_day > day) }
}
