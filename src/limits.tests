import time
import server/private_rows { Private }
import ../share/curve { curve_of }

// In a scene, the job that removes it would hide a mistake here.
test "an increase stops counting at its end, even if it hasn't been removed" {
  ends = Moment.epoch() + 24h
  increase = state.Increase {
    points: curve_of("10:9 100:9"),
    last_day: time.date(Moment.epoch()),
    ends,
    reason: "A trial",
    granted_by: "sue",
  }

  var db = State {}
  db.increases.insert(("ann", "1"), Private("ann", increase))
  ann = private_rows.read_as("ann")
  expect allowance(db, ann, ends - 1ms).increases.size == 1
  expect allowance(db, ann, ends).increases.is_empty()
}
