// The form for an engineer's standing limit. The limit itself is just a Curve, in the row
// `state.Limit`.
import ./curve { Curve }

// `copy_from` is the last person who was chosen. It's here so that an unfinished form keeps it with
// the points. Those forms are kept under these fields' names (site/src/old_drafts.stet).
pub data LimitForm { points: Curve, copy_from: Text? = none }

// What the form holds until it's edited. It's none if the engineer has no limit yet.
pub fn form_for(standing: Curve?) -> LimitForm? {
  claim result?.points == standing and result?.copy_from is none

  standing.map(points => LimitForm { points })
}
