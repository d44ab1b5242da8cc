// Says whether a test passes, and why.
import icons { Icon }
import locale
import time
import ../../share/curve { Curve }
import ../../share/verdict { Limits, Verdict }
import ./findings { closest_approach, findings }

pub view VerdictPanel(
  planned: Curve,
  limits: Limits,
  verdict: Verdict,
  pass_ends: time.Date?,
  has_passed: Bool = false,
  children: view(),
) {
  live tone: Literal = if not verdict.passes() {
    "fails"
  } else if pass_ends is none {
    "passes"
  } else {
    "for-now"
  }

  <div class="verdict {@tone}">
    <div class="row">
      <h2 role="status">
        if not verdict.passes() {
          <Icon name={icons.octagon_x}/>
          if has_passed { "Lost its pass" } else { "Doesn't pass" }
        } else if pass_ends is some(day) {
          <Icon name={icons.calendar_clock}/>"Passes through {locale.date(day)}"
        } else {
          <Icon name={icons.circle_check}/>"Passes"
        }
      </h2>
      <div class="row end">children()</div>
    </div>
    if verdict.passes() {
      <p>
        if pass_ends is not none { "It rests on an increase, and that's the last day. " }
        {closest_approach(planned, limits)}
      </p>
    } else {
      <ul>
        for i, finding in findings(planned, limits, verdict) key i {
          <li>
            <b>{finding.range}</b><strong>{finding.problem}</strong><span>{finding.detail}</span>
          </li>
        }
      </ul>
    }
  </div>
}
