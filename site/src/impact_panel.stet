// Shows which saved tests would lose or gain a pass, while a supervisor types a limit.
import ../../share/curve { Curve }
import ../../src/impact { Affected, Change, Proposal }
import ./direction { Isolated }
import ./names { Name }

// `points` is none until all of them are valid.
pub view ImpactPanel(change: Change, id: Text, points: Curve?) {
  if points is some(typed) {
    <Impact proposal={Proposal { change, id, points: typed }}/>
  }
}

view Impact(proposal: Proposal) {
  live found = Server.impact.of(proposal)

  <div class="impact stack" role="status">
    if @found is some(affected) {
      <Group tone="danger" outcome="would lose" tests={affected.filter(it => not it.would_pass)}/>
      <Group tone="success" outcome="would gain" tests={affected.filter(it => it.would_pass)}/>
      if affected.is_empty() {
        <p class="alert">"No saved test would lose or gain a pass."</p>
      }
    } else {
      <p class="alert muted">"Checking the saved tests…"</p>
    }
  </div>
}

view Group(tone: Literal, outcome: Str, tests: List<Affected>) {
  if tests.is_empty() { return }

  <div class="alert {tone}">
    <div>
      <strong>"{tests.size.with_noun("saved test", "saved tests")} {outcome} a pass"</strong>
      <ul>
        for affected in tests {
          <li>
            <a href="/tests/{affected.id}" target="_blank"><Isolated text={affected.title}/></a>
            " · "<Isolated text={affected.part}/>" · "<Name who={affected.engineer}/>
          </li>
        }
      </ul>
    </div>
  </div>
}
