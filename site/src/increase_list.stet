// The increases that are in force for one engineer.
import locale
import widgets/dialog
import ../../share/allowance { Increase }
import ../../share/curve
import ../../src/engineers { Engineer }
import ../../src/increases
import ./direction { Isolated }
import ./names { Name }
import ./points_table { PointsTable }
import ./words

pub view IncreaseList(engineer: Engineer) {
  <section>
    <h2>"Temporary increases"</h2>
    if engineer.allowance.increases.is_empty() {
      <p class="muted">"None is in force."</p>
    } else {
      <ul class="list folding increases">
        for increase in engineer.allowance.increases {
          <IncreaseRow engineer={engineer} increase={increase}/>
        }
      </ul>
    }
  </section>
}

view IncreaseRow(engineer: Engineer, increase: Increase) {
  live peak = words.strength(F64(curve.peak(increase.points)))

  fn withdraw() {
    detail = "Any test that rests on it will lose its pass."
    if await dialog.confirm(
      "Withdraw this increase?",
      detail: detail,
      accept: "Withdraw it",
      is_destructive: true,
    ) {
      await Server.increases.withdraw(engineer.id, increase.id)
    }
  }

  <li>
    <details>
      <summary>
        <span>
          <strong>
            "Up to {@peak} at {words.range_of(increase.points)}, through {locale.date(increase.last_day)}"
          </strong>
          <small>
            <Isolated text={increase.reason}/>" · granted by "<Name who={increase.granted_by}/>
          </small>
        </span>
      </summary>
      <PointsTable label="The increase's points" points={increase.points}/>
    </details>
    if engineer.may_change {
      <button class="small" aria-label="Withdraw {increase.reason}" on.click={await withdraw()}>
        "Withdraw"
      </button>
    }
  </li>
}
