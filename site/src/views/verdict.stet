// The answer: what she can claim or what she owes, and how her miles divide.
import ../current
import ../editing
import ../log
import ../rules/money { Statement }
import ../rules/policy { Fuel }
import ../words
import ./split { SplitSum }

pub view Verdict(statement: Statement) {
  <section class="verdict" aria-label="The answer">
    <Sign fuel={current.policy.fuel} claimed={statement.claimed} owed={statement.owed}/>
    <SplitSum split={statement.split}/>
    <div class="segmented" role="group" aria-label="Who pays for fuel">
      for fuel in Fuel.all {
        <button
          class="small"
          aria-pressed={current.policy.fuel == fuel}
          on.click={editing.set_fuel(fuel)}
        >
          {words.fuel_label(fuel)}
        </button>
      }
    </div>
    for last in current.no_longer_regular {
      <p class="alert warning" role="status">{words.no_longer_regular(log.names, last)}</p>
    }
  </section>
}

pub view Sign(fuel: Fuel, claimed: Int, owed: Int) {
  <p class="amount" role="status">
    match fuel {
      :own => {
        <span>"You can claim "</span> <strong>{words.pounds(claimed)}</strong>
      }
      :card => {
        <span>"For private fuel, you owe "</span> <strong>{words.pounds(owed)}</strong>
      }
    }
  </p>
}
