// The answer: what she can claim or what she owes, and how her miles divide.
import ../current
import ../fleet
import ../rules/policy { Fuel }
import ../words
import ./split { SplitSum }

pub view Verdict() {
  <section class="verdict" aria-label="The answer">
    <Sign claimed={current.statement.claimed} owed={current.statement.owed}/>
    <SplitSum split={current.statement.split}/>
    <div class="segmented" role="group" aria-label="Who pays for fuel">
      for fuel in Fuel.all {
        <button
          class="small"
          aria-pressed={fleet.policy.fuel == fuel}
          on.click={fleet.change_policy(it => it.fuel = fuel)}
        >
          {words.fuel_label(fuel)}
        </button>
      }
    </div>
  </section>
}

pub view Sign(claimed: Int, owed: Int) {
  <p class="amount" role="status">
    match fleet.policy.fuel {
      :own => {
        <span>"You can claim "</span> <strong>{words.pounds(claimed)}</strong>
      }
      :card => {
        <span>"For private fuel, you owe "</span> <strong>{words.pounds(owed)}</strong>
      }
    }
  </p>
}
