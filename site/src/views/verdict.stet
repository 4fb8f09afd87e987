// The answer: what she can claim or what she owes, and how her miles divide.
import ../current
import ../rules/policy { Fuel }
import ../words
import ./split { SplitSum }

pub table fuel_label(fuel: Fuel) -> Str {
  :own  => "I buy the fuel"
  :card => "Company fuel card"
}

pub view Verdict() {
  <section class="verdict" aria-label="The answer">
    <p class="amount" role="status">
      match current.policy.fuel {
        :own => {
          <span>"You can claim "</span> <strong>{words.pounds(current.statement.claimed)}</strong>
        }
        :card => {
          <span>"For private fuel, you owe "</span> <strong>
            {words.pounds(current.statement.owed)}
          </strong>
        }
      }
    </p>
    <SplitSum split={current.statement.split}/>
    <div class="segmented" role="group" aria-label="Who pays for fuel">
      for fuel in Fuel.all {
        <button
          class="small"
          aria-pressed={current.policy.fuel == fuel}
          on.click={current.set_fuel(fuel)}
        >
          {fuel_label(fuel)}
        </button>
      }
    </div>
  </section>
}
