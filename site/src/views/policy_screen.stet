// The fleet policy in words, with a field for each part that differs between fleets.
import ../fleet { change_policy }
import ../log
import ../rules/places { miles_between }
import ../rules/policy { Deduction, Fuel, Policy }
import ../words
import ./fields { MilesField, RateField }

table deduction_label(deduction: Deduction) -> Str {
  :usual_commute => "Deduct the usual commute"
  :beyond_office => "Pay the shorter distance"
  :nothing       => "Deduct nothing"
}

fn deduction_hint(deduction: Deduction, own_commute: Int?) -> Text {
  match deduction {
    :usual_commute => usual_commute(own_commute)
    :beyond_office =>
      "Business miles are the site's distance from home or from the office, whichever is less."
    :nothing => "The whole journey is business."
  }
}

fn usual_commute(own_commute: Int?) -> Text {
  in_sample = miles_between(:home, :office)
  hers = own_commute
    else return "The {in_sample} miles that you'd have driven between home and the office are commuting."
  "What you'd have driven between home and the office is commuting. That's {words.miles(hers)}, or {in_sample} on a sample day."
}

table fuel_hint(fuel: Fuel) -> Str {
  :own  => "You claim for your business miles."
  :card => "You pay the company back for your commuting and private miles."
}

pub view PolicyScreen() {
  <div class="policy-screen">
    <header class="row">
      <div>
        <h2 class="screen-title">"The fleet policy"</h2>
        <p class="muted">
          "It starts as a sample. A change here applies to every day, including those you've logged."
        </p>
      </div>
      <button class="end" disabled={fleet.policy == Policy {}} on.click={fleet.restore_sample()}>
        "Go back to the sample"
      </button>
    </header>
    <Rules/>
    <div class="stack">
      <Deductions/>
      <Rates/>
    </div>
  </div>
}

view Rules() {
  <section class="panel">
    <h2>"Which miles are which"</h2>
    <dl class="rules">
      <dt class="use-private">"Private"</dt>
      <dd>
        "Your day is compared with the same day without its personal stops. Whatever they added is private, so an errand on the way costs nothing and no errand earns anything."
      </dd>
      <dt class="use-commuting">"Commuting"</dt>
      <dd>
        "Travel between home and a regular workplace. The office is always one. A site becomes one when you work there two days a week or more, and have done or expect to for more than 24 months."
      </dd>
      <dt class="use-business">"Business"</dt>
      <dd>
        "Travel between two workplaces. Travel between home and a temporary workplace is business too, after the commuting deduction."
      </dd>
      <dt class="role-home">"Extra miles"</dt>
      <dd>
        "What you drove beyond the table's distances. On a day that has business miles, they're business too, up to a tenth of the day's miles by the table without its personal stops, rounded down. Any beyond that are private. On a day with no business miles, they're all private."
      </dd>
      <dt class="role-home">"Going home during the day"</dt>
      <dd>
        "A break at home is a personal stop. If your work had ended and you were called out again, that's a new trip from home, with its own commuting."
      </dd>
    </dl>
  </section>
}

view Deductions() {
  <section class="panel">
    <h2 id="deduction">"The commuting deduction"</h2>
    <p class="muted">"It applies to each journey between home and a temporary workplace."</p>
    <div class="stack" role="radiogroup" aria-labelledby="deduction">
      for deduction in Deduction.all {
        <Option
          name="deduction"
          label={deduction_label(deduction)}
          hint={deduction_hint(deduction, log.own_distances.get(:home, :office))}
          is_chosen={fleet.policy.deduction == deduction}
          on.choose={change_policy(it => it.deduction = deduction)}
        />
      }
    </div>
  </section>
}

view Rates() {
  <section class="panel">
    <h2 id="fuel">"Paying for fuel"</h2>
    <div class="stack" role="radiogroup" aria-labelledby="fuel">
      for fuel in Fuel.all {
        <Option
          name="fuel"
          label={words.fuel_label(fuel)}
          hint={fuel_hint(fuel)}
          is_chosen={fleet.policy.fuel == fuel}
          on.choose={change_policy(it => it.fuel = fuel)}
        />
      }
    </div>
    <div class="rates">
      match fleet.policy.fuel {
        :own => <BusinessRates/>
        :card => <RateField
          label="Private fuel rate"
          rate={fleet.policy.private_rate}
          on.change={change_policy(it => it.private_rate = value)}
        />
      }
    </div>
  </section>
}

view BusinessRates() {
  <RateField
    label="Up to the threshold"
    rate={fleet.policy.first_rate}
    on.change={change_policy(it => it.first_rate = value)}
  />
  <MilesField
    label="Yearly threshold"
    miles={fleet.policy.threshold}
    on.change={change_policy(it => it.threshold = value)}
  />
  <RateField
    label="Beyond the threshold"
    rate={fleet.policy.later_rate}
    on.change={change_policy(it => it.later_rate = value)}
  />
}

view Option(name: HtmlName, label: Str, hint: Str, is_chosen: Bool, on.choose) {
  <label class="option">
    <input
      type="radio"
      name={name}
      aria-label={label}
      aria-description={hint}
      checked={is_chosen}
      on.change={on.choose()}
    />
    <span><strong>{label}</strong><small>{hint}</small></span>
  </label>
}
