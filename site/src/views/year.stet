// Where the year's business miles stand, against the threshold.
import ../current
import ../editing
import ../fleet
import ../rules/logbook { tax_year }
import ../rules/money { Statement }
import ../words
import ./fields { MilesField }

pub view YearSoFar(statement: Statement) {
  live is_example = current.trial is not none

  <section class="panel year">
    <h2>
      if @is_example {
        "The year so far"
      } else {
        "The tax year {words.tax_year(tax_year(current.date))}"
      }
    </h2>
    <Gauge miles={current.miles_before + statement.split.business}/>
    <p>{words.explain_year(statement)}</p>
    <MilesField
      key={@is_example}
      label={
        if @is_example {
          "Business miles before this day"
        } else {
          "Earlier business miles, not in your logbook"
        }
      }
      miles={current.opening_miles}
      on.change={editing.set_opening_miles(value)}
    />
  </section>
}

// The threshold stays at three quarters of the way along, until the miles would run off the end.
pub view Gauge(miles: Int) {
  live threshold = fleet.policy.threshold
  live full = F64(max(1, max(miles, @threshold * 4 / 3)))
  live within = 100.0 * F64(min(miles, @threshold)) / @full
  live beyond = 100.0 * F64(max(0, miles - @threshold)) / @full

  <div class="gauge use-business">
    <div class="bar" role="img" aria-label="{words.miles(miles)} of business this year">
      <span class="within" style.width="{@within}%"></span>
      if miles > @threshold { <span class="beyond" style.width="{@beyond}%"></span> }
      <span class="threshold" style.left="{100.0 * F64(@threshold) / @full}%"></span>
    </div>
    <small>"{fleet.policy.first_rate}p up to {words.miles(@threshold)}"</small>
    <small>"then {fleet.policy.later_rate}p"</small>
  </div>
}
