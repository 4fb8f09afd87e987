// Why the day comes to what it does, a journey at a time, and then the sum.
import ../current
import ../fleet
import ../words
import ./split { SplitBadges }

pub view Journeys() {
  <section class="panel">
    <h2>"Journey by journey"</h2>
    <ol class="journeys">
      for at, journey in current.trips key at {
        <li>
          <h3>{words.journey_title(journey)}</h3>
          <SplitBadges split={journey.split}/>
          <p>{words.explain_journey(journey, fleet.policy.deduction)}</p>
        </li>
      }
    </ol>
  </section>
}

pub view Sum() {
  live lines = words.sum_lines(current.statement, fleet.policy)

  <section class="panel">
    <h2>"The sum"</h2>
    <dl class="sum">
      for line in @lines { <SumLine label={line.label} pence={line.pence}/> }
      match fleet.policy.fuel {
        :own => <SumLine label="Total to claim" pence={current.statement.claimed}/>
        :card => <SumLine label="Total owed" pence={current.statement.owed}/>
      }
    </dl>
  </section>
}

view SumLine(label: Str, pence: Int) {
  <div><dt>{label}</dt><dd>{words.pounds(pence)}</dd></div>
}
