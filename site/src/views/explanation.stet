// Why the day comes to what it does, a journey at a time, and then the sum.
import icons { Icon }
import widgets/toasts
import ../current
import ../figures { PricedDrive }
import ../log
import ../words
import ./split { SplitBadges }

pub view Journeys(drive: PricedDrive) {
  <section class="panel">
    <h2>"Journey by journey"</h2>
    <ol class="journeys">
      for at, journey in drive.trips key at {
        <li>
          <h3>{words.journey_title(log.names, journey)}</h3>
          <SplitBadges split={journey.split}/>
          <p>
            {words.explain_journey(log.names, current.distances, journey, current.policy.deduction)}
          </p>
        </li>
      }
      if drive.extra.total() > 0 {
        <li>
          <h3>"Extra miles"</h3>
          <SplitBadges split={drive.extra}/>
          <p>{words.explain_extra(drive.trips, drive.extra)}</p>
        </li>
      }
    </ol>
  </section>
}

pub view Sum(drive: PricedDrive) {
  <section class="panel">
    <h2>"The sum"</h2>
    <dl class="sum">
      for line in words.sum_lines(drive.statement) {
        <div><dt>{line.label}</dt><dd>{words.pounds(line.pence)}</dd></div>
      }
    </dl>
    <button on.click={copy_explanation(drive)}>
      <Icon name={icons.copy_icon}/>"Copy with the reasons"
    </button>
  </section>
}

action copy_explanation(drive: PricedDrive) {
  skip if running

  title = if current.trial is none {
    "Mileage for {words.date(current.date)}"
  } else {
    "An example"
  }

  if await Clipboard.write(words.explain_day(log.names, current.distances, title, drive)) {
    toasts.show("Copied, ready to paste into an expense form.", kind: :success)
  } else {
    toasts.show("This browser wouldn't copy it.", kind: :error)
  }
}
