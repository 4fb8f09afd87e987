// The day as it was driven, above the same day without its errands, on one scale.
import ../current
import ../figures { Figures, PricedDrive }
import ../log
import ../painting { paint_drive, runs }
import ../rules/places { Place }
import ../rules/stops { Role, Stop }
import ../words
import ./place_icon { PlaceIcon }

pub view Comparison(figures: Figures) {
  live full_miles = figures.as_driven.statement.split.total()

  <section class="panel">
    <h2>"With and without your errands"</h2>
    <Strip label="As you drove it" drive={figures.as_driven} full_miles={@full_miles}/>
    if figures.has_errands() {
      <Strip label="Without errands" drive={figures.without_errands} full_miles={@full_miles}/>
      <p class="muted comparison">
        {words.compare_days(figures.as_driven.statement, figures.without_errands.statement)}
      </p>
    } else {
      <p class="muted comparison">"You made no personal stops, so there's nothing to take out."</p>
    }
    if figures.as_driven.extra.total() > 0 {
      <small class="muted">"Your extra miles are drawn after the drive home."</small>
    }
  </section>
}

data Milestone { mile: Int, place: Place, role: Role }

fn milestones(stops: [Stop]) -> List<Milestone> {
  var last = Milestone { mile: 0, place: :home, role: :home }
  var found: List<Milestone> = [last]
  for (place, role) in stops.map(stop => (stop.place, stop.role())) + [(Place.home, Role.home)] {
    last = Milestone { mile: last.mile + current.distances.miles(last.place, place), place, role }
    found.push(last)
  }

  found
}

fn percent(miles: Int, full_miles: Int) -> F64 { 100.0 * F64(miles) / F64(max(1, full_miles)) }

// A drive of `full_miles` would fill the whole width.
view Strip(label: Str, drive: PricedDrive, full_miles: Int) {
  live painted = paint_drive(current.distances, drive)

  <figure class="strip">
    <figcaption>
      <span>{label}</span><strong>{words.miles(@painted.size)}</strong>
    </figcaption>
    <div class="track">
      for run in runs(@painted) {
        <span
          class="run use-{run.use.name}"
          role="img"
          aria-label="{run.miles} {run.use.name}"
          style.left="{percent(run.start, full_miles)}%"
          style.width="{percent(run.miles, full_miles)}%"
        >
          <span>{run.miles}</span>
        </span>
      }
      for at, milestone in milestones(drive.stops) key at {
        <span
          class="disc role-{milestone.role.name}"
          data-tip={log.names.label(milestone.place)}
          style.left="{percent(milestone.mile, full_miles)}%"
        >
          <PlaceIcon place={milestone.place}/>
        </span>
      }
    </div>
    // With no map, this is what says which stop is which.
    if current.day.source == :own and not drive.stops.is_empty() {
      <small class="passed muted">"Home → {words.route(log.names, drive.stops)} → Home"</small>
    }
  </figure>
}
