// The day as it was driven, above the same day without its errands, on one scale.
import ../current { Figures }
import ../log
import ../painting { paint_with_extra, runs }
import ../rules/day { ExtraMiles }
import ../rules/journeys { journeys }
import ../rules/places { Place }
import ../rules/stops { Role, Stop }
import ../words
import ./place_icon { PlaceIcon }

pub view Comparison(figures: Figures) {
  <section class="panel">
    <h2>"With and without your errands"</h2>
    <Strip label="As you drove it" stops={current.day.stops} extra_miles={current.day.extra_miles}/>
    if current.work_stops.size == current.day.stops.size {
      <p class="muted comparison">"You made no personal stops, so there's nothing to take out."</p>
    } else {
      <Strip
        label="Without errands"
        stops={current.work_stops}
        extra_miles={current.extra_without_errands}
      />
      <p class="muted comparison">
        {words.compare_days(figures.statement, figures.without_errands)}
      </p>
    }
    if current.day.extra_miles > 0 {
      <small class="muted">"Your extra miles are drawn after the drive home."</small>
    }
  </section>
}

data Milestone { mile: Int, place: Place, role: Role }

fn milestones(stops: [Stop]) -> List<Milestone> {
  var last = Milestone { mile: 0, place: :home, role: :home }
  var found: List<Milestone> = [last]
  for (place, role) in stops.map(stop => (stop.place, stop.role())) + [(Place.home, Role.home)] {
    last = Milestone { mile: last.mile + current.distances.miles(last.place, place), place, role }
    found.push(last)
  }

  found
}

// How far along a strip some miles reach. The day as it was driven fills the whole width.
fn percent(miles: Int) -> F64 {
  100.0 * F64(miles) / F64(max(1, current.figures?.statement.split.total() else 0))
}

view Strip(label: Str, stops: [Stop], extra_miles: ExtraMiles) {
  live trips = journeys(current.distances, current.policy.deduction, stops)
  live painted = paint_with_extra(current.distances, @trips, extra_miles)

  <figure class="strip">
    <figcaption>
      <span>{label}</span><strong>{words.miles(@painted.size)}</strong>
    </figcaption>
    <div class="track">
      for run in runs(@painted) {
        <span
          class="run use-{run.use.name}"
          role="img"
          aria-label="{run.miles} {run.use.name}"
          style.left="{percent(run.start)}%"
          style.width="{percent(run.miles)}%"
        >
          <span>{run.miles}</span>
        </span>
      }
      for at, milestone in milestones(stops) key at {
        <span
          class="disc role-{milestone.role.name}"
          data-tip={log.names.label(milestone.place)}
          style.left="{percent(milestone.mile)}%"
        >
          <PlaceIcon place={milestone.place}/>
        </span>
      }
    </div>
    // With no map, this is what says which stop is which.
    if current.day.source == :own and not stops.is_empty() {
      <small class="passed muted">"Home → {words.route(log.names, stops)} → Home"</small>
    }
  </figure>
}
