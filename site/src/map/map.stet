// The day on the map, with each mile in its colour. Pressing a place adds a stop there.
import ../current
import ../fleet
import ../rules/interview { about_next_stop }
import ../rules/journeys { journeys }
import ../rules/places { Place }
import ../rules/stops { Role, Stop }
import ../views/place_icon { PlaceIcon }
import ../views/question
import ./geometry { curve_of, position }
import ./lanes { Lane, lanes, roads_not_taken }
import ./scenery { Scenery }

pub view DayMap() {
  var hides_errands = false

  live has_errands = current.work_stops.size < current.day.stops.size
  live is_without = @hides_errands and @has_errands
  live stops = if @is_without { current.work_stops } else { current.day.stops }
  live drawn = lanes(journeys(fleet.policy.deduction, @stops))

  // She should see the stop that she's about to add, even if it's an errand.
  fn choose(place: Place) {
    @hides_errands = false
    if current.open_interview is none { current.ask(about_next_stop(current.day)) }
    question.give(:place(place))
  }

  <section class="map" aria-label="Map of the day">
    <div class="land">
      <div class="county">
        <svg viewBox="0 0 {geometry.width} {geometry.height}" aria-hidden="true">
          <Scenery/>
          if not @is_without {
            for at, road in roads_not_taken(current.trips) key at {
              <path class="not-taken" d={curve_of(road).path()}/>
            }
          }
          for lane in @drawn { <PaintedLane lane={lane}/> }
        </svg>
        for place in Place.all {
          <Marker place={place} stops={@stops} on.click={choose(place)}/>
        }
      </div>
    </div>
    <footer>
      <small class="muted">
        "Press a place to add a stop."
        if not @is_without and not roads_not_taken(current.trips).is_empty() {
          " The dots show the direct way."
        }
      </small>
      <div class="segmented" role="group" aria-label="Which day to draw">
        <button class="small" aria-pressed={not @is_without} on.click={@hides_errands = false}>
          "As driven"
        </button>
        <button
          class="small"
          aria-pressed={@is_without}
          disabled={not @has_errands}
          on.click={@hides_errands = true}
        >
          "Without errands"
        </button>
      </div>
    </footer>
  </section>
}

view PaintedLane(lane: Lane) {
  live middle = lane.curve.at(0.5)

  for run in lane.runs {
    <path
      class="lane use-{run.use.name}"
      d={lane.curve.path(
        start: lane.share(F64(run.start)),
        end: lane.share(F64(run.start + run.miles)),
      )}
      stroke-width={lane.width * 0.85}
    />
  }
  <path
    class="arrow"
    d="M-2 -2.8L2 0L-2 2.8"
    transform="translate({@middle.x} {@middle.y}) rotate({lane.curve.heading(0.5)}) scale({lane.width / 10.0})"
  />
}

// The numbers of the stops at a place, counted as they are in the list.
fn stop_numbers(place: Place, shown: [Stop]) -> List<Text> {
  var numbers = List<Text>()
  for at, stop in current.day.stops {
    if stop.place == place and shown.has(stop) { numbers.push("{at + 1}") }
  }

  numbers
}

view Marker(place: Place, stops: [Stop], on.click) {
  live here = stops.filter(stop => stop.place == place)

  // A place that was visited for work and for an errand takes the colour of the work.
  live role: Role? = if place == :home {
    Role.home
  } else {
    @here.min_by(stop => not stop.reason.is_work)?.role()
  }

  live numbers = stop_numbers(place, stops)

  <button
    class="plain marker role-{@role?.name else "none"}"
    class.asked-about={current.open_interview?.place() == place}
    class.near-top={position(place).y < 100.0}
    aria-label="{place.label} on the map"
    style.left="{100.0 * position(place).x / geometry.width}%"
    style.top="{100.0 * position(place).y / geometry.height}%"
    on.click={on.click()}
  >
    <span class="disc"><PlaceIcon place={place}/></span>
    if not @numbers.is_empty() { <span class="stop-number">{@numbers.join(", ")}</span> }
    <span class="name">{place.label}</span>
  </button>
}
