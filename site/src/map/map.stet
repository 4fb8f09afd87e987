// The day on the map, with each mile in its colour. Pressing a place adds a stop there.
import icons { Icon }
import ../asking
import ../current
import ../figures { PricedDrive }
import ../painting { Use, paint_trips }
import ../rules/interview { about_next_stop }
import ../rules/places { Place, sample_places }
import ../rules/sample { sample }
import ../views/question
import ../views/split { MilesBadge }
import ./geometry { curve_of }
import ./lanes { Lane, lanes, roads_not_taken }
import ./marker { Marker }
import ./scenery { Scenery }

const miles_a_second = 8.0

var hides_errands = false

// How far the car has come, while the day is being replayed.
var replayed: F64? = none

// Her own days have no map.
live shown: PricedDrive? = if current.day.source == :own {
  none
} else if @hides_errands {
  current.figures?.without_errands
} else {
  current.figures?.as_driven
}

live stops = @shown?.stops else []
live trips = @shown?.trips else []
live painted = paint_trips(sample, @trips)
live drawn = lanes(@trips)
live direct_roads = roads_not_taken(@trips)
live odometer = @replayed else F64(@painted.size)

// Whoever changes the day should see the whole of the result.
task show_each_change {
  restart on current.day

  (@hides_errands, @replayed) = (false, none)
}

task drive {
  run while @replayed is not none

  var last_frame = await Window.next_frame()
  while @odometer < F64(@painted.size) {
    now = await Window.next_frame()

    // A hidden tab gets no frames, so the gap between two is limited.
    @replayed = @odometer + miles_a_second * min(now - last_frame, 100.0) / 1000.0
    last_frame = now
  }

  @replayed = none
}

fn choose(place: Place) {
  if current.open_interview is none { asking.ask(about_next_stop(current.day)) }
  question.give(:place(place))
}

pub view DayMap() {
  <section class="map" aria-label="Map of the day">
    <div class="land">
      <div class="county">
        <svg viewBox="0 0 {geometry.width} {geometry.height}" aria-hidden="true">
          <Scenery/>
          for at, road in @direct_roads key at {
            <path class="not-taken" d={curve_of(road).path()}/>
          }
          for lane in @drawn { <PaintedLane lane={lane}/> }
          if @replayed is not none { <Car/> }
        </svg>
        for place in sample_places key place.number() {
          <Marker place={place} stops={@stops} on.click={choose(place)}/>
        }
      </div>
    </div>
    <footer>
      <ReplayButton/>
      if @replayed is none { <Hint/> } else { <Odometer/> }
      <WhichDay/>
    </footer>
  </section>
}

view PaintedLane(lane: Lane) {
  for run in lane.runs {
    if lane.path(run, @odometer) is some(path) {
      <path class="lane use-{run.use.name}" d={path} stroke-width={lane.width * 0.85}/>
    }
  }
  if lane.share_at(@odometer) > 0.5 {
    <Along lane={lane} share={0.5}>
      <path class="arrow" d="M-2 -2.8L2 0L-2 2.8" transform="scale({lane.width / 10.0})"/>
    </Along>
  }
}

view Car() {
  lane = @drawn.last_where(it => F64(it.start) <= @odometer) else return

  <Along lane={lane} share={lane.share_at(@odometer)}>
    <rect class="car" x="-14" y="-8" width="28" height="16" rx="5.5"/>
    <path class="glass" d="M3 -5.5L7.5 -4V4L3 5.5ZM-7 -5L-10 -4V4L-7 5Z"/>
  </Along>
}

// Draws something on a lane, facing the way that she drove.
view Along(lane: Lane, share: F64, children: view()) {
  live spot = lane.curve.at(share)

  <g transform="translate({@spot.x} {@spot.y}) rotate({lane.curve.heading(share)})">children()</g>
}

view ReplayButton() {
  <button
    class="small"
    disabled={@painted.is_empty()}
    on.click={@replayed = if @replayed is none { 0.0 } else { none }}
  >
    if @replayed is none {
      <Icon name={icons.play}/>"Drive it"
    } else {
      <Icon name={icons.square}/>"Stop"
    }
  </button>
}

view Hint() {
  <small class="hint muted">
    "Press a place to add a stop."
    if not @direct_roads.is_empty() { " The dots show the direct way." }
  </small>
}

view Odometer() {
  live behind = @painted[..@odometer.to_int_clamped(0, @painted.size)]

  <span class="hint odometer">
    for use in Use.all {
      <MilesBadge use={use} miles={@behind.count(it => it == use)}/> " "
    }
  </span>
}

view WhichDay() {
  <div class="segmented" role="group" aria-label="Which day to draw">
    <button class="small" aria-pressed={not @hides_errands} on.click={@hides_errands = false}>
      "As driven"
    </button>
    <button
      class="small"
      aria-pressed={@hides_errands}
      disabled={current.figures?.has_errands() != true}
      on.click={@hides_errands = true}
    >
      "Without errands"
    </button>
  </div>
}
