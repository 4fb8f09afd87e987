// Lays a day's drive out along the roads, with a lane for each time that a road is used.
import ../painting { Run, paint_trips, runs }
import ../rules/journeys { Journey }
import ../rules/roads { Road, route }
import ../rules/sample { sample }
import ./geometry { Curve, curve_of }

const widest_lane = 10.0
const widest_road = 30.0

// One drive along one road. It begins `start` miles into the day, and its runs count from there.
pub data Lane { key start: Int, road: Road, curve: Curve, width: F64, runs: List<Run> }

// How much of the lane is behind her, from 0 to 1, when the day's odometer shows `miles`.
pub fn Lane.share_at(self, miles: F64) -> F64 {
  ((miles - F64(@start)) / F64(@road.miles())).clamp(0.0, 1.0)
}

// The line for as much of a run as has been driven, if any has.
pub fn Lane.path(self, run: Run, odometer: F64) -> Text? {
  start = F64(@start + run.start)
  if odometer <= start { return none }
  end = min(odometer, start + F64(run.miles))
  @curve.path(start: @share_at(start), end: @share_at(end))
}

pub fn lanes(journeys: [Journey]) -> List<Lane> {
  painted = paint_trips(sample, journeys)
  driven = journeys.flat_map(roads_in)
  var found = List<Lane>(), start = 0
  for at, road in driven {
    // Traffic keeps to the left, so the lanes for the other direction are on the right.
    oncoming = driven.count(other => other == road.reversed())
    count = oncoming + driven.count(other => other == road)
    from_right = oncoming + driven[..at].count(other => other == road)
    width = min(widest_lane, widest_road / F64(count))
    curve = curve_of(road, offset: width * (F64(from_right) - F64(count - 1) / 2.0))

    end = start + road.miles()
    found.push(Lane { start, road, curve, width, runs: runs(painted[start..end]) })
    start = end
  }

  found
}

fn roads_in(journey: Journey) -> List<Road> {
  var driven = List<Road>(), here = journey.from.place
  for place in journey.errands + [journey.to.place] {
    driven.append(route(here, place))
    here = place
  }

  driven
}

// The roads that she would have used, but for her errands.
pub fn roads_not_taken(journeys: [Journey]) -> List<Road> {
  driven = journeys.flat_map(roads_in)
  journeys
    .flat_map(journey => route(journey.from.place, journey.to.place))
    .filter(road => not driven.has(road) and not driven.has(road.reversed()))
}
