// Short ways to write a stop. The sums don't look at a stop's id.
import ./day { Day }
import ./places { Place }
import ./stops { Stop }

pub type SampleStop = Stop where it.place is not :own(_)

pub fn work(place: Place) -> Stop { Stop { id: 0, place, reason: :job } }

pub fn regular(place: Place) -> Stop { Stop { ..work(place), attendance: :long_posting } }

pub fn errand(place: Place) -> Stop { Stop { id: 0, place, reason: :errand } }

// The sales engineer's day: 21 + 12 + 8 + 13 miles as driven, and 21 + 15 + 13 without the school.
pub fn school_run() -> List<Stop> { [work(:pumps), errand(:school), work(:office)] }

// If the stops disagree about a site, the last answer stands.
pub fn day_of(stops: [Stop]) -> Day {
  var day = Day()
  for at, stop in stops {
    day.insert(at, stop.place, stop.reason, attendance: stop.attendance)
  }

  day
}
