// Short ways to write a stop. The sums don't look at a stop's id.
import ./day { Day, ExtraMiles, Source }
import ./distances { Distance, Leg, Miles }
import ./own_table { TableChange }
import ./places { Place }
import ./stops { Stop }

pub type SampleStop = Stop where it.place is not :own(_)

pub fn work(place: Place) -> Stop { Stop { id: 0, place, reason: :job } }

pub fn regular(place: Place) -> Stop { Stop { ..work(place), attendance: :long_posting } }

pub fn errand(place: Place) -> Stop { Stop { id: 0, place, reason: :errand } }

// The sales engineer's day: 21 + 12 + 8 + 13 miles as driven, and 21 + 15 + 13 without the school.
pub fn school_run() -> List<Stop> { [work(:pumps), errand(:school), work(:office)] }

// If the stops disagree about a site, the last answer stands.
pub fn day_of(stops: [Stop], source: Source = :sample, extra_miles: ExtraMiles = 0) -> Day {
  var day = Day(source: source)
  for at, stop in stops {
    day.insert(at, stop.place, stop.reason, attendance: stop.attendance)
  }

  if not stops.is_empty() { day.set_extra_miles(extra_miles) }
  day
}

pub fn distance(from: Place, to: Place, miles: Miles) -> Distance {
  Distance { leg: Leg { from, to }, miles }
}

pub const acme = Place.own(0)
pub const crane = Place.own(1)
pub const nursery = Place.own(2)

// The table that the tests of her own places start from.
pub fn first_changes() -> List<TableChange> {
  [
    :give(distance(:home, :office, 10)),
    :add_place("Acme", 30, 24),
    :add_place("Crane", 25, 18),
    :add_place("Nursery", 3, 8),
  ]
}
