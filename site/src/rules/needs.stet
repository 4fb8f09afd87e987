// The distances that a day needs, before it can have any figures.
import ./distances { Distances, Leg }
import ./places { Place }
import ./stops { Stop }

// The legs of a drive from `here` through all of `stops` and then home.
pub spec fn legs_of(here: Place, stops: [Stop]) -> [Leg] {
  next = stops.first() else return [Leg { from: here, to: :home }]
  [Leg { from: here, to: next.place }] + legs_of(next.place, stops[1..])
}

pub spec fn knows_drive(distances: Distances, here: Place, stops: [Stop]) -> Bool {
  every leg in legs_of(here, stops) { distances.knows(leg.from, leg.to) }
}

pub spec fn knows_work(distances: Distances, here: Place, stops: [Stop]) -> Bool {
  knows_drive(distances, here, stops.filter(stop => stop.reason.is_work))
}

// The policy can change, so a day needs what any of the commuting deductions would.
pub spec fn knows_deductions(distances: Distances, stops: [Stop]) -> Bool {
  distances.knows(:home, :office) and every stop in stops {
    not stop.reason.is_work or distances.knows(:office, stop.place)
  }
}

pub spec fn knows_day(distances: Distances, stops: [Stop]) -> Bool {
  knows_drive(distances, :home, stops)
    and knows_work(distances, :home, stops)
    and knows_deductions(distances, stops)
}

pub fn can_price(distances: Distances, stops: [Stop]) -> Bool {
  claim result == knows_day(distances, stops)

  var here = Place.home, last_work = Place.home
  for stop in stops {
    if not distances.knows(here, stop.place) { return false }
    here = stop.place
    if not stop.reason.is_work { continue }
    if not (distances.knows(last_work, here) and distances.knows(:office, here)) { return false }
    last_work = here
  }

  distances.knows(here, :home)
    and distances.knows(last_work, :home)
    and distances.knows(:home, :office)
}
