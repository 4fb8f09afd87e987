// The distances that a day needs, before it can have any figures.
import ./distances { Distances, Leg }
import ./places { Place }
import ./stops { Stop }

// The legs of a drive from `here` through all of `stops` and then home.
pub spec fn legs_of(here: Place, stops: [Stop]) -> [Leg] {
  next = stops.first() else return [Leg { from: here, to: :home }]
  [Leg { from: here, to: next.place }] + legs_of(next.place, stops[1..])
}

pub spec fn knows_drive(distances: Distances, here: Place, stops: [Stop]) -> Bool {
  every leg in legs_of(here, stops) { distances.knows(leg.from, leg.to) }
}

pub spec fn knows_work(distances: Distances, here: Place, stops: [Stop]) -> Bool {
  knows_drive(distances, here, stops.filter(stop => stop.reason.is_work))
}

// The policy can change, so a day needs what any of the commuting deductions would.
pub spec fn knows_deductions(distances: Distances, stops: [Stop]) -> Bool {
  distances.knows(:home, :office) and every stop in stops {
    not stop.reason.is_work or distances.knows(:office, stop.place)
  }
}

pub spec fn knows_day(distances: Distances, stops: [Stop]) -> Bool {
  knows_drive(distances, :home, stops)
    and knows_work(distances, :home, stops)
    and knows_deductions(distances, stops)
}

pub fn can_price(distances: Distances, stops: [Stop]) -> Bool {
  claim result == knows_day(distances, stops)

  var here = Place.home, last_work = Place.home
  for at, stop in stops {
    invariant knows_drive(distances, :home, stops) == knows_drive(distances, here, stops[at..])
    invariant knows_work(distances, :home, stops) == knows_work(distances, last_work, stops[at..])
    invariant every done in stops[..at] {
      not done.reason.is_work or distances.knows(:office, done.place)
    }

    if not distances.knows(here, stop.place) { return false }
    here = stop.place
    if not stop.reason.is_work { continue }
    if not (distances.knows(last_work, here) and distances.knows(:office, here)) { return false }
    last_work = here
  }

  distances.knows(here, :home)
    and distances.knows(last_work, :home)
    and distances.knows(:home, :office)
}

// A leg that has no distance yet. If she didn't drive it, it's one of the day without its errands.
pub data Gap { leg: Leg, is_driven: Bool }

// What to ask her for, with each pair of places once.
pub fn gaps(distances: Distances, stops: [Stop]) -> List<Gap> {
  spec driven = legs_of(:home, stops)
  spec direct = legs_of(:home, stops.filter(stop => stop.reason.is_work))
  claim every gap in result {
    not distances.knows(gap.leg.from, gap.leg.to)
      and if gap.is_driven {
        driven.has(gap.leg)
      } else {
        direct.has(gap.leg) and not driven.has(gap.leg)
      }
  }

  claim every leg in driven + direct { is_known_or_asked(distances, result, leg) }
  claim are_different(result)

  var found = List<Gap>()
  add_gaps(edit found, distances, legs(stops), true)
  add_gaps(edit found, distances, legs(stops.filter(stop => stop.reason.is_work)), false)
  found
}

pub spec fn is_known_or_asked(distances: Distances, found: [Gap], leg: Leg) -> Bool {
  distances.knows(leg.from, leg.to) or any gap in found { gap.leg.joins_same_places(leg) }
}

pub spec fn are_different(found: [Gap]) -> Bool {
  every later in 0..found.size {
    every earlier in 0..later { not found[earlier].leg.joins_same_places(found[later].leg) }
  }
}

fn add_gaps(edit found: List<Gap>, distances: Distances, needed: [Leg], is_driven: Bool) {
  spec before = old found
  claim every gap in before { found.has(gap) }
  claim every gap in found {
    before.has(gap)
      or (gap.is_driven == is_driven
        and needed.has(gap.leg)
        and not distances.knows(gap.leg.from, gap.leg.to)
        and not is_known_or_asked(distances, before, gap.leg))
  }

  claim every leg in needed { is_known_or_asked(distances, found, leg) }
  claim if are_different(before) { are_different(found) }

  for leg in needed {
    if distances.knows(leg.from, leg.to) { continue }
    if not found.any(gap => gap.leg.joins_same_places(leg)) { found.push(Gap { leg, is_driven }) }
  }
}

fn legs(stops: [Stop]) -> List<Leg> {
  claim result == legs_of(:home, stops)

  var found = List<Leg>(), here = Place.home
  for stop in stops {
    found.push(Leg { from: here, to: stop.place })
    here = stop.place
  }

  found.push(Leg { from: here, to: :home })
  found
}
