// A table of distances, which may have gaps in it but never has a short cut.
import ./places { Place }

part proofs/distances

pub const max_miles = 999

pub type Miles = Int where 1 <= it <= max_miles

// The drive from one place straight to another.
pub data Leg { from: Place, to: Place }

pub fn Leg.reversed(self) -> Leg { Leg { from: @to, to: @from } }

pub fn Leg.id(self) -> Text { "{@from.number()} {@to.number()}" }

pub fn Leg.joins_same_places(self, other: Leg) -> Bool { self == other or @reversed() == other }

pub data Distance { leg: Leg, miles: Miles } where leg.from != leg.to

// The miles of each leg, with an entry for each direction.
type Legs = Map<Leg, Miles>

spec fn is_given(legs: Legs, from: Place, to: Place) -> Bool {
  from == to or legs.has(Leg { from, to })
}

// This only means anything for a leg that's given.
spec fn miles_given(legs: Legs, from: Place, to: Place) -> Int {
  claim 0 <= result <= max_miles

  if from == to { 0 } else { legs.get(Leg { from, to }) else 0 }
}

// Whether every leg is given, on the way round through each of `via` in turn.
spec fn is_way(legs: Legs, from: Place, via: [Place], to: Place) -> Bool {
  last = via.last() else return is_given(legs, from, to)
  is_way(legs, from, via[..via.size - 1], last) and is_given(legs, last, to)
}

spec fn miles_of_way(legs: Legs, from: Place, via: [Place], to: Place) -> Int {
  claim result >= 0

  last = via.last() else return miles_given(legs, from, to)
  miles_of_way(legs, from, via[..via.size - 1], last) + miles_given(legs, last, to)
}

spec fn is_short_cut(legs: Legs, from: Place, via: [Place], to: Place) -> Bool {
  is_given(legs, from, to)
    and is_way(legs, from, via, to)
    and miles_of_way(legs, from, via, to) < miles_given(legs, from, to)
}

spec fn has_no_short_cut_from(legs: Legs, from: Place) -> Bool {
  opaque
  every via: List<Place> {
    every to: Place { not is_short_cut(legs, from, via, to) }
  }
}

pub type Distances { legs: Legs = Map() }
  // A distance is the same both ways.
  claim is_same_both_ways(@legs)
  // No way round, through any number of places, is shorter than a direct distance. If one were, an
  // errand could make a day shorter, and its private miles would be negative.
  claim every leg, _ in @legs { has_no_short_cut_from(@legs, leg.from) }

pub fn Distances.new() -> Distances { Distances {} }

// Staying at one place is always known, and is 0 miles.
pub fn Distances.get(self, from: Place, to: Place) -> Int? {
  claim result == if @knows(from, to) { some(@length(from, to)) } else { none }

  if from == to { 0 } else { @legs.get(Leg { from, to }).map(miles => Int(miles)) }
}

pub fn Distances.knows(self, from: Place, to: Place) -> Bool {
  from == to or @legs.has(Leg { from, to })
}

pub fn Distances.miles(self, from: Place, to: Place) -> Int {
  require @knows(from, to)  // A distance is never guessed.
  claim result == @length(from, to)

  if from == to { 0 } else { @legs[Leg { from, to }] }
}

// What `miles` gives, for claims.
pub spec fn Distances.length(self, from: Place, to: Place) -> Int { miles_given(@legs, from, to) }

pub spec fn Distances.knows_way(self, from: Place, via: [Place], to: Place) -> Bool {
  is_way(@legs, from, via, to)
}

pub spec fn Distances.length_of_way(self, from: Place, via: [Place], to: Place) -> Int {
  miles_of_way(@legs, from, via, to)
}

pub proof fn no_short_cut(distances: Distances, from: Place, via: List<Place>, to: Place) {
  require distances.knows(from, to) and distances.knows_way(from, via, to)
  claim distances.length(from, to) <= distances.length_of_way(from, via, to)
}

// Every distance in `before` is here too, and is the same.
pub spec fn Distances.agrees_with(self, before: Distances) -> Bool {
  every from: Place {
    every to: Place {
      if before.knows(from, to) {
        @knows(from, to) and @length(from, to) == before.length(from, to)
      }
    }
  }
}

pub spec fn Distances.has_same_legs(self, before: Distances) -> Bool {
  every from: Place {
    every to: Place { @knows(from, to) == before.knows(from, to) }
  }
}

// Each distance once.
pub fn Distances.listed(self) -> List<Distance> {
  var found = List<Distance>()
  for leg, miles in @legs {
    if leg.from.number() < leg.to.number() { found.push(Distance { leg, miles }) }
  }

  found
}

// A way round, through `via`, that's shorter than the direct distance.
pub data ShortCut { direct: Leg, direct_miles: Int, via: List<Place>, miles: Int }

// The direct leg, and then each leg of the way round.
pub fn ShortCut.legs(self) -> List<Leg> {
  way = [@direct.from] + @via + [@direct.to]
  [@direct] + List.filled_by(way.size - 1, at => Leg { from: way[at], to: way[at + 1] })
}

// This table with some distances added or changed. They're accepted or refused as a whole.
pub fn Distances.with_all(self, changes: [Distance]) -> Distances {
  claim if succeeds { result.is_changed_from(self, changes) }

  // Nothing is refused unless the table that she asked for really has the short cut that's named.
  claim if fails found { is_real(changed_legs(@legs, changes), found) }

  legs = changed_legs(@legs, changes)
  if find_short_cut(legs) is some(found) { fail found }
  Distances { legs }
}

// Each distance is one that she gave for that leg, or else it's as it was. None is ever adjusted.
pub spec fn Distances.is_changed_from(self, before: Distances, changes: [Distance]) -> Bool {
  are_changed_from(@legs, before.legs, changes)
}

spec fn are_changed_from(legs: Legs, before: Legs, changes: [Distance]) -> Bool {
  every leg: Leg {
    if any change in changes { change.leg.joins_same_places(leg) } {
      any change in changes {
        change.leg.joins_same_places(leg) and legs.get(leg) == change.miles
      }
    } else {
      legs.get(leg) == before.get(leg)
    }
  }
}

spec fn is_same_both_ways(legs: Legs) -> Bool {
  every leg, miles in legs { leg.from != leg.to and legs.get(leg.reversed()) == miles }
}

fn changed_legs(before: Legs, changes: [Distance]) -> Legs {
  proved require is_same_both_ways(before)
  claim is_same_both_ways(result) and are_changed_from(result, before, changes)

  var legs = copy before
  for at, change in changes {
    invariant is_same_both_ways(legs) and are_changed_from(legs, before, changes[..at])

    legs[change.leg] = change.miles
    legs[change.leg.reversed()] = change.miles
  }

  legs
}

spec fn is_real(legs: Legs, found: ShortCut) -> Bool {
  (from, to) = (found.direct.from, found.direct.to)
  is_short_cut(legs, from, found.via, to)
    and found.miles == miles_of_way(legs, from, found.via, to)
    and found.direct_miles == miles_given(legs, from, to)
}

fn find_short_cut(legs: Legs) -> ShortCut? {
  proved require is_same_both_ways(legs)
  claim match result {
    some(found) => is_real(legs, found)
    none => every leg, _ in legs { has_no_short_cut_from(legs, leg.from) }
  }

  // The search goes over the legs many times, so it numbers their ends just once.
  var links = List<Link>(), starts = Set<Place>(), size: Size = 0
  for leg, miles in legs {
    invariant every done, length in legs {
      _rest.has(done) or (links.has(link_for(done, length)) and starts.has(done.from))
    }

    links.push(link_for(leg, miles))
    starts.add(leg.from)
    size = max(size, max(leg.from.number(), leg.to.number()) + 1)
  }

  for start in starts {
    invariant every done in starts { _rest.has(done) or has_no_short_cut_from(legs, done) }

    if short_cut_from(start, links, size, proof_only(legs)) is some(found) { return found }
  }

  none
}

// `from` and `to` are the numbers of the leg's ends.
data Link { leg: Leg, miles: Miles, from: Int, to: Int }

fn link_for(leg: Leg, miles: Miles) -> Link {
  Link { leg, miles, from: leg.from.number(), to: leg.to.number() }
}

// This is Bellman and Ford's search. `reach` has the fewest miles that are known to each place, and
// `passed` has the places before it on that way. No direct distance is over `max_miles`, so a way
// that's no shorter is of no interest.
fn short_cut_from(start: Place, links: [Link], size: Size, legs: ProofOnly<Legs>) -> ShortCut? {
  proved require every link in links { is_link_of(legs, link) }
  proved require every leg, miles in legs { links.has(link_for(leg, miles)) }
  claim match result {
    some(found) => is_real(legs, found)
    none => has_no_short_cut_from(legs, start)
  }

  var reach = List.filled(size, max_miles), passed = List.filled(size, List<Place>())
  reach[start.number()] = 0

  var is_settled = false
  while not is_settled {
    invariant are_ways_from(legs, start, reach, passed)
    invariant if is_settled { shorten_nothing(links, reach) }

    is_settled = true
    for at, link in links {
      invariant are_ways_from(legs, start, reach, passed)
      invariant if is_settled { shorten_nothing(links[..at], reach) }

      if reach[link.from] + link.miles < reach[link.to] {
        reach[link.to] = reach[link.from] + link.miles
        passed[link.to] = if link.leg.from == start {
          []
        } else {
          passed[link.from] + [link.leg.from]
        }

        is_settled = false
      }
    }
  }

  prove every via: List<Place> {
    every to: Place {
      if is_way(legs, start, via, to) { reach_of(reach, to) <= miles_of_way(legs, start, via, to) }
    }
  } by {
    every_way_is_reached(legs, links, reach, start, via)
  }

  origin = start.number()
  beaten = try links.first_where(link => link.from == origin and reach[link.to] < link.miles)
  ShortCut {
    direct: beaten.leg,
    direct_miles: beaten.miles,
    via: passed[beaten.to],
    miles: reach[beaten.to],
  }
}
