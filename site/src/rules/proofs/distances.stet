// The lemmas behind the search for a short cut.
part of distances

spec fn is_link_of(legs: Legs, link: Link) -> Bool {
  link == link_for(link.leg, link.miles)
    and legs.get(link.leg) == link.miles
    and link.leg.from != link.leg.to
}

spec fn reach_of(reach: [Int], place: Place) -> Int { reach.get(place.number()) else max_miles }

// Whatever the search has found is a real way, of the miles that it says.
spec fn are_ways_from(legs: Legs, start: Place, reach: [Int], passed: [List<Place>]) -> Bool {
  reach.size == passed.size and reach_of(reach, start) == 0 and every to: Place {
    miles = reach_of(reach, to)
    miles == max_miles
      or (miles < max_miles
        and is_way(legs, start, passed[to.number()], to)
        and miles_of_way(legs, start, passed[to.number()], to) == miles)
  }
}

spec fn shorten_nothing(links: [Link], reach: [Int]) -> Bool {
  every link in links {
    reach_of(reach, link.leg.to) <= reach_of(reach, link.leg.from) + link.miles
  }
}

// Once no leg shortens anything, no way does either, however many legs it has.
proof fn every_way_is_reached(legs: Legs, links: [Link], reach: [Int], start: Place, via: [Place]) {
  require every leg, miles in legs { links.has(link_for(leg, miles)) }
  require shorten_nothing(links, reach) and reach_of(reach, start) == 0
  claim every to: Place {
    if is_way(legs, start, via, to) { reach_of(reach, to) <= miles_of_way(legs, start, via, to) }
  }

  if via.size > 0 {
    every_way_is_reached(legs, links, reach, start, via[..via.size - 1])
  }
}
