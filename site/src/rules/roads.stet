// The county's roads. No claim depends on them. They say which way to draw a drive on the map.
import ./places { SamplePlace, miles_between, sample_places }

pub data Road { from: SamplePlace, to: SamplePlace }

// Each of these can be driven in both directions.
pub const roads: List<Road> = [
  road(:home, :office), road(:home, :market), road(:home, :school), road(:home, :gym),
  road(:office, :gym), road(:office, :school), road(:office, :pumps), road(:office, :depot),
  road(:office, :cafe), road(:depot, :foods), road(:depot, :waterworks), road(:depot, :hospital),
  road(:pumps, :school), road(:pumps, :market), road(:pumps, :gran), road(:pumps, :hospital),
  road(:foods, :hospital), road(:foods, :waterworks), road(:waterworks, :cafe),
  road(:school, :market), road(:market, :gran),
]

fn road(from: SamplePlace, to: SamplePlace) -> Road { Road { from, to } }

pub fn Road.miles(self) -> Int { miles_between(@from, @to) }

pub fn Road.reversed(self) -> Road { road(@to, @from) }

// The roads of the shortest drive, in order, and each in the direction that it's driven.
pub fn route(from: SamplePlace, to: SamplePlace) -> List<Road> {
  var taken = List<Road>(), here = from
  while here != to {
    next = first_road(here, to) else panic("the roads don't match the table of distances")
    taken.push(next)
    here = next.to
  }

  taken
}

fn first_road(from: SamplePlace, to: SamplePlace) -> Road? {
  for listed in roads {
    leaving = if listed.to == from { listed.reversed() } else { listed }
    is_on_the_way = leaving.miles() + miles_between(leaving.to, to) == miles_between(from, to)
    if leaving.from == from and is_on_the_way { return leaving }
  }

  none
}

expect route(:home, :home).is_empty()
expect route(:pumps, :home) == [road(:pumps, :market), road(:market, :home)]

test "every distance in the table is the length of a drive along the roads" {
  for from in sample_places {
    for to in sample_places {
      expect route(from, to).sum(taken => taken.miles()) == miles_between(from, to)
    }
  }
}
