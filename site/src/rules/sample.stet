// The sample county's distances, as a table like any other.
import ./distances { Distance, Distances, Leg }
import ./places { miles_between, sample_places }

pub const sample: Distances = sample_table()

fn sample_table() -> Distances {
  var all = List<Distance>()
  for at, from in sample_places {
    for to in sample_places[at + 1..] {
      all.push(Distance { leg: Leg { from, to }, miles: miles_between(from, to) })
    }
  }

  Distances().with_all(all) catch _ { panic("the sample has a short cut") }
}

// The build works this out. It's why no sample day is ever asked for a distance.
const has_every_distance: Bool = sample_places.all(
  from => sample_places.all(to => sample.get(from, to) == miles_between(from, to))
)

claim has_every_distance
