// The places that a day can stop at, and the distances between those in the sample county.

// Home and Office are in both tables. Her other places are numbered in the order that she added
// them.
pub type Place =
  | home
  | office
  | depot
  | pumps
  | foods
  | waterworks
  | hospital
  | school
  | market
  | gym
  | cafe
  | gran
  | own(Size)

pub type SamplePlace = Place where it is not :own(_)

pub const sample_places: List<SamplePlace> = [
  :home, :office, :depot, :pumps, :foods, :waterworks, :hospital, :school, :market, :gym, :cafe,
  :gran,
]

// Each place has a small number of its own, to index a list by.
pub fn Place.number(self) -> Int {
  match self {
    :home => 0
    :office => 1
    :depot => 2
    :pumps => 3
    :foods => 4
    :waterworks => 5
    :hospital => 6
    :school => 7
    :market => 8
    :gym => 9
    :cafe => 10
    :gran => 11
    :own(at) => 12 + Int(at)
  }
}

pub fn sample_label(place: SamplePlace) -> Str { wording(place).0 }

// The name as it reads in the middle of a sentence.
pub fn sample_phrase(place: SamplePlace) -> Str { wording(place).1 }

table wording(place: SamplePlace) -> (Str, Str) {
  :home       => ("Home", "home")
  :office     => ("Office", "the office")
  :depot      => ("Parts depot", "the parts depot")
  :pumps      => ("Harlow Pumps", "Harlow Pumps")
  :foods      => ("Kestrel Foods", "Kestrel Foods")
  :waterworks => ("Waterworks", "the waterworks")
  :hospital   => ("Wold Hospital", "Wold Hospital")
  :school     => ("School", "the school")
  :market     => ("Supermarket", "the supermarket")
  :gym        => ("Gym", "the gym")
  :cafe       => ("Ferry Café", "the Ferry Café")
  :gran       => ("Gran's", "Gran's")
  :own(_)     => never
}

// Whole miles by the shortest road. The rows and the columns are both in the order of
// `sample_places`. sample.stet makes them a `Distances`, so the build refuses a short cut.
const distances: [[u8; 12]; 12] = [
  [0, 13, 22, 21, 34, 30, 29, 10, 8, 7, 22, 15],
  [13, 0, 9, 15, 21, 17, 16, 8, 15, 8, 9, 22],
  [22, 9, 0, 16, 12, 10, 7, 17, 24, 17, 18, 30],
  [21, 15, 16, 0, 17, 26, 9, 12, 13, 23, 24, 14],
  [34, 21, 12, 17, 0, 14, 8, 29, 30, 29, 22, 31],
  [30, 17, 10, 26, 14, 0, 17, 25, 32, 25, 8, 39],
  [29, 16, 7, 9, 8, 17, 0, 21, 22, 24, 25, 23],
  [10, 8, 17, 12, 29, 25, 21, 0, 7, 16, 17, 14],
  [8, 15, 24, 13, 30, 32, 22, 7, 0, 15, 24, 7],
  [7, 8, 17, 23, 29, 25, 24, 16, 15, 0, 17, 22],
  [22, 9, 18, 24, 22, 8, 25, 17, 24, 17, 0, 31],
  [15, 22, 30, 14, 31, 39, 23, 14, 7, 22, 31, 0],
]

pub fn miles_between(from: SamplePlace, to: SamplePlace) -> Int {
  claim result >= 0
  claim (result == 0) == (from == to)

  distances[from.number()][to.number()]
}

claim every from: SamplePlace {
  every to: SamplePlace { miles_between(from, to) == miles_between(to, from) }
}

expect miles_between(:home, :office) == 13
expect miles_between(:gran, :waterworks) == 39
