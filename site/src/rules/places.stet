// The places in the sample county, and the table of distances between them.

// `phrase` is the name as it reads in the middle of a sentence.
pub table Place | label: Str      | phrase: Str {
  home          | "Home"          | "home"
  office        | "Office"        | "the office"
  depot         | "Parts depot"   | "the parts depot"
  pumps         | "Harlow Pumps"  | "Harlow Pumps"
  foods         | "Kestrel Foods" | "Kestrel Foods"
  waterworks    | "Waterworks"    | "the waterworks"
  hospital      | "Wold Hospital" | "Wold Hospital"
  school        | "School"        | "the school"
  market        | "Supermarket"   | "the supermarket"
  gym           | "Gym"           | "the gym"
  cafe          | "Ferry Café"    | "the Ferry Café"
  gran          | "Gran's"        | "Gran's"
}

// Whole miles by the shortest road. The rows and the columns are both in the order of `Place`.
const distances: [[u8; 12]; 12] = [
  [0, 13, 22, 21, 34, 30, 29, 10, 8, 7, 22, 15],
  [13, 0, 9, 15, 21, 17, 16, 8, 15, 8, 9, 22],
  [22, 9, 0, 16, 12, 10, 7, 17, 24, 17, 18, 30],
  [21, 15, 16, 0, 17, 26, 9, 12, 13, 23, 24, 14],
  [34, 21, 12, 17, 0, 14, 8, 29, 30, 29, 22, 31],
  [30, 17, 10, 26, 14, 0, 17, 25, 32, 25, 8, 39],
  [29, 16, 7, 9, 8, 17, 0, 21, 22, 24, 25, 23],
  [10, 8, 17, 12, 29, 25, 21, 0, 7, 16, 17, 14],
  [8, 15, 24, 13, 30, 32, 22, 7, 0, 15, 24, 7],
  [7, 8, 17, 23, 29, 25, 24, 16, 15, 0, 17, 22],
  [22, 9, 18, 24, 22, 8, 25, 17, 24, 17, 0, 31],
  [15, 22, 30, 14, 31, 39, 23, 14, 7, 22, 31, 0],
]

pub fn miles_between(from: Place, to: Place) -> Int {
  claim result >= 0
  claim (result == 0) == (from == to)

  distances[Int(from)][Int(to)]
}

claim every from: Place {
  every to: Place { miles_between(from, to) == miles_between(to, from) }
}

// Going by way of a third place is never a short cut. If it were, an errand could make a day
// shorter, and its private miles would be negative.
pub proof fn no_short_cut(from: Place, via: Place, to: Place) {
  claim miles_between(from, to) <= miles_between(from, via) + miles_between(via, to)
}

expect miles_between(:home, :office) == 13
expect miles_between(:gran, :waterworks) == 39

// Each place has a small number of its own, to index a list by.
pub fn Place.number(self) -> Size { Int(self) }
