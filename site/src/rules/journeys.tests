import ./helpers { SampleStop, errand, regular, school_run, work }
import ./sample { sample }

// The business, commuting and private miles.
fn miles(deduction: Deduction, stops: [Stop], extra: ExtraMiles = 0) -> (Int, Int, Int) {
  split = split_day(sample, deduction, stops, extra)
  (split.business, split.commuting, split.private)
}

test "the sales engineer's day, under each commuting deduction" {
  expect miles(:usual_commute, school_run()) == (8 + 15, 13 + 13, 5)
  expect miles(:beyond_office, school_run()) == (15 + 15, 6 + 13, 5)
  expect miles(:nothing, school_run()) == (21 + 15, 13, 5)
}

test "the school is an errand in the journey from the client to the office" {
  found = journeys(sample, :usual_commute, school_run())
  expect found.map(it => it.kind()) == [:home_and_site, :between_workplaces, :commute]
  expect found.map(it => it.errands.size) == [0, 1, 0]
  expect found[1].errands == [:school]
  expect found[1].split == Split { business: 15, commuting: 0, private: 5 }
}

test "the deduction applies on the way home too" {
  expect miles(:usual_commute, [work(:foods)]) == (42, 26, 0)
  expect miles(:beyond_office, [work(:office), work(:pumps)]) == (15 + 15, 13 + 6, 0)
}

test "a site that's nearer than the office loses no more miles than were driven" {
  expect miles(:usual_commute, [work(:gym)]) == (0, 14, 0)
  expect miles(:beyond_office, [work(:gym)]) == (14, 0, 0)
}

test "the drive to a regular site is commuting, and on from there to the office is business" {
  expect miles(:nothing, [regular(:pumps)]) == (0, 42, 0)
  expect miles(:nothing, [regular(:pumps), work(:office)]) == (15, 21 + 13, 0)
}

test "an errand that's on the way costs nothing" {
  expect miles(:nothing, [errand(:market), work(:pumps)]) == (42, 0, 0)
}

// The promise is about adding a personal stop. Calling a work stop personal makes other journeys.
test "calling the office an errand can move the business miles either way" {
  (as_work, as_errand) = ([work(:office), work(:pumps)], [errand(:office), work(:pumps)])
  expect miles(:nothing, as_work).0 == 36 and miles(:nothing, as_errand).0 == 42
  expect miles(:usual_commute, as_work).0 == 23 and miles(:usual_commute, as_errand).0 == 16
}

test "a day with no work in it is all private" {
  expect miles(:nothing, []) == (0, 0, 0)
  expect miles(:nothing, [errand(:gym), errand(:office)]) == (0, 0, 7 + 8 + 13)
}

test "lunch at home is a detour, but a call-out starts a new trip" {
  expect miles(:nothing, [work(:pumps), errand(:home), work(:pumps)]) == (42, 0, 42)
  expect miles(:nothing, [work(:pumps), work(:home), work(:pumps)]) == (84, 0, 0)
}

test "the journeys pass through every stop, in order" (
  deduction: Deduction,
  stops: List<SampleStop>,
) {
  passed = journeys(sample, deduction, stops).flat_map(it => it.errands + [it.to.place])
  expect passed == stops.map(it => it.place) + [Place.home]
}

// A visit to Kestrel Foods is 68 miles.
test "extra miles are business up to a tenth of the day, rounded down, and then private" {
  expect miles(:usual_commute, [work(:foods)], extra: 5) == (47, 26, 0)
  expect miles(:usual_commute, [work(:foods)], extra: 6) == (48, 26, 0)
  expect miles(:usual_commute, [work(:foods)], extra: 7) == (48, 26, 1)
  expect miles(:usual_commute, [work(:foods)], extra: 999) == (48, 26, 993)
}

test "extra miles are all private unless the day has business miles under its deduction" {
  expect miles(:nothing, [work(:office)], extra: 2) == (0, 26, 2)
  expect miles(:nothing, [errand(:gym)], extra: 1) == (0, 0, 15)
  expect miles(:usual_commute, [work(:gym)], extra: 1) == (0, 14, 1)
  expect miles(:nothing, [work(:gym)], extra: 1) == (15, 0, 0)
}

test "the school run's errand takes the day from 49 miles to 54, and the tenth is still 4" {
  expect miles(:usual_commute, [work(:pumps), work(:office)], extra: 5) == (23 + 4, 26, 1)
  expect miles(:usual_commute, school_run(), extra: 5) == (23 + 4, 26, 5 + 1)
}
