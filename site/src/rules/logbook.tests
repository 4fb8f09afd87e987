import ./helpers { SampleStop, day_of }

fn on(text: Str) -> Date { Date.read(text) else panic("that's a date") }

// It has 42 business miles.
fn visit_to_kestrel() -> Day {
  var day = Day()
  day.insert(0, :foods, :job)
  day
}

fn claims(book: Logbook, year: Int) -> List<Int> {
  book.priced_year(Policy {}, year).days.map(it => it.statement.claimed)
}

expect tax_year(on("2027-04-05")) == 2026 and tax_year(on("2027-04-06")) == 2027
expect tax_year(on("2027-03-31")) == 2026 and tax_year(on("2027-05-01")) == 2027

test "logging an earlier day moves a later one across the threshold" {
  var book = Logbook()
  book.set_opening_miles(2026, 9950)
  book.set_day(on("2027-01-08"), visit_to_kestrel())
  expect claims(book, 2026) == [42 * 18]
  book.set_day(on("2026-12-01"), visit_to_kestrel())
  expect claims(book, 2026) == [42 * 18, 8 * 18 + 34 * 12]
  book.set_day(on("2026-12-01"), none)
  expect claims(book, 2026) == [42 * 18]
}

test "the count starts again on 6 April" {
  var book = Logbook()
  book.set_opening_miles(2026, 12_000)
  book.set_day(on("2027-04-05"), visit_to_kestrel())
  book.set_day(on("2027-04-06"), visit_to_kestrel())
  expect claims(book, 2026) == [42 * 12] and claims(book, 2027) == [42 * 18]
}

test "a day on its own is priced as it is in its year" (
  policy: Policy,
  opening: YearMiles,
  logged: List<(u8, List<SampleStop>)>,
) {
  var book = Logbook()
  book.set_opening_miles(2026, opening)
  for (offset, stops) in logged {
    book.set_day(on("2027-03-20").plus_days(offset) else panic("that's a date"), day_of(stops))
  }

  priced = book.priced_year(policy, 2026).days + book.priced_year(policy, 2027).days
  expect priced.size == Set.of(logged.map(it => it.0)).size
  for day in priced {
    own_day = book.day_on(day.entry.date) else panic("it was logged")
    expect day.statement
      == statement(sample, policy, book.miles_before(policy, day.entry.date), own_day.stops)
  }

  expect json.try_decode<Logbook>(json.encode(book)) == book
}
