import ./day { ExtraMiles }
import ./helpers { SampleStop, acme, crane, day_of, distance, errand, first_changes, nursery, work }

fn on(text: Str) -> Date { Date.read(text) else panic("that's a date") }

// It has 42 business miles.
fn visit_to_kestrel() -> Day {
  var day = Day()
  day.insert(0, :foods, :job)
  day
}

fn claims(book: Logbook, year: Int) -> List<Int> {
  book.priced_year(Policy {}, year).days.map(it => it.statement.claimed)
}

expect tax_year(on("2027-04-05")) == 2026 and tax_year(on("2027-04-06")) == 2027
expect tax_year(on("2027-03-31")) == 2026 and tax_year(on("2027-05-01")) == 2027

test "logging an earlier day moves a later one across the threshold" {
  var book = Logbook()
  book.set_opening_miles(2026, 9950)
  book.set_day(on("2027-01-08"), visit_to_kestrel())
  expect claims(book, 2026) == [42 * 18]
  book.set_day(on("2026-12-01"), visit_to_kestrel())
  expect claims(book, 2026) == [42 * 18, 8 * 18 + 34 * 12]
  book.set_day(on("2026-12-01"), none)
  expect claims(book, 2026) == [42 * 18]
}

test "the count starts again on 6 April" {
  var book = Logbook()
  book.set_opening_miles(2026, 12_000)
  book.set_day(on("2027-04-05"), visit_to_kestrel())
  book.set_day(on("2027-04-06"), visit_to_kestrel())
  expect claims(book, 2026) == [42 * 12] and claims(book, 2027) == [42 * 18]
}

test "a day on its own is priced as it is in its year" (
  policy: Policy,
  opening: YearMiles,
  logged: List<(u8, List<SampleStop>, ExtraMiles)>,
) {
  var book = Logbook()
  book.set_opening_miles(2026, opening)
  for (offset, stops, extra_miles) in logged {
    date = on("2027-03-20").plus_days(offset) else panic("that's a date")
    book.set_day(date, day_of(stops, extra_miles: extra_miles))
  }

  priced = book.priced_year(policy, 2026).days + book.priced_year(policy, 2027).days
  expect priced.size == Set.of(logged.map(it => it.0)).size
  for day in priced {
    own_day = book.day_on(day.entry.date) else panic("it was logged")
    expect day.statement == statement(
      sample,
      policy,
      book.miles_before(policy, day.entry.date),
      own_day.stops,
      own_day.extra_miles,
    )
  }

  expect json.try_decode<Logbook>(json.encode(book)) == book
}

fn with_her_table() -> Logbook {
  var book = Logbook()
  for change in first_changes() { book.change_table(change) }
  book
}

test "a day is refused until it has the leg that an errand kept her from driving" {
  var book = with_her_table()
  today = on("2027-03-01")
  entry = Entry {
    date: today,
    day: day_of([work(acme), errand(nursery), work(crane)], source: :own),
  }

  for given in [
    distance(acme, nursery, 28),
    distance(nursery, crane, 23),
    distance(acme, crane, 9),
  ] {
    expect book.log(entry, today, none) is none
    book.change_table(:give(given))
  }

  expect book.log(entry, today, none) is not none and claims(book, 2026) == [792]
  saved = json.encode(book)
  expect json.try_decode<Logbook>(saved) == book
  expect json.try_decode<Logbook>(saved.replace(`"source":"own"`, `"source":"sample"`)) is none
}

test "a day at her office isn't the same day as one at the sample's" {
  var book = with_her_table()
  date = on("2027-03-01")
  book.set_day(date, day_of([work(:office)]))
  expect not book.has(Entry { date, day: day_of([work(:office)], source: :own) })
}

test "a logbook that was saved before she could have a table is the sample's" {
  day = `{"stops":[{"id":1,"place":"foods","reason":"job","attendance":"occasional"}]}`
  book = json.decode<Logbook>("\{\"days\":\{\"2027-01-04\":{day}\},\"brought_forward\":[]\}")
  expect claims(book, 2026) == [42 * 18] and not book.own.is_set_up()
}
