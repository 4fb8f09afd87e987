// The claims and the code share their definitions, so a slip in one of those could fool both. This
// model was written from README.md, and shares only the table of distances. Keep it apart from
// them.
import time { Date }
import ./day { ExtraMiles }
import ./helpers { SampleStop, day_of, distance }
import ./journeys { Split }
import ./logbook { Entry, Logbook }
import ./places { Place, miles_between, sample_places }
import ./policy { Deduction, Policy }
import ./stops { Attendance, Reason, Stop }

// In order, and on both sides of each boundary that could be mistaken for a tax year's.
table When      | text: Str    | year: Int {
  eve_of_year   | "2026-04-05" | 2025
  first_day     | "2026-04-06" | 2026
  early_may     | "2026-05-01" | 2026
  new_years_eve | "2026-12-31" | 2026
  new_years_day | "2027-01-01" | 2026
  late_march    | "2027-03-31" | 2026
  last_day      | "2027-04-05" | 2026
  start_of_next | "2027-04-06" | 2027
}

fn When.date(self) -> Date { Date.read(@text) else panic("that's a date") }

type Stops = List<SampleStop> where it.size <= 6

// Most days have none, or a figure that's near their tenth.
type Few = Int where 1 <= it <= 25
type Extra = no_extra | few(Few) | many(ExtraMiles)

fn Extra.miles(self) -> ExtraMiles {
  match self {
    :no_extra => 0
    :few(miles) => miles
    :many(miles) => miles
  }
}

type Step = log(When, Stops, Extra) | remove(When) | bring_forward(When, u8)
type Steps = List<Step> where it.size <= 12

data Figures {
  business: Int = 0,
  commuting: Int = 0,
  private: Int = 0,
  claimed: Int = 0,
  owed: Int = 0,
}

fn is_work(stop: Stop) -> Bool { stop.reason is :job | :delivery | :called_out }

fn is_regular(place: Place, stops: [Stop]) -> Bool {
  last_said = stops.last_where(it => is_work(it) and it.place == place)?.attendance
  place == :office or last_said == :long_posting
}

fn legs(stops: [Stop]) -> List<(Place, Place)> {
  var places: List<Place> = [:home]
  for stop in stops { places.push(stop.place) }
  places.push(:home)
  List.filled_by(places.size - 1, at => (places[at], places[at + 1]))
}

// The miles of each leg that a table has, in both directions.
type Chart = Map<(Place, Place), Int>

fn sample_chart() -> Chart {
  var chart = Chart()
  for from in sample_places {
    for to in sample_places { chart[(from, to)] = miles_between(from, to) }
  }

  chart
}

fn commuting_in(chart: Chart, deduction: Deduction, from: Place, to: Place, stops: [Stop]) -> Int {
  if from != :home and to != :home { return 0 }
  (workplace, miles) = (if from == :home { to } else { from }, chart[(from, to)])
  if is_regular(workplace, stops) { return miles }
  match deduction {
    :usual_commute => min(miles, chart[(:home, :office)])
    :beyond_office => miles - min(miles, chart[(workplace, :office)])
    :nothing => 0
  }
}

// Counts `odometer`, which is the year's business miles, up a mile at a time.
fn drive(chart: Chart, policy: Policy, stops: [Stop], extra: Extra, edit odometer: Int) -> Figures {
  var day = Figures { private: legs(stops).sum(((from, to)) => chart[(from, to)]) }
  for (from, to) in legs(stops.filter(is_work)) {
    commuting = commuting_in(chart, policy.deduction, from, to, stops)
    day.private -= chart[(from, to)]
    day.commuting += commuting
    day.business += chart[(from, to)] - commuting
  }

  // The fleet allows one extra mile for each full ten of the day without its personal stops.
  var to_allow_for = if day.business > 0 { day.business + day.commuting } else { 0 }
  for _ in 0..if stops.is_empty() { 0 } else { extra.miles() } {
    if to_allow_for >= 10 { day.business += 1 } else { day.private += 1 }
    to_allow_for -= 10
  }

  for _ in 0..day.business {
    odometer += 1
    rate = if odometer > policy.threshold { policy.later_rate } else { policy.first_rate }
    if policy.fuel == :own { day.claimed += rate }
  }

  if policy.fuel == :card {
    day.owed = (day.commuting + day.private) * policy.private_rate
  }

  day
}

fn figures(split: Split, claimed: Int, owed: Int) -> Figures {
  Figures {
    business: split.business,
    commuting: split.commuting,
    private: split.private,
    claimed,
    owed,
  }
}

fn added_up(days: [Figures]) -> Figures {
  Figures {
    business: days.sum(it => it.business),
    commuting: days.sum(it => it.commuting),
    private: days.sum(it => it.private),
    claimed: days.sum(it => it.claimed),
    owed: days.sum(it => it.owed),
  }
}

// The threshold is small, so that a few days often cross it.
test "a logbook agrees with driving each year a mile at a time" (
  sample: Policy,
  threshold: u8,
  steps: Steps,
) {
  policy = Policy { ..sample, threshold }
  var book = Logbook(), logged = Map<When, (Stops, Extra)>(), opening = Map<Int, Int>()
  for step in steps {
    match step {
      :log(when, stops, extra) => {
        book.set_day(when.date(), day_of(stops, extra_miles: extra.miles()))
        logged[when] = (stops, extra)
      }
      :remove(when) => {
        book.set_day(when.date(), none)
        _ = logged.swap_remove(when)
      }
      :bring_forward(when, miles) => {
        book.set_opening_miles(when.year, miles)
        opening[when.year] = miles
      }
    }
  }

  for year in 2025..=2027 {
    var odometer = opening.get(year) else 0, dates = List<Date>(), days = List<Figures>()
    for when in When.all.filter(it => it.year == year) {
      expect book.miles_before(policy, when.date()) == odometer
      (stops, extra) = logged.get(when) else continue
      dates.push(when.date())
      days.push(drive(sample_chart(), policy, stops, extra, edit odometer))
    }

    priced = book.priced_year(policy, year)
    expect priced.days.map(it => it.entry.date) == dates
    expect priced.days.map(
      it => figures(it.statement.split, it.statement.claimed, it.statement.owed)
    ) == days
    expect figures(priced.split, priced.claimed, priced.owed) == added_up(days)
    expect priced.closing_miles == odometer

    // Otherwise the logbook's screen wouldn't offer that year.
    expect book.years().has(year) == (not days.is_empty() or opening.has(year))
  }
}

// Her places stand on a grid of streets, where no way round is ever a short cut. Each keeps to its
// own avenue, so no two are in one spot.
type Avenue = Int where 0 <= it < 5
type OwnStops = List<(Avenue, Reason, Attendance)> where it.size <= 4

type OwnStep =
  | log_sample(When, Stops, Extra)
  | log_own(When, OwnStops, Extra)
  | give(Avenue, Avenue)
  | correct(Avenue, street: u8, is_undone: Bool)
  | rename_and_put_away

type OwnSteps = List<OwnStep> where it.size <= 16

const her_places: List<Place> = [:home, :office, :own(0), :own(1), :own(2)]

fn blocks(streets: [Int], one: Int, other: Int) -> Int {
  (one - other).abs() + (streets[one] - streets[other]).abs()
}

fn own_chart(streets: [Int], given: Set<(Int, Int)>) -> Chart {
  var chart = Chart()
  for one, from in her_places {
    for other, to in her_places {
      is_known =
        one == other or min(one, other) < 2 or given.has((min(one, other), max(one, other)))
      if is_known { chart[(from, to)] = blocks(streets, one, other) }
    }
  }

  chart
}

test "her own days and the sample's agree with driving one year a mile at a time" (
  sample: Policy,
  threshold: u8,
  steps: OwnSteps,
) {
  policy = Policy { ..sample, threshold }
  var streets: List<Int> = [0, 9, 30, 22, 3], given = Set<(Int, Int)>()
  var book = Logbook(), logged = Map<When, (Bool, List<Stop>, Extra)>()
  book.change_table(:give(distance(:home, :office, blocks(streets, 0, 1))))
  for at in 2..5 {
    book.change_table(:add_place("Site {at}", blocks(streets, 0, at), blocks(streets, 1, at)))
  }

  for count, step in steps {
    chart = own_chart(streets, given)
    match step {
      :log_sample(when, stops, extra) => {
        day = day_of(stops, extra_miles: extra.miles())
        _ = book.log(Entry { date: when.date(), day }, when.date(), none)
        logged[when] = (false, stops.map(it => it), extra)
      }
      :log_own(when, told, extra) => {
        stops = told.map(((at, reason, attendance)) => Stop {
          id: 0,
          place: her_places[at],
          reason,
          attendance,
        })

        has_all = (legs(stops) + legs(stops.filter(is_work))).all(leg => chart.has(leg))
        day = day_of(stops, source: :own, extra_miles: extra.miles())
        entry = Entry { date: when.date(), day }
        expect (book.log(entry, when.date(), none) is not none) == has_all
        if has_all { logged[when] = (true, stops, extra) }
      }
      :give(one, other) => if not chart.has((her_places[one], her_places[other])) {
        miles = blocks(streets, one, other)
        book.change_table(:give(distance(her_places[one], her_places[other], miles)))
        _ = given.add((min(one, other), max(one, other)))
      }
      :correct(moved, street, is_undone) => {
        var after = copy streets
        after[moved] = street
        others = [0, 1, 2, 3, 4].filter(
          at => at != moved and chart.has((her_places[moved], her_places[at]))
        )
        done = book.correct(
          others.map(at => distance(her_places[moved], her_places[at], blocks(after, moved, at)))
        )
        if is_undone { book.undo_correction(done) } else { streets = after }
      }
      :rename_and_put_away => {
        book.change_table(:rename(count % 3, "Name {count}"))
        book.change_table(:put_away(count % 3, true))
      }
    }
  }

  for year in 2025..=2027 {
    var odometer = 0, days = List<Figures>()
    for when in When.all.filter(it => it.year == year) {
      expect book.miles_before(policy, when.date()) == odometer
      (is_own, stops, extra) = logged.get(when) else continue
      chart = if is_own { own_chart(streets, given) } else { sample_chart() }
      days.push(drive(chart, policy, stops, extra, edit odometer))
    }

    expect book.priced_year(policy, year).days
        .map(it => figures(it.statement.split, it.statement.claimed, it.statement.owed))
      == days
  }
}
