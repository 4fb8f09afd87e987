// The claims and the code share their definitions, so a slip in one of those could fool both. This
// model was written from README.md, and shares only the table of distances. Keep it apart from
// them.
import time { Date }
import ./helpers { SampleStop, day_of }
import ./journeys { Split }
import ./logbook { Logbook }
import ./places { Place, miles_between }
import ./policy { Deduction, Policy }
import ./stops { Stop }

// In order, and on both sides of each boundary that could be mistaken for a tax year's.
table When      | text: Str    | year: Int {
  eve_of_year   | "2026-04-05" | 2025
  first_day     | "2026-04-06" | 2026
  early_may     | "2026-05-01" | 2026
  new_years_eve | "2026-12-31" | 2026
  new_years_day | "2027-01-01" | 2026
  late_march    | "2027-03-31" | 2026
  last_day      | "2027-04-05" | 2026
  start_of_next | "2027-04-06" | 2027
}

fn When.date(self) -> Date { Date.read(@text) else panic("that's a date") }

type Stops = List<SampleStop> where it.size <= 6
type Step = log(When, Stops) | remove(When) | bring_forward(When, u8)
type Steps = List<Step> where it.size <= 12

data Figures {
  business: Int = 0,
  commuting: Int = 0,
  private: Int = 0,
  claimed: Int = 0,
  owed: Int = 0,
}

fn is_work(stop: Stop) -> Bool { stop.reason is :job | :delivery | :called_out }

fn is_regular(place: Place, stops: [Stop]) -> Bool {
  last_said = stops.last_where(it => is_work(it) and it.place == place)?.attendance
  place == :office or last_said == :long_posting
}

fn legs(stops: [Stop]) -> List<(Place, Place)> {
  var places: List<Place> = [:home]
  for stop in stops { places.push(stop.place) }
  places.push(:home)
  List.filled_by(places.size - 1, at => (places[at], places[at + 1]))
}

fn commuting_in(deduction: Deduction, from: Place, to: Place, stops: [Stop]) -> Int {
  if from != :home and to != :home { return 0 }
  (workplace, miles) = (if from == :home { to } else { from }, miles_between(from, to))
  if is_regular(workplace, stops) { return miles }
  match deduction {
    :usual_commute => min(miles, 13)
    :beyond_office => miles - min(miles, miles_between(workplace, :office))
    :nothing => 0
  }
}

// Counts `odometer`, which is the year's business miles, up a mile at a time.
fn drive(policy: Policy, stops: [Stop], edit odometer: Int) -> Figures {
  var day = Figures { private: legs(stops).sum(((from, to)) => miles_between(from, to)) }
  for (from, to) in legs(stops.filter(is_work)) {
    commuting = commuting_in(policy.deduction, from, to, stops)
    day.private -= miles_between(from, to)
    day.commuting += commuting
    day.business += miles_between(from, to) - commuting
  }

  for _ in 0..day.business {
    odometer += 1
    rate = if odometer > policy.threshold { policy.later_rate } else { policy.first_rate }
    if policy.fuel == :own { day.claimed += rate }
  }

  if policy.fuel == :card {
    day.owed = (day.commuting + day.private) * policy.private_rate
  }

  day
}

fn figures(split: Split, claimed: Int, owed: Int) -> Figures {
  Figures {
    business: split.business,
    commuting: split.commuting,
    private: split.private,
    claimed,
    owed,
  }
}

fn added_up(days: [Figures]) -> Figures {
  Figures {
    business: days.sum(it => it.business),
    commuting: days.sum(it => it.commuting),
    private: days.sum(it => it.private),
    claimed: days.sum(it => it.claimed),
    owed: days.sum(it => it.owed),
  }
}

// The threshold is small, so that a few days often cross it.
test "a logbook agrees with driving each year a mile at a time" (
  sample: Policy,
  threshold: u8,
  steps: Steps,
) {
  policy = Policy { ..sample, threshold }
  var book = Logbook(), logged = Map<When, Stops>(), opening = Map<Int, Int>()
  for step in steps {
    match step {
      :log(when, stops) => {
        book.set_day(when.date(), day_of(stops))
        logged[when] = stops
      }
      :remove(when) => {
        book.set_day(when.date(), none)
        _ = logged.swap_remove(when)
      }
      :bring_forward(when, miles) => {
        book.set_opening_miles(when.year, miles)
        opening[when.year] = miles
      }
    }
  }

  for year in 2025..=2027 {
    var odometer = opening.get(year) else 0, dates = List<Date>(), days = List<Figures>()
    for when in When.all.filter(it => it.year == year) {
      expect book.miles_before(policy, when.date()) == odometer
      stops = logged.get(when) else continue
      dates.push(when.date())
      days.push(drive(policy, stops, edit odometer))
    }

    priced = book.priced_year(policy, year)
    expect priced.days.map(it => it.entry.date) == dates
    expect priced.days.map(
      it => figures(it.statement.split, it.statement.claimed, it.statement.owed)
    ) == days
    expect figures(priced.split, priced.claimed, priced.owed) == added_up(days)
    expect priced.closing_miles == odometer

    // Otherwise the logbook's screen wouldn't offer that year.
    expect book.years().has(year) == (not days.is_empty() or opening.has(year))
  }
}
