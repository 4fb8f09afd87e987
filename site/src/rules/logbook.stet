// The days that she has logged, which make up each tax year's mileage.
import json { Json }
import time { Date }
import ./day { Day }
import ./journeys { split_day }
import ./money { Statement, priced_by_the_mile, statement }
import ./policy { Policy, YearMiles }

// A tax year starts on 6 April, and is known here by the calendar year that it starts in.
pub fn tax_year(date: Date) -> Int {
  if date.month > 4 or (date.month == 4 and date.day >= 6) { date.year } else { date.year - 1 }
}

pub data Entry { date: Date, day: Day }

// Only the answers are kept, and never a price. So logging an earlier day, or changing the policy,
// reprices the days that it affects. A date has one day at most, so none is counted twice.
pub type Logbook { days: Map<Date, Day> = Map(), brought_forward: Map<Int, YearMiles> = Map() }
pub Logbook is Json

pub fn Logbook.new() -> Logbook { Logbook {} }

pub fn Logbook.day_on(self, date: Date) -> Day? { @days.get(date) }

// With none, this takes the date out of the logbook.
pub fn Logbook.set_day(edit self, date: Date, take day: Day?) {
  match day {
    some(logged) => @days[date] = logged
    none => _ = @days.swap_remove(date)
  }
}

// The year's business miles that aren't in the logbook, which all count as coming first.
pub fn Logbook.opening_miles(self, year: Int) -> YearMiles { @brought_forward.get(year) else 0 }

pub fn Logbook.set_opening_miles(edit self, year: Int, miles: YearMiles) {
  @brought_forward[year] = miles
}

pub fn Logbook.years(self) -> List<Int> { @days.keys().map(tax_year) + @brought_forward.keys() }

// A tax year's days, from the earliest.
pub fn Logbook.entries(self, year: Int) -> List<Entry> {
  var found = List<Entry>()
  for date, day in @days {
    if tax_year(date) == year { found.push(Entry { date, day }) }
  }

  found.sorted_by(entry => entry.date)
}

// The year's business miles when this date begins. A day that's logged on it doesn't count.
pub fn Logbook.miles_before(self, policy: Policy, date: Date) -> Size {
  earlier = @entries(tax_year(date)).filter(entry => entry.date < date)
  @opening_miles(tax_year(date))
    + earlier.sum(entry => split_day(policy.deduction, entry.day.stops).business)
}

pub data PricedDay { entry: Entry, statement: Statement }

pub fn Logbook.priced_year(self, policy: Policy, year: Int) -> List<PricedDay> {
  price_in_order(policy, @opening_miles(year), @entries(year))
}

spec fn business_in(days: [PricedDay]) -> Int { days.sum(it => it.statement.split.business) }
spec fn claimed_in(days: [PricedDay]) -> Int { days.sum(it => it.statement.claimed) }

fn price_in_order(policy: Policy, opening: YearMiles, entries: [Entry]) -> List<PricedDay> {
  claim result.map(it => it.entry) == entries

  // However the miles fall into days, each mile of the year is paid once, at its own rate.
  claim if policy.fuel == :own {
    claimed_in(result) == priced_by_the_mile(policy, opening, business_in(result))
  }

  var priced = List<PricedDay>(), so_far: Size = opening
  for entry in entries {
    invariant so_far == opening + business_in(priced) and so_far >= opening
    invariant if policy.fuel == :own {
      claimed_in(priced) == priced_by_the_mile(policy, opening, so_far - opening)
    }

    worked_out = statement(policy, so_far, entry.day.stops)
    so_far += worked_out.split.business
    priced.push(PricedDay { entry, statement: worked_out })
  }

  priced
}
