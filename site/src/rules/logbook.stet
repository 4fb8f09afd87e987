// The days that she has logged, which make up each tax year's mileage.
import json { Json }
import time { Date }
import ./day { Day }
import ./distances { Distance, Distances }
import ./journeys {
  End, Split, end_at, extra_allowed, home, miles_driven, miles_for_business, miles_without_errands,
  split_day, total_of,
}
import ./money { Statement, priced_by_the_mile, statement }
import ./needs { can_price, knows_deductions, knows_drive, knows_work }
import ./own_table { Correction, OwnTable, TableChange }
import ./places { Place }
import ./policy { Deduction, Policy, YearMiles }
import ./sample { sample }
import ./stops { Attendance, Stop }

part proofs/logbook

// A tax year starts on 6 April, and is known here by the calendar year that it starts in.
pub fn tax_year(date: Date) -> Int {
  claim (result, 4, 6) <= (Int(date.year), Int(date.month), Int(date.day))
  claim (Int(date.year), Int(date.month), Int(date.day)) <= (result + 1, 4, 5)

  if date.month > 4 or (date.month == 4 and date.day >= 6) { date.year } else { date.year - 1 }
}

pub data Entry { date: Date, day: Day }
pub Entry is Json

// Only the answers are kept, and never a price. So logging an earlier day, or changing the policy,
// reprices the days that it affects. A date has one day at most, so none is counted twice.
// Her table is saved with the days, so that no crash or other tab can leave one without the other.
pub type Logbook {
  days: Map<Date, Day> = Map(),
  brought_forward: Map<Int, YearMiles> = Map(),
  pub readonly own: OwnTable = OwnTable(),
}
  // Every logged day has all its distances.
  claim every _, day in @days { is_complete(@own.distances, day) }

pub Logbook is Json

pub fn Logbook.new() -> Logbook { Logbook {} }

pub fn distances_for(hers: Distances, day: Day) -> read Distances {
  if day.source == :own { hers } else { sample }
}

pub fn is_complete(hers: Distances, day: Day) -> Bool {
  can_price(distances_for(hers, day), day.stops)
}

pub fn Logbook.day_on(self, date: Date) -> Day? { @days.get(date) }

// Whether this date is logged with these very answers.
pub fn Logbook.has(self, entry: Entry) -> Bool {
  @day_on(entry.date)?.has_same_answers(entry.day) else false
}

// With none, this takes the date out of the logbook.
pub fn Logbook.set_day(edit self, date: Date, take day: Day?) {
  require day is not some(logged) or is_complete(@own.distances, logged)
  claim @day_on(date) == day
  claim every other: Date { other == date or @day_on(other) == (old self).day_on(other) }
  claim identical(@brought_forward, old @brought_forward) and identical(@own, old @own)

  match day {
    some(logged) => @days[date] = logged
    none => _ = @days.swap_remove(date)
  }
}

// What one press did to the logbook, which is enough to take it back. A move also takes out the
// entry `moved`.
pub type Change {
  pub readonly date: Date,
  pub readonly before: Day?,
  pub readonly after: Day?,
  pub readonly moved: Entry? = none,
}

// To move a day, give what it was logged as. If that date has other answers now, it's left alone.
// Returns none if the day is refused.
pub fn Logbook.log(edit self, entry: Entry, today: Date, moved_from: Entry?) -> Change? {
  claim (result is none) == (entry.date > today or not is_complete(old @own.distances, entry.day))
  claim if result is none { identical(self, old self) } else { @day_on(entry.date) == entry.day }

  // A moved day leaves its old date, and every other date keeps what it had.
  claim every date: Date {
    is_left = moved_from is some(origin) and origin.date == date and (old self).has(origin)
    result is none
      or date == entry.date
      or @day_on(date) == if is_left { none } else { (old self).day_on(date) }
  }

  // A drive that hasn't happened is never claimed.
  claim every date: Date {
    date <= today or @day_on(date) is none or @day_on(date) == (old self).day_on(date)
  }

  if entry.date > today or not is_complete(@own.distances, entry.day) { return none }
  var change = Change { date: entry.date, before: @day_on(entry.date), after: entry.day }
  if moved_from is some(origin) and origin.date != entry.date and @has(origin) {
    change.moved = @day_on(origin.date).map(day => Entry { date: origin.date, day })
    @set_day(origin.date, none)
  }

  @set_day(entry.date, entry.day)
  change
}

pub fn Logbook.remove(edit self, date: Date) -> Change {
  claim every other: Date {
    @day_on(other) == if other == date { none } else { (old self).day_on(other) }
  }

  before = copy @day_on(date)
  @set_day(date, none)
  Change { date, before, after: none }
}

// If either date has been changed again since, the newer change stands, and this returns false.
// Taking back half of a move would lose the day, or claim it twice.
pub fn Logbook.undo(edit self, change: Change) -> Bool {
  claim result or identical(self, old self)
  claim every date: Date {
    was = (old self).day_on(date)
    @day_on(date) == was
      or (date == change.date and was == change.after)
      or (date == change.moved?.date and was is none)
  }

  if @day_on(change.date) != change.after { return false }
  if change.before is some(day) and not is_complete(@own.distances, day) { return false }
  if change.moved is some(moved) {
    if @day_on(moved.date) is not none or not is_complete(@own.distances, moved.day) {
      return false
    }

    @set_day(moved.date, moved.day)
  }

  @set_day(change.date, change.before)
  true
}

// Only the claim below calls this.
fn logged_and_undone(book: Logbook, entry: Entry, today: Date, moved_from: Entry?) -> Logbook {
  var changed = book
  if changed.log(entry, today, moved_from) is some(change) { _ = changed.undo(change) }
  changed
}

pub proof fn one_undo_is_enough(book: Logbook, entry: Entry, today: Date, moved_from: Entry?) {
  claim every date: Date {
    logged_and_undone(book, entry, today, moved_from).day_on(date) == book.day_on(date)
  }
}

// The year's business miles that aren't in the logbook, which all count as coming first.
pub fn Logbook.opening_miles(self, year: Int) -> YearMiles { @brought_forward.get(year) else 0 }

pub fn Logbook.set_opening_miles(edit self, year: Int, miles: YearMiles) {
  claim every other: Int {
    @opening_miles(other) == if other == year { miles } else { (old self).opening_miles(other) }
  }

  claim identical(@days, old @days) and identical(@own, old @own)

  @brought_forward[year] = miles
}

// Adding, renaming or putting away a place, or giving a missing distance.
pub fn Logbook.change_table(edit self, change: TableChange) {
  claim identical(self, Logbook { ..old self, own: @own })
  claim every _, day in @days { has_same_miles(@own.distances, old @own.distances, day) }

  spec before = @own.distances
  @own.change(change)
  prove every _, day in @days {
    is_complete(@own.distances, day) and has_same_miles(@own.distances, before, day)
  } by {
    if day.source == :own {
      more_distances_change_nothing(@own.distances, before, home, :home, day.stops)
    }
  }
}

// Under any policy, the day has the same miles of each kind by both tables.
pub spec fn has_same_miles(hers: Distances, before: Distances, day: Day) -> Bool {
  (now, then) = (distances_for(hers, day), distances_for(before, day))
  miles_driven(now, :home, day.stops) == miles_driven(then, :home, day.stops)
    and miles_without_errands(now, :home, day.stops)
      == miles_without_errands(then, :home, day.stops)
    and every deduction: Deduction {
      miles_for_business(now, deduction, home, day.stops)
        == miles_for_business(then, deduction, home, day.stops)
    }
}

pub fn Logbook.correct(edit self, corrected: [Distance]) -> Correction {
  claim identical(self, Logbook { ..old self, own: @own })

  @own.correct(corrected)
}

pub fn Logbook.undo_correction(edit self, correction: Correction) {
  claim identical(self, Logbook { ..old self, own: @own })

  @own.undo(correction)
}

// What she said on a logged day about how much she works at a site.
pub data SiteAnswer { key site: Place, date: Date, attendance: Attendance }

// The answer on the latest logged day before this date that has work at the site, in any tax year.
pub fn Logbook.last_answer(self, site: Place, before: Date) -> SiteAnswer? {
  claim if result is some(last) {
    last.site == site
      and last.date < before
      and @day_on(last.date)?.attendance_at(site) == last.attendance
  }

  claim every date, day in @days {
    if date < before and day.attendance_at(site) is not none {
      result is some(last) and date <= last.date
    }
  }

  var latest: SiteAnswer? = none
  for date, day in @days {
    if date >= before or (latest is some(last) and date < last.date) { continue }
    attendance = day.attendance_at(site) else continue
    latest = SiteAnswer { site, date, attendance }
  }

  latest
}

// The last answer about each site that was regular then, and that this day says is temporary.
pub fn Logbook.no_longer_regular(self, entry: Entry) -> List<SiteAnswer> {
  claim every answer: SiteAnswer {
    result.has(answer)
      == (@last_answer(answer.site, entry.date) == answer
        and answer.attendance == :long_posting
        and any stop in entry.day.stops { stop.place == answer.site and stop.role() == :temporary })
  }

  temporary_sites(entry.day)
    .filter_map(site => @last_answer(site, entry.date))
    .filter(it => it.attendance == :long_posting)
}

// Each one once, in the order of their table.
fn temporary_sites(day: Day) -> List<Place> {
  claim every site: Place {
    result.has(site) == any stop in day.stops { stop.place == site and stop.role() == :temporary }
  }

  var sites = List<Place>()
  for stop in day.stops {
    if stop.role() == :temporary and not sites.has(stop.place) { sites.push(stop.place) }
  }

  sites.sorted_by(site => site.number())
}

// Each place that she has stopped at, from the latest day back.
pub fn Logbook.latest_places(self) -> List<Place> {
  var found = Set<Place>()
  for date in reverse @days.keys().sorted() {
    for stop in @days[date].stops { _ = found.add(stop.place) }
  }

  found.keys()
}

pub fn Logbook.years(self) -> List<Int> { @days.keys().map(tax_year) + @brought_forward.keys() }

// The claims speak of the whole logbook, in no order, so that they don't rely on `entries`.
pub spec fn Logbook.everything(self) -> [Entry] {
  @days.entry_list().map(it => Entry { date: it.key, day: it.value })
}

pub spec fn business_on(hers: Distances, policy: Policy, entry: Entry) -> Int {
  distances = distances_for(hers, entry.day)
  miles_for_business(distances, policy.deduction, home, entry.day.stops)
    + extra_allowed(distances, policy.deduction, entry.day.stops, entry.day.extra_miles)
}

pub spec fn driven_on(hers: Distances, entry: Entry) -> Int {
  miles_driven(distances_for(hers, entry.day), :home, entry.day.stops) + entry.day.extra_miles
}

// The business miles that are logged on the earlier days of a date's own tax year.
pub spec fn Logbook.logged_before(self, policy: Policy, date: Date) -> Int {
  @everything().sum(it => {
    if tax_year(it.date) == tax_year(date) and it.date < date {
      business_on(@own.distances, policy, it)
    } else {
      0
    }
  })
}

// The miles of some kind that are logged in a tax year.
pub spec fn Logbook.logged_in(self, year: Int, miles: fn(Entry) -> Int) -> Int {
  @everything().sum(it => if tax_year(it.date) == year { miles(it) } else { 0 })
}

// A tax year's days, from the earliest.
pub fn Logbook.entries(self, year: Int) -> List<Entry> {
  claim is_permutation(result, @everything().filter(it => tax_year(it.date) == year))
  claim every entry in result {
    tax_year(entry.date) == year and @day_on(entry.date) == entry.day
  }

  claim every later in 0..result.size {
    every earlier in 0..later { result[earlier].date < result[later].date }
  }

  var found = List<Entry>()
  for date, day in @days {
    invariant found
      == @everything()[..@days.size - _rest.size()].filter(it => tax_year(it.date) == year)

    if tax_year(date) == year { found.push(Entry { date, day }) }
  }

  prove @everything().all_distinct(it => it.date)
  prove found.all_distinct(it => it.date)
  found.sorted_by(entry => entry.date)
}

// The year's business miles when this date begins. A day that's logged on it doesn't count.
pub fn Logbook.miles_before(self, policy: Policy, date: Date) -> Size {
  claim result == @opening_miles(tax_year(date)) + @logged_before(policy, date)

  year = @entries(tax_year(date))
  var miles: Size = @opening_miles(tax_year(date))
  for at, entry in year {
    invariant miles
      == @opening_miles(tax_year(date)) + business_before(@own.distances, policy, year[..at], date)

    if entry.date < date {
      miles += split_day(
        distances_for(@own.distances, entry.day),
        policy.deduction,
        entry.day.stops,
        entry.day.extra_miles,
      ).business
    }
  }

  proof order_is_ignored(self, policy, year, date)
  miles
}

pub data PricedDay { entry: Entry, statement: Statement }

// The statement is for that day's own stops and extra miles, under this policy.
pub spec fn PricedDay.is_priced_by(self, hers: Distances, policy: Policy) -> Bool {
  (split, distances) = (@statement.split, distances_for(hers, @entry.day))
  @statement.policy == policy
    and split.business == business_on(hers, policy, @entry)
    and miles_for_business(distances, policy.deduction, home, @entry.day.stops) + split.commuting
      == miles_without_errands(distances, :home, @entry.day.stops)
    and split.business + split.commuting + split.private == driven_on(hers, @entry)
}

// `closing_miles` is the year's business miles, with those that aren't in the logbook.
pub data PricedYear {
  days: List<PricedDay>,
  split: Split,
  closing_miles: Int,
  claimed: Int,
  owed: Int,
}

pub fn Logbook.priced_year(self, policy: Policy, year: Int) -> PricedYear {
  spec business = @logged_in(year, it => business_on(@own.distances, policy, it))
  spec driven = @logged_in(year, it => driven_on(@own.distances, it))

  // The year's miles add up, and each of its business miles is paid once, at its own rate.
  claim result.split.business == business
    and result.closing_miles == @opening_miles(year) + business
  claim result.split.business + result.split.commuting + result.split.private == driven
  claim result.split.commuting == result.days.sum(it => it.statement.split.commuting)
  claim (result.claimed, result.owed) == match policy.fuel {
    :own => (priced_by_the_mile(policy, @opening_miles(year), business), 0)
    :card => (0, (driven - business) * policy.private_rate)
  }

  claim result.claimed == result.days.sum(it => it.statement.claimed)
  claim result.owed == result.days.sum(it => it.statement.owed)

  // Each of the year's days is there once, in order, and starts from the miles of those before it.
  claim result.days.map(it => it.entry) == @entries(year)
  claim every day in result.days {
    day.is_priced_by(@own.distances, policy)
      and day.statement.miles_before
        == @opening_miles(year) + @logged_before(policy, day.entry.date)
  }

  entries = @entries(year)
  priced = price_in_order(@own.distances, policy, @opening_miles(year), entries)

  // The list is sorted, so the days ahead of one are just those with earlier dates.
  prove every at in 0..entries.size {
    entries[..at].sum(it => business_on(@own.distances, policy, it))
      == @logged_before(policy, entries[at].date)
  } by {
    earlier_days_come_first(@own.distances, policy, entries, at)
    order_is_ignored(self, policy, entries, entries[at].date)
  }

  // Sorting a year's days doesn't change what they add up to.
  proof filter_sum(
    @everything(),
    it => tax_year(it.date) == year,
    it => business_on(@own.distances, policy, it),
  )
  proof filter_sum(
    @everything(),
    it => tax_year(it.date) == year,
    it => driven_on(@own.distances, it),
  )
  prove entries.sum(it => business_on(@own.distances, policy, it)) == business
  prove entries.sum(it => driven_on(@own.distances, it)) == driven
  proof days_add_up(@own.distances, policy, @opening_miles(year), entries, priced)

  split = total_of(priced.map(it => it.statement.split))
  claimed = priced.sum(it => it.statement.claimed)
  owed = priced.sum(it => it.statement.owed)
  PricedYear {
    days: priced,
    split,
    closing_miles: @opening_miles(year) + split.business,
    claimed,
    owed,
  }
}

fn price_in_order(
  hers: Distances,
  policy: Policy,
  opening: YearMiles,
  entries: [Entry],
) -> List<PricedDay> {
  proved require every entry in entries { is_complete(hers, entry.day) }
  claim result.map(it => it.entry) == entries
  claim are_priced_in_order(hers, policy, opening, entries, result)

  var priced = List<PricedDay>(), so_far: Size = opening
  for done, entry in entries {
    invariant so_far == opening + entries[..done].sum(it => business_on(hers, policy, it))

    // The prover can find this for itself, but it's what the loop is for.
    invariant are_priced_in_order(hers, policy, opening, entries, priced)

    distances = distances_for(hers, entry.day)
    worked_out = statement(distances, policy, so_far, entry.day.stops, entry.day.extra_miles)
    so_far += worked_out.split.business
    priced.push(PricedDay { entry, statement: worked_out })
  }

  priced
}
