// The promises that compare one day with another, and the harms that must never happen. Each is
// proved for every table of distances, every policy, every point in the year, every figure for
// extra miles and every list of stops that the table has the distances for. `returns _` leaves out
// a call that panics, as one would if a sum overflowed.
import time { Date }
import ./day { Day, ExtraMiles, Source, extra_miles_with }
import ./distances { Distances, no_short_cut }
import ./interview { Answer, Interview }
import ./journeys {
  End, business_between, home, end_at, extra_allowed, miles_driven, miles_for_business,
  miles_without_errands, split_day,
}
import ./logbook { Entry, Logbook, business_on, distances_for, driven_on, is_complete }
import ./money { priced_by_the_mile, statement }
import ./needs { can_price, gaps, knows_drive }
import ./own_table { OwnTable, TableChange }
import ./places { Place }
import ./policy { Deduction, Policy }
import ./stops { Stop, work_in }

// Adding a personal stop, anywhere in the day, never increases the claim or reduces what's owed.
// It leaves the business miles alone too, so it can't move a later day across the threshold.
pub proof fn an_errand_never_pays(
  distances: Distances,
  policy: Policy,
  miles_before: Size,
  stops: [Stop],
  extra_miles: ExtraMiles,
  longer: [Stop],
  at: Int,
) {
  require 0 <= at < longer.size and not longer[at].reason.is_work and longer.without(at) == stops
  require can_price(distances, stops) and can_price(distances, longer)
  require statement(distances, policy, miles_before, stops, extra_miles) returns _
  require statement(distances, policy, miles_before, longer, extra_miles) returns _

  spec plain = statement(distances, policy, miles_before, stops, extra_miles)
  spec with_errand = statement(distances, policy, miles_before, longer, extra_miles)
  claim with_errand.claimed == plain.claimed
  claim with_errand.split.business == plain.split.business
  claim with_errand.owed >= plain.owed

  errand_adds_no_business(distances, policy.deduction, home, longer, at)
  stop_saves_no_miles(distances, :home, longer, at)

  // The prover can do without this, but only after a long search.
  more_miles_cost_no_less(
    plain.split.commuting + plain.split.private,
    with_errand.split.commuting + with_errand.split.private,
    policy.private_rate,
  )
}

proof fn more_miles_cost_no_less(fewer: Int, more: Int, rate: Int) {
  require fewer <= more and rate >= 0
  claim fewer * rate <= more * rate
}

// The same, for a stop that's added as a driver adds one, by answering a question. Whatever the
// question and the answer, unless they add a work stop, the claim stays and what's owed doesn't
// fall. It's a plain function, which nothing calls, since a lemma can't edit a day.
pub fn an_answered_errand_never_pays(
  distances: Distances,
  policy: Policy,
  miles_before: Size,
  day: Day,
  asked: Interview,
  answer: Answer,
) -> Bool {
  require asked.at <= day.stops.size and not asked.is_change and can_price(distances, day.stops)
  claim result

  var changed = copy day
  _ = asked.hear(answer, edit changed)
  if changed != day and changed.stops[asked.at].reason.is_work { return true }
  if not can_price(distances, changed.stops) { return true }  // It has no figures yet.

  plain = statement(distances, policy, miles_before, day.stops, day.extra_miles)
  answered = statement(distances, policy, miles_before, changed.stops, changed.extra_miles)
  proof if changed != day {
    an_errand_never_pays(
      distances, policy, miles_before, day.stops, day.extra_miles, changed.stops, asked.at,
    )
  }

  answered.claimed == plain.claimed
    and answered.split.business == plain.split.business
    and answered.owed >= plain.owed
}

// Nor does it pay once it's logged, in its own tax year or any other. A date that has nothing
// logged counts as a day with no stops. The miles before every date stay too, so no other day is
// repriced.
pub fn a_logged_errand_never_pays(
  policy: Policy,
  book: Logbook,
  date: Date,
  at: Size,
  errand: Stop,
  source: Source,
  year: Int,
  other_date: Date,
) -> Bool {
  require at <= (book.day_on(date) else Day(source: source)).stops.size
    and not errand.reason.is_work
  claim result

  hers = book.own.distances
  var longer = book.day_on(date) else Day(source: source)
  longer.insert(at, errand.place, errand.reason, attendance: errand.attendance)
  if not is_complete(hers, longer) { return true }  // It can't be logged yet.
  proof errand_adds_no_business(
    distances_for(hers, longer),
    policy.deduction,
    home,
    longer.stops,
    at,
  )
  proof stop_saves_no_miles(distances_for(hers, longer), :home, longer.stops, at)

  prove business_on(hers, policy, Entry { date, day: longer })
    == if book.day_on(date) is some(day) {
      business_on(hers, policy, Entry { date, day })
    } else {
      0
    }

  var changed = copy book
  changed.set_day(date, longer)
  prove changed.logged_in(year, it => business_on(hers, policy, it))
    == book.logged_in(year, it => business_on(hers, policy, it))
  prove changed.logged_in(year, it => driven_on(hers, it))
    >= book.logged_in(year, it => driven_on(hers, it))
  prove changed.logged_before(policy, other_date) == book.logged_before(policy, other_date)

  plain = book.priced_year(policy, year)
  with_errand = changed.priced_year(policy, year)
  with_errand.claimed == plain.claimed
    and with_errand.owed >= plain.owed
    and changed.miles_before(policy, other_date) == book.miles_before(policy, other_date)
}

proof fn errand_adds_no_business(
  distances: Distances,
  deduction: Deduction,
  from: End,
  stops: [Stop],
  at: Int,
) {
  require 0 <= at < stops.size and not stops[at].reason.is_work
  claim miles_for_business(distances, deduction, from, stops)
    == miles_for_business(distances, deduction, from, stops.without(at))

  // Nor does it raise the tenth that's allowed for extra miles.
  claim miles_without_errands(distances, from.place, stops)
    == miles_without_errands(distances, from.place, stops.without(at))

  if at > 0 {
    errand_adds_no_business(distances, deduction, from, stops[1..], at - 1)
    errand_adds_no_business(distances, deduction, end_at(stops[0]), stops[1..], at - 1)
  }
}

proof fn stop_saves_no_miles(distances: Distances, here: Place, stops: [Stop], at: Int) {
  require 0 <= at < stops.size
  require knows_drive(distances, here, stops) and knows_drive(distances, here, stops.without(at))
  claim miles_driven(distances, here, stops) >= miles_driven(distances, here, stops.without(at))

  if at > 0 {
    stop_saves_no_miles(distances, stops[0].place, stops[1..], at - 1)
  } else {
    no_short_cut(
      distances,
      here,
      [stops[0].place],
      if stops.size > 1 { stops[1].place } else { :home },
    )
  }
}

// The day that hers is compared with has the same business miles, commuting and claim, and differs
// by just her private miles. So it doesn't matter how many errands there are, or where they go.
pub proof fn only_private_miles_go_with_the_errands(
  distances: Distances,
  policy: Policy,
  miles_before: Size,
  stops: [Stop],
  extra_miles: ExtraMiles,
) {
  require can_price(distances, stops)
  require statement(distances, policy, miles_before, stops, extra_miles) returns _

  spec extra_left = extra_miles_with(work_in(stops), extra_miles)

  require statement(distances, policy, miles_before, work_in(stops), extra_left) returns _

  spec driven = statement(distances, policy, miles_before, stops, extra_miles)
  spec plain = statement(distances, policy, miles_before, work_in(stops), extra_left)
  claim plain.split.business == driven.split.business
  claim plain.split.commuting == driven.split.commuting
  claim plain.split.private
    == extra_left - extra_allowed(distances, policy.deduction, stops, extra_miles)
  claim plain.claimed == driven.claimed and plain.owed <= driven.owed

  only_work_counts(distances, policy.deduction, home, stops)
}

// That day needs no distance that hers doesn't.
pub proof fn a_day_can_be_priced_without_its_errands(distances: Distances, stops: [Stop]) {
  require can_price(distances, stops)
  claim can_price(distances, work_in(stops))
}

proof fn only_work_counts(distances: Distances, deduction: Deduction, from: End, stops: [Stop]) {
  spec work = stops.filter(stop => stop.reason.is_work)
  claim miles_for_business(distances, deduction, from, work)
    == miles_for_business(distances, deduction, from, stops)
  claim miles_without_errands(distances, from.place, work)
    == miles_without_errands(distances, from.place, stops)
  claim miles_driven(distances, from.place, work)
    == miles_without_errands(distances, from.place, stops)

  if stops.size > 0 {
    only_work_counts(distances, deduction, from, stops[1..])
    only_work_counts(distances, deduction, end_at(stops[0]), stops[1..])
  }
}

// Nobody is paid for a mile that they didn't drive, or charged for one.
pub proof fn only_driven_miles_count(
  distances: Distances,
  policy: Policy,
  miles_before: Size,
  stops: [Stop],
  extra_miles: ExtraMiles,
) {
  require can_price(distances, stops)
  require statement(distances, policy, miles_before, stops, extra_miles) returns _

  spec day = statement(distances, policy, miles_before, stops, extra_miles)
  spec driven = miles_driven(distances, :home, stops) + extra_miles
  claim day.claimed <= driven * max(policy.first_rate, policy.later_rate)
  claim day.owed <= driven * policy.private_rate

  no_mile_earns_more(policy, miles_before, day.split.business, driven)
}

proof fn no_mile_earns_more(policy: Policy, miles_before: Int, count: Int, driven: Int) {
  require 0 <= count <= driven
  claim priced_by_the_mile(policy, miles_before, count)
    <= driven * max(policy.first_rate, policy.later_rate)

  if count > 0 {
    no_mile_earns_more(policy, miles_before, count - 1, driven - 1)
  }
}

// Owning up to extra miles never lowers her claim or adds to her commuting. Whatever figure she
// gives, it adds no business miles to a day that has none, and to any other a tenth at most.
pub proof fn extra_miles_are_fair_to_both_sides(
  distances: Distances,
  policy: Policy,
  miles_before: Size,
  stops: [Stop],
  extra_miles: ExtraMiles,
) {
  require can_price(distances, stops)
  require statement(distances, policy, miles_before, stops, 0) returns _
  require statement(distances, policy, miles_before, stops, extra_miles) returns _

  spec plain = statement(distances, policy, miles_before, stops, 0)
  spec with_extra = statement(distances, policy, miles_before, stops, extra_miles)
  spec gained = with_extra.split.business - plain.split.business
  claim with_extra.claimed >= plain.claimed
  claim with_extra.split.commuting == plain.split.commuting
  claim 0 <= gained <= extra_miles and gained * 10 <= plain.split.total()
  claim if plain.split.business == 0 { gained == 0 }

  // On a day with business miles, one is only turned down if it would take her past the tenth.
  claim if plain.split.business > 0 and gained < extra_miles {
    (gained + 1) * 10 > miles_without_errands(distances, :home, stops)
  }
}

// Going to one regular workplace and back earns nothing, whatever errands are run on the way, and
// however often she's called out to it again.
pub proof fn a_commute_never_pays(
  distances: Distances,
  policy: Policy,
  miles_before: Size,
  stops: [Stop],
  extra_miles: ExtraMiles,
  workplace: Place,
) {
  require every stop in stops { is_commuting_to(workplace, stop) }
  require can_price(distances, stops)
  require statement(distances, policy, miles_before, stops, extra_miles) returns _
  claim statement(distances, policy, miles_before, stops, extra_miles).claimed == 0

  commuting_is_never_business(distances, policy.deduction, home, stops, workplace)
}

spec fn is_commuting_to(workplace: Place, stop: Stop) -> Bool {
  is_regular = workplace == :office or stop.attendance == :long_posting
  not stop.reason.is_work or stop.place == :home or (stop.place == workplace and is_regular)
}

proof fn commuting_is_never_business(
  distances: Distances,
  deduction: Deduction,
  from: End,
  stops: [Stop],
  workplace: Place,
) {
  require from == home or from == End { place: workplace, role: :regular }
  require every stop in stops { is_commuting_to(workplace, stop) }
  claim miles_for_business(distances, deduction, from, stops) == 0

  if stops.size > 0 {
    commuting_is_never_business(
      distances,
      deduction,
      if stops[0].reason.is_work { end_at(stops[0]) } else { from },
      stops[1..],
      workplace,
    )
  }
}

// She isn't short-changed either. However her day begins and ends, a drive straight from one
// workplace to the next is counted as business.
pub proof fn a_drive_between_workplaces_always_counts(
  distances: Distances,
  deduction: Deduction,
  stops: [Stop],
  extra_miles: ExtraMiles,
  at: Int,
) {
  require 0 <= at < stops.size - 1 and can_price(distances, stops)
  require every stop in stops[at..at + 2] { stop.reason.is_work and stop.place != :home }
  require split_day(distances, deduction, stops, extra_miles) returns _
  claim split_day(distances, deduction, stops, extra_miles).business
    >= distances.length(stops[at].place, stops[at + 1].place)

  business_includes(distances, deduction, home, stops, at)
}

proof fn business_includes(
  distances: Distances,
  deduction: Deduction,
  from: End,
  stops: [Stop],
  at: Int,
) {
  require 0 <= at < stops.size - 1 and stops[at].reason.is_work and stops[at + 1].reason.is_work
  claim miles_for_business(distances, deduction, from, stops)
    >= business_between(distances, deduction, end_at(stops[at]), end_at(stops[at + 1]))

  if at > 0 {
    business_includes(distances, deduction, from, stops[1..], at - 1)
    business_includes(distances, deduction, end_at(stops[0]), stops[1..], at - 1)
  }
}

// Adding, renaming or putting away a place, or giving a missing distance, changes no year's miles
// or money, and nor does it move any day toward the threshold.
pub fn a_bigger_table_reprices_nothing(
  policy: Policy,
  book: Logbook,
  change: TableChange,
  year: Int,
  date: Date,
) -> Bool {
  claim result

  var changed = copy book
  changed.change_table(change) catch _ { return true }
  (hers, before) = (changed.own.distances, book.own.distances)
  prove changed.logged_in(year, it => business_on(hers, policy, it))
    == book.logged_in(year, it => business_on(before, policy, it))
  prove changed.logged_in(year, it => driven_on(hers, it))
    == book.logged_in(year, it => driven_on(before, it))
  prove changed.logged_before(policy, date) == book.logged_before(policy, date)

  (now, then) = (changed.priced_year(policy, year), book.priced_year(policy, year))
  (now.claimed, now.owed, now.closing_miles) == (then.claimed, then.owed, then.closing_miles)
    and changed.miles_before(policy, date) == book.miles_before(policy, date)
}

// She's never left with a day that has no figures and nothing to answer.
pub fn her_answers_are_enough(hers: OwnTable, stops: [Stop]) -> Bool {
  require hers.is_set_up() and stops.all(stop => hers.names.has(stop.place))
  claim result

  gaps(hers.distances, stops).is_empty() == can_price(hers.distances, stops)
}
