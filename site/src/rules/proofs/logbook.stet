// The lemmas behind the logbook's claims.
part of logbook

spec fn business_before(hers: Distances, policy: Policy, entries: [Entry], date: Date) -> Int {
  entries.sum(it => if it.date < date { business_on(hers, policy, it) } else { 0 })
}

proof fn order_is_ignored(book: Logbook, policy: Policy, entries: [Entry], date: Date) {
  require is_permutation(
    entries,
    book.everything().filter(it => tax_year(it.date) == tax_year(date)),
  )
  claim business_before(book.own.distances, policy, entries, date)
    == book.logged_before(policy, date)
}

proof fn earlier_days_come_first(hers: Distances, policy: Policy, entries: [Entry], at: Int) {
  require 0 <= at < entries.size
  require every later in 0..entries.size {
    every earlier in 0..later { entries[earlier].date < entries[later].date }
  }

  claim entries[..at].sum(it => business_on(hers, policy, it))
    == business_before(hers, policy, entries, entries[at].date)
}

// These are the first of the entries, each priced from where the one before it left off.
spec fn are_priced_in_order(
  hers: Distances,
  policy: Policy,
  opening: Int,
  entries: [Entry],
  days: [PricedDay],
) -> Bool {
  days.size <= entries.size and every at, day in days {
    day.entry == entries[at]
      and day.is_priced_by(hers, policy)
      and day.statement.miles_before
        == opening + entries[..at].sum(it => business_on(hers, policy, it))
  }
}

proof fn days_add_up(
  hers: Distances,
  policy: Policy,
  opening: Int,
  entries: [Entry],
  days: [PricedDay],
) {
  require are_priced_in_order(hers, policy, opening, entries, days)

  spec business = entries[..days.size].sum(it => business_on(hers, policy, it))
  spec driven = entries[..days.size].sum(it => driven_on(hers, it))
  claim days.sum(it => it.statement.split.business) == business and business >= 0
  claim business
      + days.sum(it => it.statement.split.commuting)
      + days.sum(it => it.statement.split.private)
    == driven
  claim days.sum(it => it.statement.claimed)
    == if policy.fuel == :own { priced_by_the_mile(policy, opening, business) } else { 0 }
  claim days.sum(it => it.statement.owed)
    == if policy.fuel == :own { 0 } else { (driven - business) * policy.private_rate }

  if days.last() is some(last) {
    days_add_up(hers, policy, opening, entries, days[..days.size - 1])
    miles_are_priced_in_turn(
      policy,
      opening,
      last.statement.miles_before - opening,
      last.statement.split.business,
    )
  }
}

proof fn miles_are_priced_in_turn(policy: Policy, opening: Int, first: Int, more: Int) {
  require first >= 0 and more >= 0
  claim priced_by_the_mile(policy, opening, first + more)
    == priced_by_the_mile(policy, opening, first)
      + priced_by_the_mile(policy, opening + first, more)
}

// The rest of a day, which has come to `here` since its last work at `from`.
proof fn more_distances_change_nothing(
  now: Distances,
  then: Distances,
  from: End,
  here: Place,
  stops: [Stop],
) {
  require now.agrees_with(then) and then.knows(:office, from.place)
  require knows_drive(then, here, stops) and knows_work(then, from.place, stops)
  require knows_deductions(then, stops)
  claim miles_driven(now, here, stops) == miles_driven(then, here, stops)
  claim miles_without_errands(now, from.place, stops)
    == miles_without_errands(then, from.place, stops)
  claim every deduction: Deduction {
    miles_for_business(now, deduction, from, stops)
      == miles_for_business(then, deduction, from, stops)
  }

  if stops.first() is some(next) {
    more_distances_change_nothing(
      now,
      then,
      if next.reason.is_work { end_at(next) } else { from },
      next.place,
      stops[1..],
    )
  }
}
