// The sentences that explain a day's claim.
import time { Date }
import zone
import ./figures { PricedDrive }
import ./rules/distances { Distances }
import ./rules/journeys { Journey, Split, total_of }
import ./rules/logbook { SiteAnswer }
import ./rules/money { Charge, Statement }
import ./rules/names { Names }
import ./rules/places { Place }
import ./rules/policy { Deduction, Fuel, Policy }
import ./rules/stops { Attendance, Stop }

pub fn pounds(pence: Int) -> Text { "£{(pence / 100).with_commas()}.{(pence % 100).zero_pad(2)}" }

pub fn miles(count: Int) -> Text {
  if count == 1 { "1 mile" } else { "{count.with_commas()} miles" }
}

fn are(count: Int) -> Str {
  if count == 1 { "is" } else { "are" }
}

fn were(count: Int) -> Str {
  if count == 1 { "was" } else { "were" }
}

pub fn date(day: Date) -> Text { zone.format("%a %-d %b %Y", day.start_of_day()) }

pub fn tax_year(year: Int) -> Text { "{year}/{(year + 1).floor_mod(100).zero_pad(2)}" }

// Each place once, as in "the gym, the school and Gran's".
pub fn places(names: Names, listed: [Place]) -> Text {
  in_a_list(Set.of(listed).keys().map(place => names.phrase(place)))
}

pub fn in_a_list(take phrases: List<Text>) -> Text {
  last = phrases.pop() else return ""
  if phrases.is_empty() { last } else { "{phrases.join(", ")} and {last}" }
}

pub fn route(names: Names, stops: [Stop]) -> Text {
  stops.map(stop => names.label(stop.place)).join(" → ")
}

pub table fuel_label(fuel: Fuel) -> Str {
  :own  => "I buy the fuel"
  :card => "Company fuel card"
}

table standing(attendance: Attendance) -> Str {
  :occasional    => "a temporary workplace, where you worked now and then"
  :short_posting => "a temporary workplace, where you worked two days a week or more, for 24 months or less"
  :long_posting  => "a regular workplace, where you worked two days a week or more, for more than 24 months"
}

pub fn reminder(names: Names, last: SiteAnswer) -> Text {
  "On {date(last.date)} you said that {names.phrase(last.site)} was {standing(last.attendance)}."
}

pub fn no_longer_regular(names: Names, last: SiteAnswer) -> Text {
  "On {date(last.date)} you said that {names.phrase(last.site)} was a regular workplace, and this day says that it's temporary. Your answer stands, but your fleet office may query it."
}

pub fn journey_title(names: Names, journey: Journey) -> Text {
  "{names.label(journey.from.place)} → {names.label(journey.to.place)}"
}

pub fn explain_journey(
  names: Names,
  distances: Distances,
  journey: Journey,
  deduction: Deduction,
) -> Text {
  rule = match journey.kind() {
    :no_work => return "This trip had no work in it, so all of it is private."
    :commute => explain_commute(names, journey)
    :home_and_site => explain_deduction(names, distances, journey, deduction)
    :between_workplaces if journey.direct_miles() == 0 => "Your work didn't take you anywhere new."
    :between_workplaces => "The {miles(journey.direct_miles())} between two workplaces {are(journey.direct_miles())} business."
  }

  if journey.errands.is_empty() { rule } else { "{rule} {explain_errands(names, journey)}" }
}

// The end of a journey that isn't home.
fn workplace(journey: Journey) -> Place {
  if journey.from.role == :home { journey.to.place } else { journey.from.place }
}

fn explain_commute(names: Names, journey: Journey) -> Text {
  place = workplace(journey)
  status = if place == :office { "The office is" } else { "{names.label(place)} has become" }
  "{status} a regular workplace, so the {miles(journey.direct_miles())} between there and home {are(journey.direct_miles())} commuting."
}

fn explain_deduction(
  names: Names,
  distances: Distances,
  journey: Journey,
  deduction: Deduction,
) -> Text {
  (business, commuting) = (journey.split.business, journey.split.commuting)
  direct = miles(journey.direct_miles())
  usual = "your usual {distances.miles(:home, :office)}-mile commute"
  all = if journey.direct_miles() == 1 { "the 1 mile is" } else { "all {direct} are" }
  effect = match deduction {
    :usual_commute if journey.direct_miles() == 1 =>
      "The 1 mile is within {usual}, so it's commuting."
    :usual_commute if business == 0 => "The {direct} are within {usual}, so they're all commuting."
    :usual_commute => "Taking {usual} off the {direct} leaves {business} for business."
    :beyond_office if commuting == 0 =>
      "It's no nearer to the office than to home, so {all} business."
    :beyond_office => "It's {miles(business)} from the office, so {business} of the {direct} {are(business)} business and the rest is commuting."
    :nothing => "The policy deducts nothing, so {all} business."
  }

  "{names.label(workplace(journey))} is a temporary workplace. {effect}"
}

fn explain_errands(names: Names, journey: Journey) -> Text {
  stopping = "Stopping at {places(names, journey.errands)}"
  if journey.split.private == 0 { return "{stopping} added nothing to the drive." }
  "{stopping} made the drive {miles(journey.split.total())}, and the extra {miles(journey.split.private)} {are(journey.split.private)} private."
}

// How many of her extra miles were allowed, and why.
pub fn explain_extra(trips: [Journey], extra: Split) -> Text {
  (allowed, given) = (extra.business, extra.total())
  how_many: Text = match (allowed, given) {
    (0, 1) => "The 1 extra mile wasn't allowed as business, so it's private."
    (1, 1) => "The 1 extra mile was allowed as business."
    (0, _) => "None of the {given} extra miles were allowed as business, so they're private."
    _ if allowed == given => "All {given} extra miles were allowed as business."
    _ => "{allowed} of the {given} extra miles {were(allowed)} allowed as business, and the other {extra.private} {are(extra.private)} private."
  }

  "{how_many} {explain_allowance(total_of(trips.map(it => it.split)))}"
}

fn explain_allowance(by_table: Split) -> Text {
  if by_table.business == 0 {
    return "The fleet allows none on a day that has no business miles."
  }

  counted = "the day's {miles(by_table.without_errands())} by the table"
  errands = if by_table.private > 0 { " without your personal stops" } else { "" }
  "The fleet allows up to {by_table.allowance()}, which is a tenth of {counted}{errands}, rounded down."
}

pub fn compare_days(driven: Statement, without_errands: Statement) -> Text {
  extra = driven.split.total() - without_errands.split.total()
  if extra == 0 {
    return "Your personal stops added no miles, so they make no difference."
  }

  added = "Your personal stops added {miles(extra)}."
  match driven.policy.fuel {
    :own => "{added} Without them the claim would be the same, {pounds(without_errands.claimed)}."
    :card => "{added} Without them you would owe {pounds(without_errands.owed)}."
  }
}

pub fn explain_year(statement: Statement) -> Text {
  (policy, before, business) = (statement.policy, statement.miles_before, statement.split.business)
  if business == 0 {
    return "This day adds nothing to the year's {miles(before)} of business."
  }

  after = before + business
  moved =
    "This day takes the year's business miles from {before.with_commas()} to {after.with_commas()}."
  if after < policy.threshold {
    "{moved} That leaves {(policy.threshold - after).with_commas()} at {policy.first_rate}p."
  } else if after == policy.threshold {
    "{moved} The next mile will be the first at {policy.later_rate}p."
  } else if before < policy.threshold {
    "{moved} The new rate is only for the {miles(statement.bands.beyond)} beyond the threshold."
  } else {
    "{moved} The threshold was already reached, so they're all at {policy.later_rate}p."
  }
}

// One line of the sum, such as "15 business miles at 18p".
pub data Line { key label: Text, pence: Int }

// A line for each charge, and then the total.
pub fn sum_lines(statement: Statement) -> List<Line> {
  spec last = result.size - 1
  claim result[..last].map(it => it.pence) == statement.charges.map(it => it.miles * it.rate)
  claim result[..last].sum(it => it.pence) == result[last].pence
  claim result[last].pence == statement.claimed + statement.owed

  total = match statement.policy.fuel {
    :own => Line { label: "Total to claim", pence: statement.claimed }
    :card => Line { label: "Total owed", pence: statement.owed }
  }

  statement.charges.map(charge => charge_line(charge, statement.policy)) + [total]
}

fn charge_line(charge: Charge, policy: Policy) -> Line {
  what: Text = match charge.part {
    :within => "of business"
    :beyond => "of business beyond the year's first {policy.threshold.with_commas()},"
    :commuting => "of commuting"
    :private => "of private driving"
  }

  Line { label: "{miles(charge.miles)} {what} at {charge.rate}p", pence: charge.pence() }
}

// The whole explanation as plain text, to paste into an expense form.
pub fn explain_day(names: Names, distances: Distances, title: Str, drive: PricedDrive) -> Text {
  (trips, extra, statement) = (drive.trips, drive.extra, drive.statement)
  (split, deduction) = (statement.split, statement.policy.deduction)
  summary = "{split.business} business + {split.commuting} commuting + {split.private} private"
  var reasons = trips.map(
    it => "{journey_title(names, it)}: {explain_journey(names, distances, it, deduction)}"
  )
  if extra.total() > 0 { reasons.push("Extra miles: {explain_extra(trips, extra)}") }
  sum = sum_lines(statement).map(line => "{line.label}: {pounds(line.pence)}")
  "{title}\n{summary} = {miles(split.total())}\n\n{reasons.join("\n")}\n\n{sum.join("\n")}"
}
