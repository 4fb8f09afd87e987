// Splits a day's miles into business, commuting and private.
//
// A day starts and ends at home. Its work stops cut it into journeys, and each journey is judged as
// if she had driven it directly. Whatever her personal stops add to that is private.
// Her extra miles belong to no journey, and are split last.
import ./day { ExtraMiles }
import ./distances { Distances, no_short_cut }
import ./needs { can_price, knows_deductions, knows_drive, knows_work }
import ./places { Place }
import ./policy { Deduction }
import ./stops { Role, Stop }

// One end of a journey.
pub data End { place: Place, role: Role }

pub const home = End { place: :home, role: :home }

pub fn end_at(stop: Stop) -> End {
  claim result.place == stop.place and result.role == stop.role()

  End { place: stop.place, role: stop.role() }
}

// Which rule of the policy a journey comes under.
pub type Kind = no_work | commute | home_and_site | between_workplaces

pub table kind_of(from: Role, to: Role) -> Kind {
  :home    | :home    => :no_work
  :home    | :regular => :commute
  :regular | :home    => :commute
  :home    | _        => :home_and_site
  _        | :home    => :home_and_site
  _        | _        => :between_workplaces
}

// What each deduction takes off the drive between home and a temporary site.
pub spec fn miles_deducted(distances: Distances, deduction: Deduction, site: Place) -> Int {
  match deduction {
    :usual_commute => min(distances.length(:home, :office), distances.length(:home, site))
    :beyond_office => max(0, distances.length(:home, site) - distances.length(:office, site))
    :nothing => 0
  }
}

// Every distance that's used for a figure is looked up here, so none can be missing.
fn leg_miles(distances: Distances, from: Place, to: Place) -> Int {
  proved require distances.knows(from, to)

  distances.miles(from, to)
}

spec fn can_judge(distances: Distances, from: End, to: End) -> Bool {
  distances.knows(from.place, to.place)
    and distances.knows(:office, :home)
    and distances.knows(:office, from.place)
    and distances.knows(:office, to.place)
}

// What `business_miles` gives. Unlike that, a claim can use it of any two ends.
pub spec fn business_between(
  distances: Distances,
  deduction: Deduction,
  from: End,
  to: End,
) -> Int {
  whole = distances.length(from.place, to.place)
  site = if from.role == :home { to.place } else { from.place }
  match (kind_of(from.role, to.role), deduction) {
    (:no_work | :commute, _) => 0
    (:between_workplaces, _) | (_, :nothing) => whole
    (_, :usual_commute) => max(0, whole - distances.length(:home, :office))
    (_, :beyond_office) => min(whole, distances.length(:office, site))
  }
}

// How much of the direct drive between two ends is business. The rest of it is commuting.
fn business_miles(distances: Distances, deduction: Deduction, from: End, to: End) -> Int {
  proved require can_judge(distances, from, to)

  spec whole = distances.length(from.place, to.place)
  claim 0 <= result <= whole and result == business_between(distances, deduction, from, to)

  // Travel between workplaces is all business.
  claim if from.role != :home and to.role != :home { result == whole }

  // Between home and a regular workplace none is, nor on a trip that has no work in it.
  claim if from.role == :home and to.role is :regular | :home { result == 0 }
  claim if to.role == :home and from.role == :regular { result == 0 }

  // Between home and a temporary workplace, in either direction, the deduction comes off.
  claim if from == home and to.role == :temporary {
    result == whole - miles_deducted(distances, deduction, to.place)
  }

  claim if to == home and from.role == :temporary {
    result == whole - miles_deducted(distances, deduction, from.place)
  }

  direct = leg_miles(distances, from.place, to.place)
  site = if from.role == :home { to.place } else { from.place }
  match kind_of(from.role, to.role) {
    :no_work | :commute => 0
    :between_workplaces => direct
    :home_and_site => match deduction {
      :usual_commute => max(0, direct - leg_miles(distances, :home, :office))
      :beyond_office => min(direct, leg_miles(distances, :office, site))
      :nothing => direct
    }
  }
}

pub type Split {
  pub readonly business: Int,
  pub readonly commuting: Int,
  pub readonly private: Int,
}
  claim @business >= 0 and @commuting >= 0 and @private >= 0

pub fn Split.total(self) -> Int { @business + @commuting + @private }

// `errands` are the personal stops on the way, in order.
pub data Journey { from: End, to: End, errands: List<Place>, split: Split }

pub fn Journey.kind(self) -> Kind { kind_of(@from.role, @to.role) }

pub fn Journey.direct_miles(self) -> Int { @split.business + @split.commuting }

fn journey(
  distances: Distances,
  deduction: Deduction,
  from: End,
  to: End,
  take errands: List<Place>,
  driven: Int,
) -> Journey {
  proved require can_judge(distances, from, to)
  proved require driven >= distances.length(from.place, to.place)

  direct = leg_miles(distances, from.place, to.place)
  business = business_miles(distances, deduction, from, to)
  split = Split { business, commuting: direct - business, private: driven - direct }
  Journey { from, to, errands, split }
}

// The table's miles for a drive from `here` through all of `stops` and then home.
pub spec fn miles_driven(distances: Distances, here: Place, stops: [Stop]) -> Int {
  next = stops.first() else return distances.length(here, :home)
  distances.length(here, next.place) + miles_driven(distances, next.place, stops[1..])
}

// The same drive without its personal stops.
pub spec fn miles_without_errands(distances: Distances, here: Place, stops: [Stop]) -> Int {
  next = stops.first() else return distances.length(here, :home)
  if not next.reason.is_work { return miles_without_errands(distances, here, stops[1..]) }
  distances.length(here, next.place) + miles_without_errands(distances, next.place, stops[1..])
}

// The business miles in the drive without its personal stops.
pub spec fn miles_for_business(
  distances: Distances,
  deduction: Deduction,
  from: End,
  stops: [Stop],
) -> Int {
  claim result >= 0

  next = stops.first() else return business_between(distances, deduction, from, home)
  if not next.reason.is_work {
    return miles_for_business(distances, deduction, from, stops[1..])
  }

  business_between(distances, deduction, from, end_at(next))
    + miles_for_business(distances, deduction, end_at(next), stops[1..])
}

pub fn total_of(splits: [Split]) -> Split {
  Split {
    business: splits.sum(it => it.business),
    commuting: splits.sum(it => it.commuting),
    private: splits.sum(it => it.private),
  }
}

spec fn business_in(found: [Journey]) -> Int { found.sum(it => it.split.business) }
spec fn commuting_in(found: [Journey]) -> Int { found.sum(it => it.split.commuting) }
spec fn private_in(found: [Journey]) -> Int { found.sum(it => it.split.private) }

spec fn places_in(found: [Journey]) -> [Place] { found.flat_map(it => it.errands + [it.to.place]) }

spec fn is_split_rightly(distances: Distances, deduction: Deduction, one: Journey) -> Bool {
  split = one.split
  split.business == business_between(distances, deduction, one.from, one.to)
    and split.business + split.commuting == distances.length(one.from.place, one.to.place)
    and split.business + split.commuting + split.private
      == distances.length_of_way(one.from.place, one.errands, one.to.place)
}

pub fn journeys(distances: Distances, deduction: Deduction, stops: [Stop]) -> List<Journey> {
  require can_price(distances, stops)

  spec business = miles_for_business(distances, deduction, home, stops)
  spec without_errands = miles_without_errands(distances, :home, stops)
  spec whole_day = miles_driven(distances, :home, stops)
  claim business_in(result) == business
  claim business_in(result) + commuting_in(result) == without_errands
  claim business_in(result) + commuting_in(result) + private_in(result) == whole_day

  // They run from home, to each work stop in turn, and home again, and each has its own miles.
  spec work = stops.filter(stop => stop.reason.is_work).map(end_at)
  claim result.map(it => it.from) == [home] + work and result.map(it => it.to) == work + [home]
  claim places_in(result) == stops.map(it => it.place) + [Place.home]
  claim every one in result { is_split_rightly(distances, deduction, one) }

  // The journey that's under way began at `from`, and has come `driven` miles to `here`.
  var found = List<Journey>()
  var from = home, here = Place.home, errands = List<Place>(), driven = 0
  for at, stop in stops {
    invariant here == (errands.last() else from.place)
    invariant every next: Place {
      distances.knows_way(from.place, errands, next) == distances.knows(here, next)
        and distances.length_of_way(from.place, errands, next)
          == driven + distances.length(here, next)
    }

    invariant knows_drive(distances, here, stops[at..])
      and knows_work(distances, from.place, stops[at..])
    invariant distances.knows(:office, from.place)
    invariant found.map(it => it.to) == stops[..at].filter(it => it.reason.is_work).map(end_at)
    invariant found.map(it => it.from) + [from] == [home] + found.map(it => it.to)
    invariant places_in(found) + errands == stops[..at].map(it => it.place)
    invariant every one in found { is_split_rightly(distances, deduction, one) }
    invariant business
      == business_in(found) + miles_for_business(distances, deduction, from, stops[at..])
    invariant without_errands
      == business_in(found)
        + commuting_in(found)
        + miles_without_errands(distances, from.place, stops[at..])
    invariant whole_day
      == business_in(found)
        + commuting_in(found)
        + private_in(found)
        + driven
        + miles_driven(distances, here, stops[at..])

    driven += leg_miles(distances, here, stop.place)
    here = stop.place
    if stop.reason.is_work {
      // This is why no journey's private miles are negative.
      proof no_short_cut(distances, from.place, errands, stop.place)
      found.push(journey(distances, deduction, from, end_at(stop), errands, driven))
      (from, errands, driven) = (end_at(stop), [], 0)
    } else {
      errands.push(stop.place)
    }
  }

  proof no_short_cut(distances, from.place, errands, :home)
  found.push(
    journey(distances, deduction, from, home, errands, driven + leg_miles(distances, here, :home))
  )
  found
}

// The day without its extra miles.
pub fn split_by_table(distances: Distances, deduction: Deduction, stops: [Stop]) -> Split {
  require can_price(distances, stops)

  claim result.business + result.commuting + result.private == miles_driven(distances, :home, stops)
  claim result.total() == miles_driven(distances, :home, stops)

  // The private miles are just what the errands added.
  claim result.private
    == miles_driven(distances, :home, stops) - miles_without_errands(distances, :home, stops)
  claim result.business == miles_for_business(distances, deduction, home, stops)

  total_of(journeys(distances, deduction, stops).map(it => it.split))
}

// How many of her extra miles are business.
pub spec fn extra_allowed(
  distances: Distances,
  deduction: Deduction,
  stops: [Stop],
  extra_miles: Int,
) -> Int {
  if miles_for_business(distances, deduction, home, stops) == 0 { return 0 }
  min(extra_miles, miles_without_errands(distances, :home, stops) / 10)
}

pub fn Split.without_errands(self) -> Int { @business + @commuting }

// The most extra miles that can be business, for a day that has this split by the table. If its
// errands counted toward the tenth, adding one could raise the claim.
pub fn Split.allowance(self) -> Int {
  if @business > 0 { @without_errands() / 10 } else { 0 }
}

pub fn split_extra(by_table: Split, extra_miles: ExtraMiles) -> Split {
  business = min(extra_miles, by_table.allowance())
  Split { business, commuting: 0, private: extra_miles - business }
}

pub fn split_day(
  distances: Distances,
  deduction: Deduction,
  stops: [Stop],
  extra_miles: ExtraMiles,
) -> Split {
  require can_price(distances, stops)

  spec driven = miles_driven(distances, :home, stops) + extra_miles
  spec allowed = extra_allowed(distances, deduction, stops, extra_miles)

  // Business, commuting and private miles add up exactly to the miles driven.
  claim result.business + result.commuting + result.private == driven and result.total() == driven

  // The private miles are just what the errands added, and the extra miles that aren't allowed.
  claim result.private
    == miles_driven(distances, :home, stops)
      - miles_without_errands(distances, :home, stops)
      + (extra_miles - allowed)
  claim result.business == miles_for_business(distances, deduction, home, stops) + allowed

  // A day with no extra miles keeps the split of its journeys.
  claim if extra_miles == 0 { result == split_by_table(distances, deduction, stops) }

  by_table = split_by_table(distances, deduction, stops)
  total_of([by_table, split_extra(by_table, extra_miles)])
}
