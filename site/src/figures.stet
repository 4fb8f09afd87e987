// All that the screens show of what a day comes to, worked out once.
import ./rules/day { Day, ExtraMiles, extra_miles_with }
import ./rules/distances { Distances }
import ./rules/journeys { Journey, Split, journeys, split_extra, total_of }
import ./rules/money { Statement, statement }
import ./rules/needs { can_price }
import ./rules/policy { Policy }
import ./rules/stops { Stop, work_in }

// From home, through `stops` and back. `extra` is how her extra miles divide, which are in none of
// the trips.
pub data PricedDrive { stops: List<Stop>, trips: List<Journey>, extra: Split, statement: Statement }

pub data Figures { as_driven: PricedDrive, without_errands: PricedDrive }

pub fn Figures.has_errands(self) -> Bool { @without_errands.stops.size < @as_driven.stops.size }

// A day has none until it has all its distances.
pub fn figures_of(distances: Distances, policy: Policy, miles_before: Size, day: Day) -> Figures? {
  if not can_price(distances, day.stops) { return none }
  work = work_in(day.stops)
  Figures {
    as_driven: price_drive(distances, policy, miles_before, day.stops, day.extra_miles),
    without_errands: price_drive(
      distances,
      policy,
      miles_before,
      work,
      extra_miles_with(work, day.extra_miles),
    ),
  }
}

pub fn price_drive(
  distances: Distances,
  policy: Policy,
  miles_before: Size,
  stops: [Stop],
  extra_miles: ExtraMiles,
) -> PricedDrive {
  require can_price(distances, stops)

  all = journeys(distances, policy.deduction, stops)
  PricedDrive {
    stops,
    // Two stops in a row at one place make a journey of no miles, which needs no explaining.
    trips: all.filter(it => it.split.total() > 0),
    extra: split_extra(total_of(all.map(it => it.split)), extra_miles),
    statement: statement(distances, policy, miles_before, stops, extra_miles),
  }
}
