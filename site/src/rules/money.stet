// What a day's miles are worth. Miles and pence are both whole, so nothing is ever rounded.
import ./journeys { Split, split_day }
import ./policy { Policy, YearMiles }
import ./stops { Stop }

// A day's business miles, on each side of the year's threshold.
pub data Bands { within: Int, beyond: Int }

// `miles_before` is how many business miles the year already has.
pub fn bands(threshold: YearMiles, miles_before: Size, business: Int) -> Bands {
  proved require business >= 0
  claim result.within >= 0 and result.beyond >= 0 and result.within + result.beyond == business
  claim result.beyond
    == max(0, miles_before + business - threshold) - max(0, miles_before - threshold)

  within = if miles_before < threshold { min(threshold - miles_before, business) } else { 0 }
  Bands { within, beyond: business - within }
}

// The rate for the year's first business mile, its second, and so on. The threshold's own mile is
// the last one at the first rate.
pub spec fn rate_for_mile(policy: Policy, mile: Int) -> Int {
  if mile <= policy.threshold { policy.first_rate } else { policy.later_rate }
}

// The next `count` business miles of the year, priced one at a time.
pub spec fn priced_by_the_mile(policy: Policy, miles_before: Int, count: Int) -> Int {
  if count <= 0 { return 0 }
  priced_by_the_mile(policy, miles_before, count - 1) + rate_for_mile(policy, miles_before + count)
}

fn price(policy: Policy, miles_before: Size, business: Int) -> Int {
  proved require business >= 0
  claim result == priced_by_the_mile(policy, miles_before, business)

  Bands { within, beyond } = bands(policy.threshold, miles_before, business)
  within * policy.first_rate + beyond * policy.later_rate
}

// `claimed` and `owed` are in pence. The policy's way of paying for fuel leaves one of them at 0.
pub data Statement { split: Split, miles_before: Size, bands: Bands, claimed: Int, owed: Int }

pub fn statement(policy: Policy, miles_before: Size, stops: [Stop]) -> Statement {
  claim result.split == split_day(policy.deduction, stops)
  claim result.claimed == match policy.fuel {
    :own => priced_by_the_mile(policy, miles_before, result.split.business)
    :card => 0
  }

  claim result.owed == match policy.fuel {
    :own => 0
    :card => (result.split.commuting + result.split.private) * policy.private_rate
  }

  claim result.claimed >= 0 and result.owed >= 0

  split = split_day(policy.deduction, stops)
  (claimed, owed) = match policy.fuel {
    :own => (price(policy, miles_before, split.business), 0)
    :card => (0, (split.commuting + split.private) * policy.private_rate)
  }

  Statement {
    split,
    miles_before,
    bands: bands(policy.threshold, miles_before, split.business),
    claimed,
    owed,
  }
}
