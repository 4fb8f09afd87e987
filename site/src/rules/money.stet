// What a day's miles are worth. Miles and pence are both whole, so nothing is ever rounded.
import ./day { ExtraMiles }
import ./distances { Distances }
import ./journeys { Split, split_day }
import ./needs { can_price }
import ./policy { Fuel, Policy, Rate, YearMiles }
import ./stops { Stop }

// A day's business miles, on each side of the year's threshold.
pub data Bands { within: Int, beyond: Int }

fn bands(threshold: YearMiles, miles_before: Size, business: Int) -> Bands {
  within = if miles_before < threshold { min(threshold - miles_before, business) } else { 0 }
  Bands { within, beyond: business - within }
}

// The rate for the year's first business mile, its second, and so on. The threshold's own mile is
// the last one at the first rate.
pub spec fn rate_for_mile(policy: Policy, mile: Int) -> Int {
  if mile <= policy.threshold { policy.first_rate } else { policy.later_rate }
}

// The next `count` business miles of the year, priced one at a time.
pub spec fn priced_by_the_mile(policy: Policy, miles_before: Int, count: Int) -> Int {
  if count <= 0 { return 0 }
  priced_by_the_mile(policy, miles_before, count - 1) + rate_for_mile(policy, miles_before + count)
}

proof fn priced_in_two_bands(policy: Policy, miles_before: Int, count: Int) {
  require count >= 0

  spec within = min(max(0, policy.threshold - miles_before), count)
  claim priced_by_the_mile(policy, miles_before, count)
    == within * policy.first_rate + (count - within) * policy.later_rate
}

// Some of a day's miles, and the rate that they're paid or charged at.
pub type Part = within | beyond | commuting | private
pub data Charge { part: Part, miles: Int, rate: Rate }

pub fn Charge.pence(self) -> Int { @miles * @rate }

// `miles_before` is how many business miles the year already has. `claimed` and `owed` are in
// pence, and the policy's way of paying for fuel leaves one of them at 0.
pub type Statement {
  pub readonly policy: Policy,
  pub readonly miles_before: Size,
  pub readonly split: Split,
  pub readonly bands: Bands,
  pub readonly charges: List<Charge>,
  pub readonly claimed: Int,
  pub readonly owed: Int,
}
  // Only the miles beyond the threshold are in its band, and only they get the later rate.
  claim @bands.within >= 0 and @bands.within + @bands.beyond == @split.business
  claim @bands.beyond
    == max(0, @miles_before + @split.business - @policy.threshold)
      - max(0, @miles_before - @policy.threshold)
  claim @claimed == match @policy.fuel {
    :own => priced_by_the_mile(@policy, @miles_before, @split.business)
    :card => 0
  }
  claim @owed == match @policy.fuel {
    :own => 0
    :card => (@split.commuting + @split.private) * @policy.private_rate
  }
  claim @claimed >= 0 and @owed >= 0
  // The charges come to the amount, and each is for all the miles of its part, at that part's rate.
  claim @charges.sum(it => it.miles * it.rate) == @claimed + @owed
  claim every charge in @charges {
    charge.miles > 0
      and (@policy.fuel, charge.miles, charge.rate) == match charge.part {
        :within => (Fuel.own, @bands.within, @policy.first_rate)
        :beyond => (Fuel.own, @bands.beyond, @policy.later_rate)
        :commuting => (Fuel.card, @split.commuting, @policy.private_rate)
        :private => (Fuel.card, @split.private, @policy.private_rate)
      }
  }

pub fn statement(
  distances: Distances,
  policy: Policy,
  miles_before: Size,
  stops: [Stop],
  extra_miles: ExtraMiles,
) -> Statement {
  require can_price(distances, stops)
  claim result.policy == policy and result.miles_before == miles_before
  claim result.split == split_day(distances, policy.deduction, stops, extra_miles)

  split = split_day(distances, policy.deduction, stops, extra_miles)
  banded = bands(policy.threshold, miles_before, split.business)
  possible: List<Charge> = match policy.fuel {
    :own => [
      Charge { part: :within, miles: banded.within, rate: policy.first_rate },
      Charge { part: :beyond, miles: banded.beyond, rate: policy.later_rate },
    ]
    :card => [
      Charge { part: :commuting, miles: split.commuting, rate: policy.private_rate },
      Charge { part: :private, miles: split.private, rate: policy.private_rate },
    ]
  }

  charges = possible.filter(it => it.miles > 0)
  pence = charges.sum(it => it.pence())
  proof priced_in_two_bands(policy, miles_before, split.business)
  (claimed, owed) = if policy.fuel == :own { (pence, 0) } else { (0, pence) }
  Statement { policy, miles_before, split, bands: banded, charges, claimed, owed }
}
