import ./helpers { school_run }
import ./sample { sample }

// The school run has 23 business miles, 26 of commuting and 5 private.
fn claimed_after(miles_before: Size) -> Int {
  statement(sample, Policy {}, miles_before, school_run(), 0).claimed
}

test "a day that ends on the threshold is all at the first rate" {
  expect claimed_after(0) == 23 * 18
  expect claimed_after(9977) == 23 * 18
}

test "only the miles beyond the threshold get the later rate" {
  expect claimed_after(9978) == 22 * 18 + 12
  expect claimed_after(9985) == 15 * 18 + 8 * 12
  expect claimed_after(9999) == 18 + 22 * 12
}

test "a day that starts on the threshold is all at the later rate" {
  expect claimed_after(10_000) == 23 * 12
  expect claimed_after(50_000) == 23 * 12
}

test "with a fuel card she claims nothing, and owes for commuting and private miles" {
  result = statement(sample, Policy { fuel: :card }, 9985, school_run(), 0)
  expect (result.claimed, result.owed) == (0, 31 * 15)
}

test "the extra miles that are allowed cross the threshold too, and the rest are owed for" {
  expect statement(sample, Policy {}, 9976, school_run(), 10).claimed == 24 * 18 + 3 * 12
  expect statement(sample, Policy { fuel: :card }, 0, school_run(), 10).owed == (31 + 6) * 15
}
