import ../rules/helpers { SampleStop, work }
import ../rules/journeys { journeys, split_by_table }
import ../rules/policy { Deduction }

test "there and back are side by side" {
  [there, back] = lanes(journeys(sample, :nothing, [work(:office)])) else panic("two lanes")
  expect back.curve.at(0.5).y - there.curve.at(0.5).y == widest_lane
}

test "the lanes join up, and cover the miles driven" (
  deduction: Deduction,
  stops: List<SampleStop>,
) {
  found = lanes(journeys(sample, deduction, stops))
  for at in 1..found.size { expect found[at].road.from == found[at - 1].road.to }
  expect found.sum(lane => lane.runs.sum(run => run.miles))
    == split_by_table(sample, deduction, stops).total()
}
