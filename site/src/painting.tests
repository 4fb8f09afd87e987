import ./figures { price_drive }
import ./rules/day { ExtraMiles }
import ./rules/helpers { SampleStop, school_run }
import ./rules/journeys { journeys, split_by_table, split_day }
import ./rules/policy { Deduction, Policy }
import ./rules/sample { sample }

test "the school run's private miles are painted around the school, which is at mile 33" {
  found = runs(paint_trips(sample, journeys(sample, :usual_commute, school_run())))
  expect found.map(run => (run.start, run.use))
    == [(0, :commuting), (13, :business), (31, :private), (36, :business), (41, :commuting)]
}

test "a picture has as many miles of each colour as the figures say" (
  deduction: Deduction,
  stops: List<SampleStop>,
) {
  found = runs(paint_trips(sample, journeys(sample, deduction, stops)))
  for use in Use.all {
    painted = found.filter(run => run.use == use).sum(run => run.miles)
    expect painted == miles_of(split_by_table(sample, deduction, stops), use)
  }
}

test "with extra miles too, a picture has as many of each colour as the figures say" (
  deduction: Deduction,
  stops: List<SampleStop>,
  extra_miles: ExtraMiles,
) {
  painted = paint_drive(sample, price_drive(sample, Policy { deduction }, 0, stops, extra_miles))
  split = split_day(sample, deduction, stops, extra_miles)
  for use in Use.all {
    expect painted.count(it => it == use) == miles_of(split, use)
  }
}
