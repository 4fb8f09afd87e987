import ./rules/day { ExtraMiles }
import ./rules/helpers { SampleStop, distance, errand, regular, school_run, work }
import ./rules/journeys { journeys, split_by_table, split_extra }
import ./rules/money { statement }
import ./rules/sample { sample }
import ./rules/stops { Stop }

expect pounds(5) == "£0.05"
expect pounds(180_000) == "£1,800.00"
expect places(Names(), [:gym, :school, :gym, :gran]) == "the gym, the school and Gran's"

fn first_explanation(deduction: Deduction, stops: [Stop]) -> Text {
  explain_journey(Names(), sample, journeys(sample, deduction, stops)[0], deduction)
}

test "each deduction is explained, whether or not it takes anything off" {
  expect first_explanation(:usual_commute, [work(:gym)])
    == "Gym is a temporary workplace. The 7 miles are within your usual 13-mile commute, so they're all commuting."
  expect first_explanation(:beyond_office, [work(:pumps)])
    == "Harlow Pumps is a temporary workplace. It's 15 miles from the office, so 15 of the 21 miles are business and the rest is commuting."
  expect first_explanation(:beyond_office, [work(:gym)])
    == "Gym is a temporary workplace. It's no nearer to the office than to home, so all 7 miles are business."
  expect first_explanation(:nothing, [work(:pumps)])
    == "Harlow Pumps is a temporary workplace. The policy deducts nothing, so all 21 miles are business."
}

test "an errand is explained, even if it adds a single mile or none" {
  commute = "Harlow Pumps has become a regular workplace, so the 21 miles between there and home are commuting."
  expect first_explanation(:nothing, [errand(:market), regular(:pumps)])
    == "{commute} Stopping at the supermarket added nothing to the drive."
  expect first_explanation(:nothing, [errand(:school), regular(:pumps)])
    == "{commute} Stopping at the school made the drive 22 miles, and the extra 1 mile is private."
  expect first_explanation(:nothing, [errand(:gym)])
    == "This trip had no work in it, so all of it is private."
}

test "the lines of the sum add up to the amount" (
  policy: Policy,
  before: u16,
  stops: List<SampleStop>,
  extra_miles: ExtraMiles,
) {
  day = statement(sample, policy, before, stops, extra_miles)
  var lines = sum_lines(day)
  expect lines.pop()?.pence == day.claimed + day.owed
  expect lines.sum(line => line.pence) == day.claimed + day.owed
}

test "each line of the sum comes to the miles and the rate that it names" (
  policy: Policy,
  before: u16,
  stops: List<SampleStop>,
  extra_miles: ExtraMiles,
) {
  lines = sum_lines(statement(sample, policy, before, stops, extra_miles))
  for line in lines[..lines.size - 1] {
    said = line.label.replace(",", "").words().list()
    count = said[0].to_int() else panic("a line starts with its miles")
    rate = said[said.size - 1].replace("p", "").to_int() else panic("a line ends with its rate")
    expect count * rate == line.pence
  }
}

test "a rate that no mile gets has no line, but miles at 0p do" {
  labels = sum_lines(statement(sample, Policy { later_rate: 0 }, 10_000, school_run(), 0))
    .map(it => it.label)
  expect labels == ["23 miles of business beyond the year's first 10,000, at 0p", "Total to claim"]
  expect sum_lines(statement(sample, Policy { fuel: :card }, 0, [], 0))
    == [Line { label: "Total owed", pence: 0 }]
}

test "her own table can have a journey of a single mile" {
  near = Distances()
    .with_all([distance(:home, :office, 1), distance(:home, :gym, 1), distance(:office, :gym, 1)])
  reasons = journeys(near, :usual_commute, [work(:gym), work(:office)])
    .map(it => explain_journey(Names(), near, it, :usual_commute))
  expect reasons == [
    "Gym is a temporary workplace. The 1 mile is within your usual 1-mile commute, so it's commuting.",
    "The 1 mile between two workplaces is business.",
    "The office is a regular workplace, so the 1 mile between there and home is commuting.",
  ]
}

fn extra_explanation(stops: [Stop], extra_miles: ExtraMiles) -> Text {
  extra = split_extra(split_by_table(sample, :nothing, stops), extra_miles)
  explain_extra(journeys(sample, :nothing, stops), extra)
}

test "extra miles are explained, whether all, some or none are allowed" {
  why =
    "The fleet allows up to 1, which is a tenth of the day's 14 miles by the table, rounded down."
  expect extra_explanation([work(:gym)], 1) == "The 1 extra mile was allowed as business. {why}"
  expect extra_explanation([work(:gym)], 2)
    == "1 of the 2 extra miles was allowed as business, and the other 1 is private. {why}"
  expect extra_explanation(school_run(), 4)
    == "All 4 extra miles were allowed as business. The fleet allows up to 4, which is a tenth of the day's 49 miles by the table without your personal stops, rounded down."

  why_not = "The fleet allows none on a day that has no business miles."
  expect extra_explanation([work(:office)], 1)
    == "The 1 extra mile wasn't allowed as business, so it's private. {why_not}"
  expect extra_explanation([work(:office)], 5)
    == "None of the 5 extra miles were allowed as business, so they're private. {why_not}"
}
