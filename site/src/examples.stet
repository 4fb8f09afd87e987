// Days to look at and play with. Each shows a different part of the policy.
import ./rules/day { Day }
import ./rules/policy { YearMiles }

pub table Example | title: Str       | miles_before: YearMiles {
  school_run      | "The school run" | 9985
}

pub table story(example: Example) -> Str {
  :school_run => "You're a sales engineer. You drove to a client, then to your child's school, the office and home again."
}

pub fn Example.day(self) -> Day {
  var day = Day()
  match self {
    :school_run => {
      day.insert(0, :pumps, :job)
      day.insert(1, :school, :family)
      day.insert(2, :office, :job)
    }
  }

  day
}
