// Days to look at and play with. Each shows a different part of the policy.
import ./rules/day { Day }
import ./rules/policy { YearMiles }

pub table Example | title: Str                     | miles_before: YearMiles {
  school_run      | "The school run"               | 9985
  long_posting    | "The site that became regular" | 4200
  lunch           | "Lunch on the way"             | 1250
  call_out        | "An evening call-out"          | 12_400
}

pub table story(example: Example) -> Str {
  :school_run   => "You're a sales engineer. You drove to a client, then to your child's school, the office and home again."
  :long_posting => "You've spent three days a week at Kestrel Foods for over two years. Today you also collected parts, and did the shopping."
  :lunch        => "After a job at the waterworks, you had lunch on the road to the office, and went home by way of the gym."
  :call_out     => "You were home from the office when a pump failed at the hospital. You looked in on Gran on the way back."
}

pub fn Example.day(self) -> Day {
  var day = Day()
  match self {
    :school_run => {
      day.insert(0, :pumps, :job)
      day.insert(1, :school, :family)
      day.insert(2, :office, :job)
    }
    :long_posting => {
      day.insert(0, :foods, :job, attendance: :long_posting)
      day.insert(1, :depot, :delivery)
      day.insert(2, :market, :errand)
    }
    :lunch => {
      day.insert(0, :waterworks, :job)
      day.insert(1, :cafe, :errand)
      day.insert(2, :office, :job)
      day.insert(3, :gym, :errand)
    }
    :call_out => {
      day.insert(0, :office, :job)
      day.insert(1, :home, :called_out)
      day.insert(2, :hospital, :job)
      day.insert(3, :gran, :family)
    }
  }

  day
}
