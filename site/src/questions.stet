// The wording of each question, and of the answers that are offered.
import ./rules/day { Day }
import ./rules/interview { Answer, Interview }
import ./rules/names { Names }
import ./rules/places { Place }
import ./rules/stops { Reason }

pub data Choice { key label: Text, hint: Text, answer: Answer }

pub table reason_label(reason: Reason) -> Str {
  :job        => "A meeting or a job"
  :delivery   => "Collecting or delivering"
  :called_out => "Home, then called out"
  :family     => "School run or family"
  :errand     => "An errand or a break"
}

table reason_hint(reason: Reason) -> Str {
  :job        => "You had work to do there."
  :delivery   => "Parts, samples or papers, for work."
  :called_out => "Your work had ended, and then you were sent out again."
  :family     => "Dropping off, picking up or visiting."
  :errand     => "Lunch, shopping, exercise or an appointment."
}

pub fn heading(names: Names, interview: Interview, day: Day) -> Text {
  match interview.question {
    :which_place if interview.at == 0 => "Where did you go first?"
    :which_place => "Where did you go after {after(names, day.place_before(interview.at))}?"
    :why(:home) => "Why did you go home?"
    :why(place) => "Why did you stop at {names.phrase(place)}?"
    :how_often(place, _) => "Has {names.phrase(place)} become a regular workplace?"
    :how_long(place, _) => "For how long will you have worked at {names.phrase(place)}?"
  }
}

fn after(names: Names, place: Place) -> Text {
  if place == :home { "that stop at home" } else { names.phrase(place) }
}

pub fn guidance(interview: Interview) -> Str? {
  match interview.question {
    :which_place | :why(_) => none
    :how_often(_, _) =>
      "Driving from home to a regular workplace is commuting. How often do you work there?"
    :how_long(_, _) => "Count the time so far, and the time that you still expect."
  }
}

// The places are offered separately, as tiles.
pub fn choices(interview: Interview, day: Day) -> List<Choice> {
  match interview.question {
    :which_place => []
    :why(:home) if interview.is_at_end(day) => [
      choice("The day was over", "You didn't go out again.", :finished),
      reason_choice(:errand),
      reason_choice(:called_out),
    ]
    :why(:home) => [reason_choice(:errand), reason_choice(:called_out)]
    :why(_) => [Reason.job, :delivery, :family, :errand].map(reason_choice)
    :how_often(_, _) => [
      choice(
        "Now and then",
        "Less than two days a week. It's a temporary workplace.",
        :attendance(:occasional),
      ),
      choice("Two days a week or more", "Then it depends on how long that lasts.", :frequent),
    ]
    :how_long(_, _) => [
      choice("24 months or less", "It's still a temporary workplace.", :attendance(:short_posting)),
      choice(
        "More than 24 months",
        "It has become a regular workplace.",
        :attendance(:long_posting),
      ),
    ]
  }
}

fn choice(label: Str, hint: Str, answer: Answer) -> Choice { Choice { label, hint, answer } }

fn reason_choice(reason: Reason) -> Choice {
  choice(reason_label(reason), reason_hint(reason), :reason(reason))
}
