// The questions that are asked about one stop. The day doesn't change until the last of them is
// answered, so it never holds a stop that's half explained.
import ./day { Day }
import ./places { Place }
import ./stops { Attendance, Reason, Stop, is_site }

pub type Question =
  | which_place
  | why(place: Place)
  | how_often(place: Place, reason: Reason)
  | how_long(place: Place, reason: Reason)

// `frequent` leads on to the question of how long, and `attendance` settles the matter.
pub type Answer = place(Place) | reason(Reason) | frequent | attendance(Attendance) | finished

// The stop goes at position `at`. If `is_change`, it replaces the one that's there.
pub data Interview { at: Size, is_change: Bool = false, question: Question = :which_place }

pub fn about_next_stop(day: Day) -> Interview {
  claim result.at == day.stops.size and not result.is_change

  Interview { at: day.stops.size }
}

pub fn about_existing_stop(day: Day, at: Size) -> Interview {
  Interview { at, is_change: true, question: :why(day.stops[at].place) }
}

pub fn Interview.is_at_end(self, day: Day) -> Bool { @at == day.stops.size }

// The place that's being asked about, once she has named it.
pub fn Interview.place(self) -> Place? {
  match @question {
    :which_place => none
    :why(place) | :how_often(place, _) | :how_long(place, _) => place
  }
}

pub fn Interview.back(self) -> Interview {
  claim result.at == @at and result.is_change == @is_change
  claim result.question == :which_place or result.place() == @place()
  claim if result.question is :how_often(place, reason) { @question == :how_long(place, reason) }

  @asking(match @question {
    :which_place | :why(_) => :which_place
    :how_often(place, _) => :why(place)
    :how_long(place, reason) => :how_often(place, reason)
  })
}

fn Interview.asking(self, question: Question) -> Interview { Interview { ..self, question } }

// Returns what to ask next, if anything. An answer that doesn't fit the question is ignored.
pub fn Interview.hear(self, answer: Answer, edit day: Day) -> Interview? {
  spec before = old day.stops
  spec others = if @is_change { before.without(@at) } else { before }

  // The place and the reason that she gave are carried from one question to the next.
  claim if answer is :place(place) { day.stops == before and result?.question == :why(place) }
  claim if @question is :how_often(place, reason) and answer == :frequent {
    day.stops == before and result?.question == :how_long(place, reason)
  }

  // A personal reason is taken at once, and leaves every other stop as it was.
  claim if @question is :why(place) and answer is :reason(reason) and not reason.is_work {
    day.stops.without(@at) == others
      and day.stops[@at].place == place
      and day.stops[@at].reason == reason
  }

  // Work at home or the office is taken at once too.
  claim if @question is :why(place) and answer is :reason(reason) and place is :home | :office {
    day.stops.size == others.size + 1
      and day.stops[@at].place == place
      and day.stops[@at].reason == reason
  }

  // Work at a site is never recorded on a guess. She's asked about it, unless she has said today.
  claim if @question is :why(place)
      and answer is :reason(reason)
      and reason.is_work
      and place is not (:home | :office) {
    if not @is_change and (old day).attendance_at(place) is some(said) {
      day.stops[@at] == Stop { id: day.stops[@at].id, place, reason, attendance: said }
    } else {
      day.stops == before and result?.question == :how_often(place, reason)
    }
  }

  // What she says about a site is what's recorded.
  claim if (@question, answer)
      is (:how_often(place, reason) | :how_long(place, reason), :attendance(said)) {
    day.stops[@at] == Stop { id: day.stops[@at].id, place, reason, attendance: said }
  }

  // Adding a stop never loses one. If the new stop is personal, the others are as they were.
  claim if not @is_change and day.stops != before {
    day.stops.size == before.size + 1
      and (day.stops[@at].reason.is_work or day.stops.without(@at) == before)
  }

  // Whatever she answers, the other stops stay, in order. Only a site's standing spreads to them.
  claim day.stops == before
    or (day.stops.size == others.size + 1 and every at, other in others {
      now = day.stops.without(@at)[at]
      now.place == other.place
        and now.reason == other.reason
        and (now.attendance == other.attendance or other.place == day.stops[@at].place)
    })

  // Her extra miles stay, even when the stop that's changed is the only one.
  claim day.extra_miles == old day.extra_miles

  // Cancelling changes nothing.
  claim if answer == :finished { day.stops == before and result is none }

  // The next question is about the same stop or, once that's recorded, about a new one at the end.
  // So adding a stop can't turn into replacing one.
  claim if result is some(next) {
    (day.stops == before and next.at == @at and next.is_change == @is_change)
      or (next.at == day.stops.size and not next.is_change)
  }

  match (@question, answer) {
    (_, :finished) => none
    (_, :place(place)) => @asking(:why(place))
    (:why(place), :reason(reason)) => @hear_reason(place, reason, edit day)
    (:how_often(place, reason), :frequent) => @asking(:how_long(place, reason))
    (:how_often(place, reason) | :how_long(place, reason), :attendance(attendance)) => {
      @record(place, reason, attendance, edit day)
    }
    else => self
  }
}

fn Interview.hear_reason(self, place: Place, reason: Reason, edit day: Day) -> Interview? {
  if not (reason.is_work and is_site(place)) {
    return @record(place, reason, :occasional, edit day)
  }

  // She isn't asked twice about one site, unless she has come back to change her answer.
  if not @is_change and day.attendance_at(place) is some(attendance) {
    return @record(place, reason, attendance, edit day)
  }

  @asking(:how_often(place, reason))
}

fn Interview.record(
  self,
  place: Place,
  reason: Reason,
  attendance: Attendance,
  edit day: Day,
) -> Interview? {
  (was_at_end, extra_miles) = (@is_at_end(day), day.extra_miles)
  if @is_change { day.remove(@at) }
  day.insert(@at, place, reason, attendance: attendance)
  day.set_extra_miles(extra_miles)  // Removing the only stop clears them.
  if was_at_end { about_next_stop(day) } else { none }
}
