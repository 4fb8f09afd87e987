fn answer_all(take first: Interview, answers: [Answer], edit day: Day) -> Interview? {
  var interview = first
  for answer in answers { interview = try interview.hear(answer, edit day) }
  interview
}

fn tell(answers: [Answer], edit day: Day) -> Interview? {
  answer_all(about_next_stop(day), answers, edit day)
}

test "a site is asked about, but the office and an errand aren't" {
  var day = Day()
  expect tell([:place(:pumps), :reason(:job)], edit day)?.question == :how_often(:pumps, :job)
  expect day.stops.is_empty()

  next = tell([:place(:office), :reason(:job), :place(:pumps), :reason(:errand)], edit day)
  expect next == Interview { at: 2 }
  expect day.stops.map(stop => stop.role()) == [:regular, :personal]
}

test "a second visit to a site keeps the first one's answer" {
  var day = Day()
  _ = tell([:place(:pumps), :reason(:job), :frequent, :attendance(:long_posting)], edit day)
  _ = tell([:place(:pumps), :reason(:delivery)], edit day)
  expect day.stops.map(stop => stop.role()) == [:regular, :regular]
}

test "changing the last stop replaces it, and asks about the site again" {
  var day = Day()
  _ = tell([:place(:pumps), :reason(:job), :attendance(:occasional)], edit day)
  answers: List<Answer> = [:reason(:job), :frequent, :attendance(:long_posting)]
  expect answer_all(about_existing_stop(day, 0), answers, edit day) is none
  expect day.stops.map(stop => stop.role()) == [:regular]
}

test "changing the only stop keeps the day's extra miles" {
  var day = Day()
  _ = tell([:place(:office), :reason(:job)], edit day)
  day.set_extra_miles(4)
  _ = answer_all(about_existing_stop(day, 0), [:place(:gym), :reason(:errand)], edit day)
  expect day.stops.map(stop => stop.place) == [:gym] and day.extra_miles == 4
}

test "going back retraces the questions" {
  last = Interview { at: 0, question: :how_long(:pumps, :job) }
  expect last.back().question == :how_often(:pumps, :job)
  expect last.back().back().question == :why(:pumps)
  expect last.back().back().back().question == :which_place
}

test "whatever is answered, the next question is about the end of the day" (answers: List<Answer>) {
  var day = Day()
  if tell(answers, edit day) is some(next) { expect next.is_at_end(day) }
}
