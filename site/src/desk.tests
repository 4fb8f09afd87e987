import ./old_saves { old_day }
import ./rules/helpers { day_of, work }

fn february(day: Int) -> Date { Date.read("2027-02-{day}") else panic("that's a date") }

fn opened(saved: Str) -> Desk {
  Desk.from_saved(json.try_decode<SavedDesk>(saved) else panic("it can be read"))
}

test "a desk from before there were ids is given them, and its day is taken to be the logged one" {
  waiting = "\{\"date\":\"2027-02-23\",\"day\":{old_day}\}"
  desk =
    opened("\{\"own_day\":{old_day},\"date\":\"2027-02-22\",\"set_aside\":[{waiting},{waiting}]\}")
  day = day_of([work(:foods)])
  expect desk.drafts == [
    Draft { id: 1, day, dating: :chosen(february(22)), origin: Entry { date: february(22), day } },
    Draft { id: 2, day, dating: :chosen(february(23)) },
    Draft { id: 3, day, dating: :chosen(february(23)) },
  ]
}

test "a saved date counts as chosen, unless the save says that it came with a stop" {
  (fields, dating) = each(
    (`"date":null`, Dating.undated),
    (`"date":null,"is_dated_by_stop":true`, Dating.undated),
    (`"date":"2027-02-22"`, Dating.chosen(february(22))),
    (`"date":"2027-02-22","is_dated_by_stop":true`, Dating.by_stop(february(22))),
  )
  desk = opened("\{\"own_day\":{old_day},\"id\":4,{fields}\}")
  expect desk.drafts == [Draft { id: 4, day: day_of([work(:foods)]), dating }]
}

test "a desk is written in the form that earlier releases read" {
  day = json.encode(day_of([work(:foods)]))
  origin = "\{\"date\":\"2027-02-21\",\"day\":{day}\}"
  fields = [
    "\"own_day\":{day}",
    `"date":"2027-02-22","is_dated_by_stop":true,"source":"own","id":7`,
    "\"origin\":{origin}",
    "\"trial\":\{\"example\":\"lunch\",\"day\":{day},\"miles_before\":5,\"fuel\":\"card\"\}",
    "\"set_aside\":[\{\"date\":\"2027-02-23\",\"day\":{day},\"id\":3,\"origin\":{origin}\}]",
  ]
  saved = "\{{fields.join(",")}\}"
  expect json.encode(opened(saved).to_saved()) == saved
}

test "any desk reads back as it was saved" (desk: Desk) {
  if desk.shown().id != 0 { expect opened(json.encode(desk.to_saved())) == desk }
}
