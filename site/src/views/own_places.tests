import test_tabs { open_tab, wait }
import ../own_driver { add_place, open_her_table, place_rows, refusals }

with test_tabs

const first_rows: List<Text> = [
  "Home – 10", "Office 10 –", "Acme 30 24", "Crane 25 18", "Nursery 3 8",
]

test "her table is saved, and its places can be found by typing" {
  tab = open_her_table()
  tab.reload()
  tab.click("Distances")
  expect place_rows(tab) == first_rows
  tab.type("Find a place", "RAN")
  wait(1s)
  expect place_rows(tab) == ["Crane 25 18"]
}

test "a new place that would be a short cut is refused, and what she typed is kept" {
  tab = open_her_table()
  add_place(tab, "Dock", "2", "7")
  expect refusals(tab) == [
    "That would make a short cut. Home to Office would be 9 miles by way of Dock, but 10 miles direct.",
  ]
  expect place_rows(tab) == first_rows and tab.value("From Office") == "7"
  tab.type("From Office", "8")
  tab.click("Add this place")
  expect refusals(tab) == [] and place_rows(tab)[4] == "Dock 2 8"
}

test "a bad name or distance is refused, with a reason" {
  tab = open_her_table()
  names: List<(Text, Text)> = [
    (" acme ", "You already have a place called Acme."),
    ("HOME", "You already have a place called Home."),
    ("  ", "Give the place a name."),
    ("x".repeat(41), "A name can have 40 characters at most."),
  ]
  for (name, reason) in names {
    add_place(tab, name, "20", "20")
    expect refusals(tab) == [reason]
  }

  for miles in ["0", "1000", "12.5", "", "-3"] {
    add_place(tab, "Dock", miles, "20")
    expect refusals(tab) == ["Give a whole number from 1 to 999."]
  }

  expect place_rows(tab) == first_rows
  add_place(tab, "Kestrel Foods", " 999 ", "999")
  expect place_rows(tab)[4] == "Kestrel Foods 999 999"
}

test "two tabs that are both adding a place keep both, unless the names clash" {
  tab = open_her_table()
  other = open_tab("/")
  other.click("Distances")
  for both in [tab, other] { both.click("Add a place") }
  add_place(tab, "Dock", "28", "22")
  add_place(other, "DOCK", "27", "21")
  expect refusals(other) == ["You already have a place called Dock."]
  add_place(other, "Elm", "27", "21")
  expect place_rows(tab)[4..6] == ["Dock 28 22", "Elm 27 21"]
}
