import test_tabs { css, role }
import ../driver { add_job, click_each, log_day_at, question, stop_names }
import ../own_driver { add_place, asked_for, open_day_in_her_table }

with test_tabs

test "a place can be added at the second stop, and a sample day doesn't remind her of it" {
  tab = open_day_in_her_table()
  tab.click("The sample county")
  log_day_at(tab, "Kestrel Foods", "2027-02-22")
  add_job(tab, "Acme")
  tab.type("Find a place", "Kestrel Foods")
  tab.press("escape")
  click_each(tab, ["Add a place", "Distances", "The day"])
  expect tab.value("Name") == "Kestrel Foods"
  add_place(tab, "Kestrel Foods", "28", "22")
  expect question(tab) == "Why did you stop at Kestrel Foods?"
  tab.click("A meeting or a job")
  expect tab.count(css(".reminder")) == 0
  tab.click("Now and then")
  expect stop_names(tab) == ["Acme", "Kestrel Foods"]
    and asked_for(tab) == ["Acme to Kestrel Foods"]
  expect tab.count("Add this place") == 0
}

test "typing part of a name finds a place, but not the one that she's at" {
  tab = open_day_in_her_table()
  tab.type("Find a place", "R")
  expect tab.texts(role(:option)) == ["Crane", "Nursery"]
  tab.press("enter")
  click_each(tab, ["An errand or a break"])
  tab.type("Find a place", "R")
  expect stop_names(tab) == ["Crane"] and tab.texts(role(:option)) == ["Nursery"]
}
