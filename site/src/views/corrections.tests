import test_tabs { BrowserTab, css, open_tab, wait }
import ../driver { add_job, click_each, log_day_at, logged_days, set_field, stop_names, verdict }
import ../own_driver { add_place, asked_for, give, open_day_in_her_table, refusals }

with test_tabs

fn correct(tab: BrowserTab, leg: Str, miles: Str) {
  tab.type(leg, miles)
  tab.click("Save corrections")
}

// The year's total, and then each day's amount, from the latest.
fn year_amounts(tab: BrowserTab) -> List<Text> {
  tab.click("Logbook")
  tab.texts(css(".totals strong, td strong"))
}

test "corrections are taken together, reprice both kinds of day, and can be undone" {
  tab = open_day_in_her_table()
  log_day_at(tab, "Acme", "2027-02-22")
  tab.click("The sample county")
  log_day_at(tab, "Kestrel Foods", "2027-02-23")
  tab.click("Logbook")
  set_field(tab, "Earlier business miles, not in your logbook", "9,970")
  expect year_amounts(tab) == ["£11.64", "£5.04", "£6.60"]
  wait(1m)

  click_each(tab, ["Distances", "Open Acme"])
  expect tab.texts(css(".caption")) == ["To Home", "To Office"]
  correct(tab, "Acme to Home", "12")
  expect refusals(tab) == [
    "That would make a short cut. Office to Acme would be 22 miles by way of Home, but 24 miles direct.",
  ]
  tab.type("Acme to Home", "30")
  correct(tab, "Acme to Office", "5")
  expect refusals(tab) == [
    "That would make a short cut. Home to Acme would be 15 miles by way of Office, but 30 miles direct.",
  ]
  correct(tab, "Acme to Home", "")
  expect refusals(tab) == ["Give a whole number from 1 to 999."]
  correct(tab, "Acme to Home", "12")
  expect refusals(tab) == [] and year_amounts(tab) == ["£7.32", "£6.60", "£0.72"]
  tab.click("Undo that")
  expect year_amounts(tab) == ["£11.64", "£5.04", "£6.60"]
}

test "a short cut through several places is refused, and any of its legs can be corrected" {
  set_time_limit(2m)
  tab = open_day_in_her_table()
  tab.click("Distances")
  add_place(tab, "Dock", "28", "22")
  add_place(tab, "Elm", "27", "21")
  tab.click("The day")
  for site in ["Crane", "Dock", "Elm", "Acme", "Crane"] {
    click_each(tab, [site, "An errand or a break"])
  }

  give(tab, "Acme to Crane", "9")
  give(tab, "Crane to Dock", "5")
  give(tab, "Dock to Elm", "4")
  give(tab, "Elm to Acme", "19")
  expect refusals(tab) == [
    "That would make a short cut. Acme to Elm would be 18 miles by way of Crane and Dock, but 19 miles direct.",
  ]
  give(tab, "Elm to Acme", "18")
  expect verdict(tab) == "£0.00: 0 + 0 + 86 = 86"

  click_each(tab, ["Distances", "Open Crane"])
  correct(tab, "Crane to Dock", "4")
  expect refusals(tab) == [
    "That would make a short cut. Acme to Elm would be 17 miles by way of Crane and Dock, but 18 miles direct.",
  ]
  correct(tab, "Acme to Elm", "17")
  tab.click("The day")
  expect verdict(tab) == "£0.00: 0 + 0 + 84 = 84"
}

test "she can correct the other route without losing her day, and Undo never makes a short cut" {
  tab = open_day_in_her_table()
  log_day_at(tab, "Acme", "2027-02-22")
  wait(1m)
  add_job(tab, "Acme")
  click_each(tab, ["Nursery", "School run or family"])
  give(tab, "Acme to Nursery", "26")
  expect asked_for(tab) == ["Acme to Nursery", "Home to Acme", "Home to Nursery"]
  correct(tab, "Home to Acme", "29")
  expect refusals(tab) == [] and tab.value("Acme to Nursery") == "26"
  tab.click("Save Acme to Nursery")
  expect stop_names(tab) == ["Acme", "Nursery"] and verdict(tab) == "£6.84: 38 + 20 + 0 = 58"

  tab.click("Undo that")
  expect tab.has_text(
    css(".toast"),
    "That wasn't undone. That would make a short cut. Home to Acme would be 29 miles by way of Nursery, but 30 miles direct.",
  )
  expect logged_days(tab) == ["Mon 22 Feb 2027: £6.84"]
}

test "two tabs keep each other's corrections, and an old Undo doesn't erase a newer one" {
  tab = open_day_in_her_table()
  other = open_tab("/")
  for both in [tab, other] { click_each(both, ["Distances", "Open Acme"]) }
  other.type("Acme to Office", "23")
  correct(tab, "Acme to Home", "29")
  other.click("Save corrections")
  expect (tab.value("Acme to Home"), tab.value("Acme to Office")) == ("29", "23")
  correct(other, "Acme to Home", "28")
  tab.click("Undo that")
  expect tab.value("Acme to Home") == "28"
}
