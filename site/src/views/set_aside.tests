import test_tabs { BrowserTab, css }
import ../driver {
  card, click_each, log_day_at, logged_days, open_day_in_sample, set_field, stop_names, tell_day_at,
  tell_school_run, waiting_days,
}
import ../own_driver { open_day_in_her_table }

with test_tabs

const tuesday: Text = "Tue 5 Jan 2027: Harlow Pumps → School → Office"

// Monday is logged and open, and Tuesday's school run has been set aside.
fn open_monday() -> BrowserTab {
  tab = open_day_in_sample()
  log_day_at(tab, "Kestrel Foods", "2027-01-04")
  set_field(tab, "Date", "2027-01-05")
  tell_school_run(tab)
  click_each(tab, ["Logbook", "Open Mon 4 Jan 2027"])
  tab
}

test "an unlogged change to a logged day is set aside too, even for its own date" {
  tab = open_monday()
  click_each(tab, ["Gym on the map", "An errand or a break", "Logbook", "Open Mon 4 Jan 2027"])
  expect waiting_days(tab) == [tuesday, "Mon 4 Jan 2027: Kestrel Foods → Gym"]
  tab.click("Go back to Mon 4 Jan 2027")
  expect stop_names(tab) == ["Kestrel Foods", "Gym"]
  expect waiting_days(tab) == [tuesday]
}

test "a day that's set aside outlasts a new day, until it's discarded or logged" {
  tab = open_monday()
  tab.click("Start a new day")
  expect waiting_days(tab) == [tuesday]
  tab.click("Discard Tue 5 Jan 2027")
  expect waiting_days(tab).is_empty()
  tab.click("Undo")
  set_field(tab, "Date", "2027-01-05")
  tell_school_run(tab)
  expect waiting_days(tab) == [tuesday]
  tab.click("Log this day")
  expect waiting_days(tab).is_empty()
}

test "starting a new day keeps one that isn't logged, until it is" {
  tab = open_day_in_sample()
  tell_day_at(tab, "Kestrel Foods", date: "2027-02-22")
  tab.click("Start a new day")
  tab.reload()
  expect tab.is_visible("Not logged yet")
    and waiting_days(tab) == ["Mon 22 Feb 2027: Kestrel Foods"]
  expect stop_names(tab).is_empty() and tab.value("Date") == "2027-03-01"
  click_each(tab, ["Go back to Mon 22 Feb 2027", "Log this day", "Start a new day"])
  expect not tab.is_visible("Not logged yet") and logged_days(tab) == ["Mon 22 Feb 2027: £7.56"]
}

test "two days can wait under one date, and logging the first leaves the second waiting" {
  tab = open_day_in_her_table()
  for site in ["Acme", "Crane"] {
    tell_day_at(tab, site, date: "2027-02-22")
    tab.click("Start a new day")
  }

  tab.reload()
  expect waiting_days(tab) == ["Mon 22 Feb 2027: Acme", "Mon 22 Feb 2027: Crane"]
  click_each(tab, [css(".unlogged:first-of-type .link"), "Log this day"])
  expect logged_days(tab) == ["Mon 22 Feb 2027: £7.20"]
  expect waiting_days(tab) == ["Mon 22 Feb 2027: Crane"]
  tab.click("Go back to Mon 22 Feb 2027")
  expect card(tab) == [
    "Your logbook has a different day for Mon 22 Feb 2027.",
    "Replace it with this",
    "Start a new day",
  ]
}
