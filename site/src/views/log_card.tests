import test_tabs { open_blank_tab, wait }
import ../driver {
  click_each, log_day_at, logged_days, open_day_in_sample, question, set_field, stop_names,
  tell_day_at, tell_school_run, verdict,
}
import ../old_saves { old_logbook }
import ../own_driver { open_day_in_her_table }

with test_tabs

test "a date that's already logged is only replaced knowingly, and that can be undone" {
  tab = open_day_in_sample()
  log_day_at(tab, "Kestrel Foods", "2027-01-08")
  wait(20s)
  set_field(tab, "Date", "2027-01-08")
  tell_school_run(tab)
  expect tab.is_visible("Your logbook has a different day for Fri 8 Jan 2027.")
  tab.click("Replace it with this")
  expect tab.is_visible("This day is in your logbook.")
  tab.click("Undo that")
  expect tab.is_visible("Your logbook has a different day for Fri 8 Jan 2027.")
}

test "a notice says what was replaced, corrected or removed, and a removed day can be logged again" {
  tab = open_day_in_her_table()
  log_day_at(tab, "Acme", "2027-02-22")
  click_each(tab, ["Logbook", "Open Mon 22 Feb 2027"])
  set_field(tab, "Extra miles", "4")
  tab.click("Replace it with this")
  expect tab.is_visible("Replaced Mon 22 Feb 2027.")

  click_each(tab, ["Distances", "Open Acme"])
  tab.type("Acme to Home", "25")
  tab.type("Acme to Office", "20")
  click_each(tab, ["Save corrections", "The day"])
  expect tab.is_visible("Corrected 2 distances.") and verdict(tab) == "£6.12: 34 + 20 + 0 = 54"

  click_each(tab, ["Logbook", "Remove Mon 22 Feb 2027", "The day"])
  expect tab.is_visible("Removed Mon 22 Feb 2027.")
  expect stop_names(tab) == ["Acme"] and tab.is_enabled("Log this day")
}

test "setting the date in the middle of a stop keeps the question" {
  tab = open_day_in_sample()
  tab.click("Gym")
  set_field(tab, "Date", "2027-01-07")
  expect question(tab) == "Why did you stop at the gym?"
}

test "a day keeps its date overnight, and a new day is today" {
  tab = open_day_in_sample()
  first_date = tab.value("Date")
  tell_school_run(tab)
  wait(48h)
  tab.reload()
  expect tab.value("Date") == first_date
  tab.click("Start a new day")
  expect tab.value("Date") > first_date
  tab.click("Undo")
  expect tab.value("Date") == first_date and tab.is_visible("Log this day")
}

test "a page that's left open overnight doesn't give the morning's day yesterday's date" {
  tab = open_day_in_sample()
  tell_school_run(tab)
  click_each(tab, ["Log this day", "Start a new day"])
  wait(24h)
  click_each(tab, ["Office", "A meeting or a job", "Home, and that was the day"])
  expect tab.value("Date") == "2027-03-02" and tab.is_visible("Log this day")
}

test "giving the same answers again leaves the day logged" {
  tab = open_day_in_sample()
  tell_school_run(tab)
  click_each(tab, ["Log this day", "Change stop 2, School", "School run or family"])
  expect tab.is_visible("This day is in your logbook.")
}

test "a date can be typed a digit at a time" {
  tab = open_day_in_sample()
  _ = tab.bounding_box("Date")  // This moves the test to Chromium, which has a real date field.
  tab.focus("Date")
  for digit in "11112026".chars { tab.press("{digit}") }
  tell_school_run(tab)
  tab.click("Log this day")
  expect tab.is_visible("Logged Wed 11 Nov 2026.")
}

test "a day whose year is mistyped as 2072 isn't logged" {
  tab = open_day_in_sample()
  tell_day_at(tab, "Kestrel Foods", date: "2072-02-22")
  if tab.is_enabled("Log this day") { tab.click("Log this day") }
  expect logged_days(tab) == []
}

test "tomorrow can be worked out, and is only logged once it has come" {
  tab = open_day_in_sample()
  tell_day_at(tab, "Kestrel Foods", date: "2027-03-02")
  expect verdict(tab) == "£7.56: 42 + 26 + 0 = 68" and tab.is_disabled("Log this day")
  expect tab.is_visible("Tue 2 Mar 2027 is after today, so this day can't be logged yet.")
  wait(22h)
  tab.click("Log this day")
  expect logged_days(tab) == ["Tue 2 Mar 2027: £7.56"]
}

test "today is the date where the device is, and not in UTC" {
  tab = open_blank_tab()
  tab.set_time_zone("Pacific/Honolulu")
  tab.visit("/")
  tab.click("Work out my own day")
  tell_day_at(tab, "Kestrel Foods", date: "2027-03-01")
  expect tab.is_disabled("Log this day")
  set_field(tab, "Date", "2027-02-28")
  tab.click("Log this day")
  expect logged_days(tab) == ["Sun 28 Feb 2027: £7.56"]
}

test "a future day that's already logged counts, and can be removed but not replaced" {
  tab = open_blank_tab()
  tab.store(:local, "logbook", old_logbook("2027-03-09"))
  tab.visit("/")
  click_each(tab, ["Logbook", "Open Tue 9 Mar 2027"])
  expect tab.is_visible("This day is in your logbook.")
  click_each(tab, ["Gym on the map", "An errand or a break", "Home, and that was the day"])
  expect tab.is_disabled("Replace it with this")
  click_each(tab, ["Logbook", "Remove Tue 9 Mar 2027"])
  expect logged_days(tab) == []
  tab.click("Undo that")
  expect logged_days(tab) == ["Tue 9 Mar 2027: £7.56"]
}
