// What becomes of a day's date, and of where it was logged, once it has no stops.
import test_tabs { BrowserTab, css, open_tab, wait }
import ./driver { card, click_each, logged_days, set_field, tell_visit, year_total }
import ./own_driver { start_her_day, tell_job }

with test_tabs

fn tell_day(tab: BrowserTab, site: Str) {
  tell_job(tab, site)
  tab.click("Home, and that was the day")
}

fn come_back_on_4_march(tab: BrowserTab) -> BrowserTab {
  tab.close()
  wait(72h)
  open_tab("/")
}

fn is_offered_as_new(tab: BrowserTab) -> Bool {
  card(tab)[1..] == ["Log this day", "Start a new day"]
}

test "a drive that's told after Undo has emptied a logged day is a new one" {
  first = start_her_day()
  tell_day(first, "Acme")
  click_each(first, ["Log this day", "Undo"])
  tab = come_back_on_4_march(first)
  tell_day(tab, "Crane")
  expect is_offered_as_new(tab)
  tab.click("Log this day")
  expect logged_days(tab) == ["Thu 4 Mar 2027: £5.40", "Mon 1 Mar 2027: £7.20"]
  expect year_total(tab) == "£12.60"
}

fn empty_22_february() -> BrowserTab {
  tab = start_her_day()
  tell_visit(tab, "2027-02-22", site: "Acme")
  click_each(tab, ["Log this day", "Remove stop 1, Acme"])
  tab
}

test "a drive that's told after a logged day's stops were removed is a new one" {
  tab = empty_22_february()
  tell_visit(tab, "2027-02-23", site: "Crane")
  expect is_offered_as_new(tab)
  tab.click("Log this day")
  expect year_total(tab) == "£12.60"
}

test "if Undo brings the stops back, it's the logged day again" {
  tab = empty_22_february()
  tab.click("Undo")
  set_field(tab, "Date", "2027-02-23")
  expect card(tab)[1..] == ["Move it", "Log it on both dates", "Start a new day"]
}
