import random
import test_tabs { BrowserTab, css, open_blank_tab, open_tab, wait }
import time { Date }
import ./driver {
  card, click_each, log_day_at, logged_days, logged_routes, open_day_in_sample, question, set_field,
  stop_names, tell_day_at, waiting_days, year_total,
}
import ./old_saves { old_day, old_logbook }
import ./own_driver { give, open_day_in_her_table }
import ./words

with test_tabs

// The button that the card puts first, whatever it's called.
fn press_first_choice(tab: BrowserTab) {
  first = css(`[aria-label="Logging this day"] button.primary`)
  if tab.count(first) == 1 and tab.is_enabled(first) { tab.click(first) }
}

test "correcting a logged day's date doesn't claim the drive twice" {
  tab = open_day_in_sample()
  tell_day_at(tab, "Kestrel Foods", date: "2027-02-22")
  tab.click("Log this day")
  set_field(tab, "Date", "2027-02-23")
  press_first_choice(tab)
  expect logged_days(tab) == ["Tue 23 Feb 2027: £7.56"]
}

// The visit to Kestrel Foods that's logged on 22 February, opened and given another date.
fn redate(tab: BrowserTab, date: Str) {
  wait(20s)  // The earlier offers of Undo have gone by then.
  click_each(tab, ["Logbook", "Open Mon 22 Feb 2027"])
  set_field(tab, "Date", date)
}

fn open_redated(date: Str) -> BrowserTab {
  tab = open_day_in_sample()
  log_day_at(tab, "Kestrel Foods", "2027-02-22")
  redate(tab, date)
  tab
}

const choices: List<Text> = ["Move it", "Log it on both dates", "Start a new day"]

const same_drive: Text = "Your logbook already has this same drive on Tue 23 Feb 2027. Moving it leaves one day where there were two."

fn is_choice_offered(tab: BrowserTab) -> Bool {
  card(tab) == ["This day is logged on Mon 22 Feb 2027."] + choices
}

fn add_errand(tab: BrowserTab) {
  click_each(tab, ["Add a stop before stop 1, Kestrel Foods", "Gym", "An errand or a break"])
}

test "a new date offers to move the day or to log it on both, and either can be undone" {
  tab = open_day_in_sample()
  tell_day_at(tab, "Kestrel Foods", date: "2027-02-22")
  tab.click("Log this day")
  set_field(tab, "Date", "2027-02-23")
  tab.reload()
  expect is_choice_offered(tab) and logged_days(tab) == ["Mon 22 Feb 2027: £7.56"]
  tab.click("Move it")
  expect tab.is_visible("Moved Mon 22 Feb 2027 to Tue 23 Feb 2027.")
  expect card(tab) == ["This day is in your logbook.", "Start a new day"]
  expect logged_days(tab) == ["Tue 23 Feb 2027: £7.56"]
  tab.click("Undo that")
  expect is_choice_offered(tab) and logged_days(tab) == ["Mon 22 Feb 2027: £7.56"]
  click_each(tab, ["Log it on both dates", "Logbook"])
  expect tab.texts(css(".totals strong")) == ["£15.12"]
  expect logged_days(tab) == ["Tue 23 Feb 2027: £7.56", "Mon 22 Feb 2027: £7.56"]
  tab.click("Undo that")
  expect is_choice_offered(tab) and logged_days(tab) == ["Mon 22 Feb 2027: £7.56"]
}

test "moving a day past another reprices both" {
  tab = open_day_in_sample()
  log_day_at(tab, "Kestrel Foods", "2027-02-22")
  log_day_at(tab, "Harlow Pumps", "2027-02-23")
  tab.click("Logbook")
  set_field(tab, "Earlier business miles, not in your logbook", "9,970")
  expect logged_days(tab) == ["Tue 23 Feb 2027: £1.92", "Mon 22 Feb 2027: £6.84"]
  redate(tab, "2027-02-24")
  click_each(tab, ["Move it", "Logbook"])
  expect tab.texts(css(".totals strong")) == ["£8.76"]
  expect logged_days(tab) == ["Wed 24 Feb 2027: £5.88", "Tue 23 Feb 2027: £2.88"]
}

test "she's told if the new date's day will be replaced, and one Undo brings back both" {
  tab = open_day_in_sample()
  log_day_at(tab, "Kestrel Foods", "2027-02-22")
  log_day_at(tab, "Harlow Pumps", "2027-02-23")
  redate(tab, "2027-02-23")
  expect tab.is_visible(
    "Your logbook has a different day for Tue 23 Feb 2027, which will be replaced."
  )
  tab.click("Move it")
  expect logged_days(tab) == ["Tue 23 Feb 2027: £7.56"]
  click_each(tab, ["Undo that", "Logbook"])
  expect tab.texts(css(".totals strong")) == ["£10.44"]
  expect logged_days(tab) == ["Tue 23 Feb 2027: £2.88", "Mon 22 Feb 2027: £7.56"]
}

test "a date that has the same drive can be moved onto, and isn't touched if she passes over it" {
  (date, left) = each(
    ("2027-02-23", ["Tue 23 Feb 2027: £7.56"][..]),
    ("2027-02-24", ["Wed 24 Feb 2027: £7.56", "Tue 23 Feb 2027: £7.56"][..]),
  )
  tab = open_day_in_sample()
  for logged in ["2027-02-22", "2027-02-23"] { log_day_at(tab, "Kestrel Foods", logged) }
  redate(tab, "2027-02-23")
  set_field(tab, "Date", date)
  warnings: List<Text> = if date == "2027-02-23" { [same_drive] } else { [] }
  expect card(tab) == ["This day is logged on Mon 22 Feb 2027."] + warnings + choices
  tab.click("Move it")
  expect logged_days(tab) == left.map(it => "{it}")
}

test "she's warned before a move onto the same drive takes a day off her claim" {
  tab = open_day_in_her_table()
  for date in ["2027-02-22", "2027-02-23"] { log_day_at(tab, "Acme", date) }
  redate(tab, "2027-02-24")
  expect is_choice_offered(tab)
  set_field(tab, "Date", "2027-02-23")
  expect card(tab)[1..] == [same_drive] + choices and year_total(tab) == "£14.40"
  tab.click("Move it")
  expect year_total(tab) == "£7.20"
  tab.click("Undo that")
  expect card(tab)[1..] == [same_drive] + choices and year_total(tab) == "£14.40"
}

test "she's warned just when a move would leave her with fewer days, whatever the two have" {
  set_time_limit(2m)
  (site_there, has_errand_there) =
    each(("", false), ("Kestrel Foods", false), ("Kestrel Foods", true), ("Harlow Pumps", false))
  tab = open_day_in_sample()
  log_day_at(tab, "Kestrel Foods", "2027-02-22")
  if site_there != "" {
    tell_day_at(tab, site_there, date: "2027-02-23")
    if has_errand_there { add_errand(tab) }
    tab.click("Log this day")
  }

  redate(tab, "2027-02-23")
  if each(false, true) { add_errand(tab) }
  warnings = tab.count(css(`[aria-label="Logging this day"] .warning`))
  days = logged_days(tab).size
  tab.click("Move it")
  expect warnings == days - logged_days(tab).size
}

test "a new day that's just like a logged one isn't taken for it" {
  tab = open_day_in_sample()
  log_day_at(tab, "Kestrel Foods", "2027-02-22")
  tell_day_at(tab, "Kestrel Foods", date: "2027-02-22")
  tab.reload()
  set_field(tab, "Date", "2027-02-23")
  expect card(tab)[1..] == ["Log this day", "Start a new day"]
}

test "either choice logs the answers on the screen, and a copy leaves the old date as it was" {
  tab = open_redated("2027-02-23")
  add_errand(tab)
  expect card(tab)[1]
    == "Your changes will be logged on Tue 23 Feb 2027. If you keep both dates, Mon 22 Feb 2027 stays as it was."
  tab.click("Move it")
  expect logged_routes(tab) == ["Gym → Kestrel Foods"]
  click_each(tab, ["Undo that", "Log it on both dates"])
  expect logged_routes(tab) == ["Gym → Kestrel Foods", "Kestrel Foods"]
}

test "the choice is still there after the day has waited" {
  tab = open_redated("2027-02-23")
  if each(true, false) {
    tab.click("Start a new day")
  } else {
    click_each(tab, ["Logbook", "Open Mon 22 Feb 2027"])
  }

  tab.reload()
  tab.click("Go back to Tue 23 Feb 2027")
  expect is_choice_offered(tab)
}

test "undoing a move offers the choice again, even after she has started a new day" {
  tab = open_redated("2027-02-23")
  click_each(tab, ["Move it", "Start a new day", "Gym", "An errand or a break", "Undo that"])
  expect is_choice_offered(tab) and waiting_days(tab) == ["Mon 1 Mar 2027: Gym"]
}

test "the stops' Undo doesn't forget where a day was moved to" {
  tab = open_redated("2027-02-23")
  click_each(tab, ["Move it", "Undo"])
  expect card(tab) == ["This day is logged on Tue 23 Feb 2027."] + choices
}

test "an old date that has been removed or changed is left alone" {
  is_removed = each(true, false)
  tab = open_redated("2027-02-23")
  if is_removed {
    click_each(tab, ["Logbook", "Remove Mon 22 Feb 2027", "The day"])
  } else {
    click_each(tab, ["Logbook", "Open Mon 22 Feb 2027"])
    add_errand(tab)
    click_each(tab, ["Replace it with this", "Go back to Tue 23 Feb 2027"])
  }

  tab.click("Log this day")
  expect logged_routes(tab).join(", ")
    == if is_removed { "Kestrel Foods" } else { "Kestrel Foods, Gym → Kestrel Foods" }
}

test "an old Undo doesn't bring back a day that another tab has moved on" {
  tab = open_redated("2027-02-23")
  tab.click("Move it")
  other = open_tab("/")
  set_field(other, "Date", "2027-02-24")
  other.click("Move it")
  tab.click("Undo that")
  expect logged_days(tab) == ["Wed 24 Feb 2027: £7.56"]
}

test "a day can't be moved or copied to tomorrow until that has come" {
  (choice, days) = each(("Move it", 1), ("Log it on both dates", 2))
  tab = open_day_in_sample()
  tell_day_at(tab, "Kestrel Foods", date: "2027-03-01")
  tab.click("Log this day")
  set_field(tab, "Date", "2027-03-02")
  expect card(tab)[1] == "Tue 2 Mar 2027 is after today, so it can't be moved or copied there yet."
  expect tab.is_disabled(choice)
  wait(22h)
  tab.click(choice)
  expect logged_days(tab)[0] == "Tue 2 Mar 2027: £7.56" and logged_days(tab).size == days
}

test "a day can't be moved or copied until it has all its distances" {
  tab = open_day_in_her_table()
  log_day_at(tab, "Acme", "2027-02-22")
  click_each(tab, ["Logbook", "Open Mon 22 Feb 2027", "Add a stop on the way home"])
  tell_day_at(tab, "Crane")
  set_field(tab, "Date", "2027-02-23")
  expect card(tab)[1] == "It can't be moved or copied until it has all its distances."
  expect tab.is_disabled("Move it") and tab.is_disabled("Log it on both dates")
  give(tab, "Acme to Crane", "9")
  tab.click("Move it")
  expect logged_days(tab) == ["Tue 23 Feb 2027: £7.92"]
}

test "a future day that an earlier release left on the screen can be moved, and the move undone" {
  waiting = `[{"date":"2027-02-01","day":{"stops":[{"id":1,"place":"gym","reason":"errand"}]}}]`
  tab = open_blank_tab()
  tab.visit("/")
  tab.store(:unsent, "logbook", old_logbook("2027-03-09"))
  tab.store(
    :unsent,
    "desk",
    "\{\"own_day\":{old_day},\"date\":\"2027-03-09\",\"set_aside\":{waiting}\}",
  )
  tab.reload()
  set_field(tab, "Date", "2027-02-09")
  tab.click("Move it")
  expect logged_days(tab) == ["Tue 9 Feb 2027: £7.56"]
  click_each(tab, ["Undo that", "Go back to Mon 1 Feb 2027"])
  expect logged_days(tab) == ["Tue 9 Mar 2027: £7.56"] and stop_names(tab) == ["Gym"]
}

// What she might do between logging a drive and logging it again.
type Step =
  | on_22nd
  | on_23rd
  | on_24th
  | add_errand
  | undo
  | redo
  | reload
  | see_example
  | leave_and_return
  | log

// If the step shows another day, she takes it back.
fn step_within_the_drive(tab: BrowserTab, step: Str, way_back: Str) {
  if tab.is_disabled(step) { return }
  tab.click(step)
  if not stop_names(tab).has("Kestrel Foods") { tab.click(way_back) }
  if question(tab) != "" { tab.click("Home, and that was the day") }
}

fn take_step(tab: BrowserTab, step: Step) {
  match step {
    :on_22nd => set_field(tab, "Date", "2027-02-22")
    :on_23rd => set_field(tab, "Date", "2027-02-23")
    :on_24th => set_field(tab, "Date", "2027-02-24")
    :add_errand => if tab.count(css(".stops li")) == 1 { add_errand(tab) }
    :undo => step_within_the_drive(tab, "Undo", "Redo")
    :redo => step_within_the_drive(tab, "Redo", "Undo")
    :reload => tab.reload()
    :see_example => click_each(tab, ["Examples", "The school run", "Work out my own day"])
    :leave_and_return => {
      click_each(tab, ["Logbook", "Open Mon 1 Feb 2027"])
      waiting = css(".unlogged .link")
      tab.click(if tab.count(waiting) == 1 { waiting } else { "Undo" })
    }
    :log => press_first_choice(tab)
  }
}

// Each run takes seconds, so there are a few long ones. In each, every step comes up three times.
test "a drive is in the logbook once, however its date is corrected" {
  set_time_limit(4m)
  var steps: List<Step> = Step.all.flat_map(it => [it, it, it]), order = random.new(each(0..8))
  order.shuffle(edit steps)
  tab = open_day_in_sample()
  log_day_at(tab, "Harlow Pumps", "2027-02-01")
  tell_day_at(tab, "Kestrel Foods", date: "2027-02-22")
  set_field(tab, "Date", "2027-02-23")
  tab.click("Log this day")
  for step in steps { take_step(tab, step) }
  press_first_choice(tab)

  date = Date.parse(tab.value("Date")) else panic("that's a date")
  expect logged_days(tab) == ["{words.date(date)}: £7.56", "Mon 1 Feb 2027: £2.88"]
}
