import test_tabs { BrowserTab, css }
import time { Date }
import ./driver {
  click_each, log_visit, logged_days, open_own_day, question, set_field, stop_names, tell_visit,
}
import ./words

with test_tabs

// The button that the card puts first, whatever it's called.
fn press_first_choice(tab: BrowserTab) {
  first = css(`[aria-label="Logging this day"] button.primary`)
  if tab.count(first) == 1 and tab.is_enabled(first) { tab.click(first) }
}

test "correcting a logged day's date doesn't claim the drive twice" {
  tab = open_own_day()
  tell_visit(tab, "2027-02-22")
  tab.click("Log this day")
  set_field(tab, "Date", "2027-02-23")
  press_first_choice(tab)
  expect logged_days(tab) == ["Tue 23 Feb 2027: £7.56"]
}

// What she might do between logging a drive and logging it again.
type Step = redate(u8) | add_errand | undo | redo | reload | see_example | leave_and_return | log
type Steps = List<Step> where it.size <= 8

// If the step shows another day, she takes it back.
fn step_within_the_drive(tab: BrowserTab, step: Str, way_back: Str) {
  if tab.is_disabled(step) { return }
  tab.click(step)
  if not stop_names(tab).has("Kestrel Foods") { tab.click(way_back) }
  if question(tab) != "" { tab.click("Home, and that was the day") }
}

fn take_step(tab: BrowserTab, step: Step) {
  match step {
    :redate(day) => set_field(tab, "Date", "2027-02-2{2 + day % 3}")
    :add_errand => if tab.count(css(".stops li")) == 1 {
      click_each(tab, ["Add a stop before stop 1, Kestrel Foods", "Gym", "An errand or a break"])
    }
    :undo => step_within_the_drive(tab, "Undo", "Redo")
    :redo => step_within_the_drive(tab, "Redo", "Undo")
    :reload => tab.reload()
    :see_example => click_each(tab, ["Examples", "The school run", "Work out my own day"])
    :leave_and_return => {
      click_each(tab, ["Logbook", "Open Mon 1 Feb 2027"])
      waiting = css(".unlogged .link")
      tab.click(if tab.count(waiting) == 1 { waiting } else { "Undo" })
    }
    :log => press_first_choice(tab)
  }
}

test "a drive is in the logbook once, however its date is corrected" (steps: Steps) {
  set_time_limit(4m)
  tab = open_own_day()
  log_visit(tab, "2027-02-01", site: "Harlow Pumps")
  tell_visit(tab, "2027-02-22")
  set_field(tab, "Date", "2027-02-23")
  tab.click("Log this day")
  for step in steps { take_step(tab, step) }
  press_first_choice(tab)

  date = Date.parse(tab.value("Date")) else panic("that's a date")
  expect logged_days(tab) == ["{words.date(date)}: £7.56", "Mon 1 Feb 2027: £2.88"]
}
