import test_tabs { BrowserTab, css }
import ./driver { logged_days, open_own_day, set_field, tell_visit }

with test_tabs

// The button that the card puts first, whatever it's called.
fn press_first_choice(tab: BrowserTab) {
  first = css(`[aria-label="Logging this day"] button.primary`)
  if tab.count(first) == 1 and tab.is_enabled(first) { tab.click(first) }
}

test "correcting a logged day's date doesn't claim the drive twice" {
  tab = open_own_day()
  tell_visit(tab, "2027-02-22")
  tab.click("Log this day")
  set_field(tab, "Date", "2027-02-23")
  press_first_choice(tab)
  expect logged_days(tab) == ["Tue 23 Feb 2027: £7.56"]
}
