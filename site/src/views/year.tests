import test_tabs { BrowserTab, css, open_tab }
import ../driver { log_day_at, open_day_in_sample, set_field, tell_school_run, verdict }

with test_tabs

fn said(tab: BrowserTab) -> Text { tab.texts(css(".year p")).join("") }

test "the example can be tried at any point in the year" {
  tab = open_tab("/")
  expect said(tab)
    .ends_with("from 9,985 to 10,008. The new rate is only for the 8 miles beyond the threshold.")
  set_field(tab, "Business miles before this day", "9977")
  expect said(tab).ends_with("to 10,000. The next mile will be the first at 12p.")
  expect verdict(tab) == "£4.14: 23 + 26 + 5 = 54"
  set_field(tab, "Business miles before this day", "10000")
  expect said(tab).ends_with("so they're all at 12p.") and verdict(tab) == "£2.76: 23 + 26 + 5 = 54"

  tab.click("Work out my own day")
  tell_school_run(tab)
  expect said(tab).ends_with("from 0 to 23. That leaves 9,977 at 18p.")
}

test "the gauge is drawn to scale" {
  tab = open_tab("/")
  set_field(tab, "Business miles before this day", "19977")
  expect tab.name_of(css(".bar")) == "20,000 miles of business this year"
  expect tab.texts(css(".gauge small")) == ["18p up to 10,000 miles", "then 12p"]
  bar = tab.bounding_box(css(".bar"))
  for part in [".within", ".beyond"] {
    expect (tab.bounding_box(css(part)).width - bar.width / 2.0).abs() < 1.0
  }

  expect (tab.bounding_box(css(".threshold")).x - bar.x - bar.width / 2.0).abs() < 2.0
}

test "her own day counts only the earlier days of its own tax year" {
  tab = open_day_in_sample()
  for date in ["2026-04-05", "2026-06-01", "2026-08-01"] { log_day_at(tab, "Kestrel Foods", date) }
  set_field(tab, "Date", "2026-07-01")
  tell_school_run(tab)
  set_field(tab, "Earlier business miles, not in your logbook", "9950")
  expect tab.is_visible("The tax year 2026/27") and said(tab).contains("from 9,992 to 10,015.")
  expect verdict(tab) == "£3.24: 23 + 26 + 5 = 54"

  // Once it's logged, it mustn't count against itself.
  tab.click("Log this day")
  tab.reload()
  expect verdict(tab) == "£3.24: 23 + 26 + 5 = 54"
}

test "earlier miles that are entered in January belong to the year that began last April" {
  tab = open_day_in_sample()
  set_field(tab, "Date", "2027-01-08")
  tell_school_run(tab)
  set_field(tab, "Earlier business miles, not in your logbook", "9990")
  expect tab.value("Earlier business miles, not in your logbook") == "9,990"
  expect tab.is_visible("The tax year 2026/27") and verdict(tab) == "£3.36: 23 + 26 + 5 = 54"
  set_field(tab, "Date", "2027-04-06")
  expect tab.value("Earlier business miles, not in your logbook") == "0"
  expect verdict(tab) == "£4.14: 23 + 26 + 5 = 54"
}
