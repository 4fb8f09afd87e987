import test_tabs { BrowserTab, css, open_tab, wait }
import ../driver {
  click_each, log_day_at, open_day_in_sample, set_field, stop_names, tell_school_run, verdict,
}

with test_tabs

// The school run is logged last, but comes between the two visits in 2026/27.
fn open_logbook() -> BrowserTab {
  tab = open_day_in_sample()
  for date in ["2027-01-08", "2026-04-05", "2027-01-04"] { log_day_at(tab, "Kestrel Foods", date) }
  set_field(tab, "Date", "2027-01-06")
  tell_school_run(tab)
  click_each(tab, ["Log this day", "Logbook"])
  set_field(tab, "Earlier business miles, not in your logbook", "9950")
  wait(1m)
  tab
}

fn totals(tab: BrowserTab) -> List<Text> { tab.texts(css(".totals strong, .totals dd")) }

fn amounts(tab: BrowserTab) -> List<Text> { tab.texts(css("td strong")) }

test "an empty logbook says so, and leads to the questions" {
  tab = open_tab("/")
  tab.click("Logbook")
  expect totals(tab) == ["£0.00", "0", "0", "0", "0"] and tab.is_disabled("Download CSV")
  tab.click("Work out my own day")
  expect tab.is_visible("Where did you go first?")
}

test "a year's days are priced in the order of their dates, and added up" {
  tab = open_logbook()
  expect tab.texts(css("tbody td"))[9..17] == [
    "Wed 6 Jan 2027",
    "Harlow Pumps → School → Office",
    "23",
    "26",
    "5",
    "54",
    "10,015",
    "£3.24",
  ]
  expect amounts(tab) == ["£5.04", "£3.24", "£7.56"]
  expect totals(tab) == ["£15.84", "107", "78", "5", "190"]
  expect tab.name_of(css(".bar")) == "10,057 miles of business this year"

  tab.type("Tax year", "2025/26")
  expect totals(tab) == ["£7.56", "42", "26", "0", "68"]
  expect tab.value("Earlier business miles, not in your logbook") == "0"
  set_field(tab, "Earlier business miles, not in your logbook", "20,000")
  expect amounts(tab) == ["£5.04"]
  tab.type("Tax year", "2026/27")
  expect totals(tab)[0] == "£15.84"
}

test "with a fuel card, the logbook shows what's owed" {
  tab = open_logbook()
  click_each(tab, ["Policy", "Company fuel card", "Logbook"])
  expect amounts(tab) == ["£3.90", "£4.65", "£3.90"] and totals(tab)[0] == "£12.45"
  tab.click("Download CSV")
  lines = tab.downloads()[0].body.utf8_lossy().split_text("\r\n").list().map(it => "{it}")
  expect lines[0].ends_with(",Owed (£),Extra miles,Table")
    and lines[2].ends_with(",23,26,5,54,10015,4.65,0,Sample")
}

test "a new policy reprices the year, and the miles before a day, on both screens" {
  tab = open_logbook()
  click_each(tab, ["Policy", "Deduct nothing"])
  set_field(tab, "Yearly threshold", "10,030")
  tab.click("Logbook")

  // The days now have 68, 36 and 68 business miles, so the school run starts at 10,018.
  expect amounts(tab) == ["£8.16", "£5.04", "£12.24"]
  expect totals(tab) == ["£25.44", "172", "13", "5", "190"]
  tab.click("Open Wed 6 Jan 2027")
  expect verdict(tab) == "£5.04: 36 + 13 + 5 = 54"
  expect tab.texts(css(".sum dd")) == ["£2.16", "£2.88", "£5.04"]
}

test "two tabs that take turns to log days keep both, and price them as one year" {
  tab = open_day_in_sample()
  other = open_tab("/")
  log_day_at(tab, "Kestrel Foods", "2027-01-08")
  other.click("Logbook")
  set_field(other, "Earlier business miles, not in your logbook", "9950")
  other.click("The day")
  log_day_at(other, "Kestrel Foods", "2027-01-04")
  tab.click("Logbook")
  expect amounts(tab) == ["£5.52", "£7.56"] and totals(tab)[0] == "£13.08"
}

test "removing a day reprices the later ones, and can be undone" {
  tab = open_logbook()
  tab.click("Remove Mon 4 Jan 2027")
  expect amounts(tab) == ["£6.66", "£4.14"]
  tab.click("Undo that")
  expect amounts(tab) == ["£5.04", "£3.24", "£7.56"]
}

test "a logged day can be opened, changed and logged again" {
  tab = open_logbook()
  tab.click("Open Fri 8 Jan 2027")
  expect stop_names(tab) == ["Kestrel Foods"] and verdict(tab) == "£5.04: 42 + 26 + 0 = 68"
  click_each(tab, ["Add a stop on the way home", "Gran's", "School run or family"])
  click_each(tab, ["Home, and that was the day", "Replace it with this", "Logbook"])
  expect totals(tab) == ["£15.84", "107", "78", "17", "202"]
}

test "opening a logged day doesn't lose a day that isn't logged yet" {
  tab = open_day_in_sample()
  log_day_at(tab, "Kestrel Foods", "2027-01-04")
  set_field(tab, "Date", "2027-01-05")
  tell_school_run(tab)
  click_each(tab, ["Logbook", "Open Mon 4 Jan 2027"])
  tab.reload()
  expect stop_names(tab) == ["Kestrel Foods"]
  tab.click("Go back to Tue 5 Jan 2027")
  expect stop_names(tab) == ["Harlow Pumps", "School", "Office"]
  expect tab.value("Date") == "2027-01-05" and not tab.is_visible("Go back to Mon 4 Jan 2027")
}

test "an old Undo doesn't erase what another tab has logged since" {
  tab = open_logbook()
  tab.click("Remove Mon 4 Jan 2027")
  other = open_tab("/")
  set_field(other, "Date", "2027-01-04")
  other.click("Log it on both dates")
  tab.click("Undo that")
  expect totals(tab)[1] == "88"
}

test "the spreadsheet has the year's days, from the earliest" {
  tab = open_logbook()
  tab.click("Download CSV")
  [file] = tab.downloads() else panic("one download")
  expect file.name == "mileage-2026-27.csv"
  expect file.body.utf8_lossy().split_text("\r\n").list() == [
    "\u{feff}Date,Stops,Business miles,Commuting miles,Private miles,Miles driven,Business miles this year,Claim (£),Extra miles,Table",
    "2027-01-04,Kestrel Foods,42,26,0,68,9992,7.56,0,Sample",
    "2027-01-06,Harlow Pumps → School → Office,23,26,5,54,10015,3.24,0,Sample",
    "2027-01-08,Kestrel Foods,42,26,0,68,10057,5.04,0,Sample",
    "",
  ]
}
