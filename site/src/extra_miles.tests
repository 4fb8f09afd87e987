import test_tabs { BrowserTab, css, open_tab }
import ./driver {
  add_job, click_each, logged_days, open_day_in_sample, set_field, spreadsheet_rows, stop_names,
  tell_day_at, verdict,
}
import ./own_driver {
  asked_for, give, open_day_in_her_table, open_job_at_acme, refusals, tell_nursery_run,
}

with test_tabs

fn set_extra(tab: BrowserTab, miles: Str) { set_field(tab, "Extra miles", miles) }

fn open_acme_with_extra(extra: Str, date: Str = "2027-03-01") -> BrowserTab {
  tab = open_job_at_acme(date: date)
  set_extra(tab, extra)
  tab
}

fn give_nursery_run_distances(tab: BrowserTab) {
  give(tab, "Acme to Nursery", "28")
  give(tab, "Nursery to Crane", "23")
  give(tab, "Acme to Crane", "9")
}

test "extra miles are business up to a tenth of the day, and then private" {
  tab = open_day_in_her_table()
  expect tab.count("Extra miles") == 0
  add_job(tab, "Acme")
  expect tab.value("Extra miles") == "0" and verdict(tab) == "£7.20: 40 + 20 + 0 = 60"
  set_extra(tab, "4")
  expect verdict(tab) == "£7.92: 44 + 20 + 0 = 64"
    and tab.is_visible("Where did you go after Acme?")
  set_extra(tab, "6")
  expect verdict(tab) == "£8.28: 46 + 20 + 0 = 66"
  set_extra(tab, "10")
  expect verdict(tab) == "£8.28: 46 + 20 + 4 = 70"
  tab.click("Company fuel card")
  expect verdict(tab) == "£3.60: 46 + 20 + 4 = 70"
  expect tab.texts(css(".drive span")) == ["30 miles", "30 miles"]
}

test "a sample day has extra miles too" {
  tab = open_day_in_her_table()
  tab.click("The sample county")
  tell_day_at(tab, "Kestrel Foods", date: "2027-03-01")
  set_extra(tab, "7")
  expect verdict(tab) == "£8.64: 48 + 26 + 1 = 75"
}

test "on a day with no business miles, they're all private" {
  tab = open_day_in_her_table()
  click_each(tab, ["Office", "A meeting or a job", "Home, and that was the day"])
  set_extra(tab, "5")
  expect verdict(tab) == "£0.00: 0 + 20 + 5 = 25"
  tab.click("Company fuel card")
  expect verdict(tab) == "£3.75: 0 + 20 + 5 = 25"
  click_each(tab, ["I buy the fuel", "Start a new day", "Acme", "A meeting or a job"])
  click_each(tab, ["Two days a week or more", "More than 24 months"])
  set_extra(tab, "5")
  expect verdict(tab) == "£0.00: 0 + 60 + 5 = 65"
}

test "both trips of a day with a call-out count toward the tenth" {
  tab = open_day_in_her_table()
  click_each(tab, ["Office", "A meeting or a job", "Home", "Home, then called out"])
  tell_day_at(tab, "Acme")
  expect verdict(tab) == "£7.20: 40 + 40 + 0 = 80"
  set_extra(tab, "9")
  expect verdict(tab) == "£8.64: 48 + 40 + 1 = 89"
  tab.click("Company fuel card")
  expect verdict(tab) == "£6.15: 48 + 40 + 1 = 89"
}

test "they can be given before the day has its distances, and an errand doesn't raise the tenth" {
  tab = open_day_in_her_table()
  tell_nursery_run(tab)
  set_extra(tab, "3")
  expect asked_for(tab).size == 3
  give_nursery_run_distances(tab)
  expect verdict(tab) == "£8.46: 47 + 20 + 42 = 109"

  // A tenth of the 106 miles with the school run would allow all 10, and the errand would pay.
  set_extra(tab, "10")
  expect verdict(tab) == "£9.00: 50 + 20 + 46 = 116"
  tab.click("Remove stop 2, Nursery")
  expect verdict(tab) == "£9.00: 50 + 20 + 4 = 74"
}

test "a correction changes how many are allowed" {
  tab = open_acme_with_extra("10", date: "2027-02-22")
  tab.click("Log this day")
  expect logged_days(tab) == ["Mon 22 Feb 2027: £8.28"]
  click_each(tab, ["Distances", "Open Acme"])
  tab.type("Acme to Home", "25")
  tab.type("Acme to Office", "20")
  click_each(tab, ["Save corrections", "The day"])
  expect verdict(tab) == "£6.30: 35 + 20 + 5 = 60"
    and logged_days(tab) == ["Mon 22 Feb 2027: £6.30"]
}

test "anything but a whole number from 0 to 999 is refused, and the last good figure stays" {
  set_time_limit(2m)
  tab = open_acme_with_extra("999")
  for typed in ["-1", "1000", "2.5", "1,000", "ten", ""] {
    expect refusals(tab) == [] and verdict(tab) == "£8.28: 46 + 20 + 993 = 1,059"
    set_extra(tab, "4")
    set_extra(tab, typed)
    expect refusals(tab) == ["That wasn't used. Give a whole number from 0 to 999."]
    expect tab.value("Extra miles") == "4" and verdict(tab) == "£7.92: 44 + 20 + 0 = 64"
    set_extra(tab, "999")
  }
}

test "a refusal isn't carried over to another day" {
  tab = open_acme_with_extra("-1")
  click_each(tab, ["Examples", "The school run"])
  expect refusals(tab) == []
}

test "the figure is saved, set aside and undone with the day, and goes with its last stop" {
  tab = open_acme_with_extra("4")
  tab.reload()
  expect verdict(tab) == "£7.92: 44 + 20 + 0 = 64"
  click_each(tab, ["Start a new day", "Go back to Mon 1 Mar 2027"])
  expect verdict(tab) == "£7.92: 44 + 20 + 0 = 64"
  set_extra(tab, "6")
  tab.click("Undo")
  expect tab.value("Extra miles") == "4" and verdict(tab) == "£7.92: 44 + 20 + 0 = 64"
  click_each(tab, ["Remove stop 1, Acme", "Undo"])
  expect tab.value("Extra miles") == "4"
  tab.click("Remove stop 1, Acme")
  expect tab.count("Extra miles") == 0 and verdict(tab) == "£0.00: 0 + 0 + 0 = 0"
  add_job(tab, "Acme")
  expect tab.value("Extra miles") == "0" and verdict(tab) == "£7.20: 40 + 20 + 0 = 60"
}

test "it stays when the only stop is changed" {
  tab = open_acme_with_extra("4")
  click_each(tab, ["Change stop 1, Acme", "Back"])
  add_job(tab, "Crane")
  expect stop_names(tab) == ["Crane"] and verdict(tab) == "£6.12: 34 + 20 + 0 = 54"
}

test "it moves with a logged day, and a change to it alone waits to be logged" {
  tab = open_acme_with_extra("4", date: "2027-02-22")
  tab.click("Log this day")
  set_field(tab, "Date", "2027-02-23")
  tab.click("Move it")
  expect logged_days(tab) == ["Tue 23 Feb 2027: £7.92"]
  set_extra(tab, "6")
  click_each(tab, ["Start a new day", "Go back to Tue 23 Feb 2027"])
  expect tab.value("Extra miles") == "6" and logged_days(tab) == ["Tue 23 Feb 2027: £7.92"]
}

test "an example has its own figure, until it's chosen again" {
  tab = open_acme_with_extra("6")
  click_each(tab, ["Examples", "The school run"])
  set_extra(tab, "3")
  expect verdict(tab) == "£4.02: 26 + 26 + 5 = 57" and tab.count("Put them back") == 0
  click_each(tab, ["Remove stop 2, School", "Put them back"])
  expect verdict(tab) == "£4.02: 26 + 26 + 5 = 57"
  click_each(tab, ["Examples", "The school run"])
  expect tab.value("Extra miles") == "0"
  tab.click("Work out my own day")
  expect tab.value("Extra miles") == "6"
}

test "a figure that's half typed doesn't land on a day that another tab has changed to" {
  tab = open_acme_with_extra("0")
  tab.type("Extra miles", "6")
  other = open_tab("/")
  other.click(each("Remove stop 1, Acme", "Start a new day"))
  add_job(other, "Crane")
  tab.press("tab")
  expect verdict(tab) == "£5.40: 30 + 20 + 0 = 50" and refusals(tab) == []
}

test "the reasons and the copied text say how many were allowed, and why" {
  tab = open_acme_with_extra("10")
  reason = "6 of the 10 extra miles were allowed as business, and the other 4 are private. The fleet allows up to 6, which is a tenth of the day's 60 miles by the table, rounded down."
  expect tab.texts(css(".journeys h3")) == ["Home → Acme", "Acme → Home", "Extra miles"]
  expect tab.texts(css(".journeys li:last-child .miles-badge")) == ["6 business", "4 private"]
  expect tab.is_visible(reason)
  tab.click("Copy with the reasons")
  deducted = "Acme is a temporary workplace. Taking your usual 10-mile commute off the 30 miles leaves 20 for business."
  expect tab.copied() == """
    Mileage for Mon 1 Mar 2027
    46 business + 20 commuting + 4 private = 70 miles

    Home → Acme: {deducted}
    Acme → Home: {deducted}
    Extra miles: {reason}

    46 miles of business at 18p: £8.28
    Total to claim: £8.28
    """
}

test "they're explained even if the day has no miles by the table" {
  tab = open_acme_with_extra("5")
  click_each(tab, ["Add a stop on the way home", "Home", "An errand or a break"])
  click_each(tab, ["Remove stop 1, Acme", "Company fuel card"])
  expect verdict(tab) == "£0.75: 0 + 0 + 5 = 5"
  expect tab.texts(css(".journeys h3")) == ["Extra miles"]
  expect tab.texts(css(".sum dt")) == ["5 miles of private driving at 15p", "Total owed"]
}

fn strip_totals(tab: BrowserTab) -> List<Text> { tab.texts(css(".strip strong")) }

test "the comparison has them both with and without the errands" {
  tab = open_tab("/")
  set_extra(tab, "10")
  expect strip_totals(tab) == ["64 miles", "59 miles"]
  expect tab.texts(css(".strip .use-business")) == ["18", "5", "4", "23", "4"]
  expect tab.texts(css(".strip .use-private")) == ["5", "6", "6"]
  expect tab.is_visible(
    "Your personal stops added 5 miles. Without them the claim would be the same, £4.14."
  )
  tab.click("Company fuel card")
  expect tab.is_visible("Your personal stops added 5 miles. Without them you would owe £4.80.")
}

test "a new deduction changes the figures and the strip together" {
  tab = open_acme_with_extra("10")
  click_each(tab, ["Policy", "Pay the shorter distance", "The day"])
  expect verdict(tab) == "£9.72: 54 + 12 + 4 = 70" and strip_totals(tab) == ["70 miles"]
  expect List.filled_by(tab.count(css(".run")), at => tab.name_of(css(".run:nth-child({at + 1})")))
    == ["6 commuting", "48 business", "6 commuting", "6 business", "4 private"]
}

test "a day of nothing but errands is compared with not driving at all" {
  tab = open_day_in_sample()
  click_each(tab, ["Gym", "An errand or a break", "Company fuel card"])
  set_extra(tab, "5")
  expect verdict(tab) == "£2.85: 0 + 0 + 19 = 19" and strip_totals(tab) == ["19 miles", "0 miles"]
  expect tab.is_visible("Your personal stops added 19 miles. Without them you would owe £0.00.")
}

test "they count toward the year once they're logged, and the CSV has them and the table" {
  tab = open_acme_with_extra("5", date: "2027-02-22")
  set_field(tab, "Earlier business miles, not in your logbook", "9,957")
  click_each(tab, ["Log this day", "Start a new day", "The sample county"])
  tell_day_at(tab, "Kestrel Foods", date: "2027-02-23")
  expect tab.value("Extra miles") == "0" and verdict(tab) == "£5.04: 42 + 26 + 0 = 68"
  click_each(tab, ["Log this day", "Logbook"])
  expect tab.texts(css(".totals strong, .totals dd")) == ["£13.02", "87", "46", "0", "133"]
  expect spreadsheet_rows(tab) == [
    "2027-02-22,Acme,45,20,0,65,10002,7.98,5,Own",
    "2027-02-23,Kestrel Foods,42,26,0,68,10044,5.04,0,Sample",
  ]

  tab.click("Open Mon 22 Feb 2027")
  set_extra(tab, "0")
  expect logged_days(tab) == ["Tue 23 Feb 2027: £5.04", "Mon 22 Feb 2027: £7.98"]
  tab.click("Replace it with this")
  expect logged_days(tab) == ["Tue 23 Feb 2027: £5.22", "Mon 22 Feb 2027: £7.20"]
}

test "the CSV has the figure that she gave, and not just those that were allowed" {
  tab = open_acme_with_extra("10")
  click_each(tab, ["Log this day", "Logbook"])
  expect spreadsheet_rows(tab) == ["2027-03-01,Acme,46,20,4,70,46,8.28,10,Own"]
}
