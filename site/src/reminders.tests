import test_tabs { BrowserTab, css }
import ./driver {
  click_each, log_day_at, logged_days, open_day_in_sample, set_field, tell_day_at, verdict,
}

with test_tabs

fn log_posting(tab: BrowserTab, date: Str, length: Str, site: Str = "Kestrel Foods") {
  set_field(tab, "Date", date)
  click_each(tab, [site, "A meeting or a job", "Two days a week or more", length])
  click_each(tab, ["Home, and that was the day", "Log this day", "Start a new day"])
}

fn reminders(tab: BrowserTab) -> List<Text> { tab.texts(css(".reminder")) }

fn warnings(tab: BrowserTab) -> List<Text> { tab.texts(css(".verdict .warning")) }

// How many marks each row has, from the latest.
fn marks(tab: BrowserTab) -> List<Int> {
  tab.click("Logbook")
  rows = tab.texts(css("td.wrap"))
  tab.click("The day")
  rows.map(it => it.split_text("was regular on").list().size - 1)
}

test "a site that was regular and is now temporary gets a reminder, a warning and a mark" {
  tab = open_day_in_sample()
  log_posting(tab, "2027-02-22", "More than 24 months")
  set_field(tab, "Date", "2027-02-23")
  tab.click("Kestrel Foods")
  expect reminders(tab) == []
  tab.click("A meeting or a job")
  expect reminders(tab) == [
    "On Mon 22 Feb 2027 you said that Kestrel Foods was a regular workplace, where you worked two days a week or more, for more than 24 months.",
  ]
  click_each(tab, ["Now and then", "Home, and that was the day"])
  expect verdict(tab) == "£7.56: 42 + 26 + 0 = 68"
    and warnings(tab) == [
      "On Mon 22 Feb 2027 you said that Kestrel Foods was a regular workplace, and this day says that it's temporary. Your answer stands, but your fleet office may query it.",
    ]
  click_each(tab, ["Log this day", "Logbook"])
  expect tab.texts(css(".site-warning")) == ["Kestrel Foods was regular on Mon 22 Feb 2027"]
  expect logged_days(tab) == ["Tue 23 Feb 2027: £7.56", "Mon 22 Feb 2027: £0.00"]
  expect marks(tab) == [1, 0] and warnings(tab).size == 1

  for date in ["2027-02-19", "2027-02-24"] {
    set_field(tab, "Date", date)
    expect warnings(tab) == []
  }

  click_each(tab, ["Logbook", "Remove Mon 22 Feb 2027"])
  expect marks(tab) == [0]
}

test "the last answer is the latest earlier one with work at the site, in any tax year" {
  tab = open_day_in_sample()
  log_posting(tab, "2026-03-02", "24 months or less")
  log_posting(tab, "2026-03-01", "More than 24 months")
  log_day_at(tab, "Kestrel Foods", "2027-02-25")
  set_field(tab, "Date", "2027-02-01")
  click_each(tab, ["Kestrel Foods", "An errand or a break", "Home, and that was the day"])
  click_each(tab, ["Log this day", "Start a new day"])
  set_field(tab, "Date", "2027-02-25")
  click_each(tab, ["Kestrel Foods", "A meeting or a job", "Two days a week or more"])
  expect reminders(tab) == [
    "On Mon 2 Mar 2026 you said that Kestrel Foods was a temporary workplace, where you worked two days a week or more, for 24 months or less.",
  ]
  set_field(tab, "Date", "2027-02-26")
  expect reminders(tab) == [
    "On Thu 25 Feb 2027 you said that Kestrel Foods was a temporary workplace, where you worked now and then.",
  ]
  set_field(tab, "Date", "2026-03-01")
  expect reminders(tab) == []
}

test "each site is warned of once, and only while the day calls it temporary" {
  tab = open_day_in_sample()
  log_posting(tab, "2026-03-01", "More than 24 months")
  log_posting(tab, "2026-03-02", "More than 24 months", site: "Harlow Pumps")
  click_each(tab, ["Harlow Pumps", "An errand or a break", "Kestrel Foods", "A meeting or a job"])
  click_each(tab, ["Two days a week or more", "More than 24 months"])
  expect warnings(tab) == []
  click_each(tab, ["Harlow Pumps", "A meeting or a job", "Now and then"])
  click_each(tab, ["Kestrel Foods", "Collecting or delivering"])
  expect warnings(tab).size == 1
  click_each(tab, ["Change stop 2, Kestrel Foods", "A meeting or a job"])
  click_each(tab, ["Two days a week or more", "24 months or less", "Log this day"])
  expect warnings(tab).size == 2 and marks(tab) == [2]
}

test "an example gets no reminder or warning" {
  tab = open_day_in_sample()
  log_posting(tab, "2027-02-22", "More than 24 months", site: "Harlow Pumps")
  tell_day_at(tab, "Harlow Pumps", date: "2027-02-23")
  expect warnings(tab).size == 1
  click_each(tab, [
    "Examples",
    "The school run",
    "Change stop 1, Harlow Pumps",
    "A meeting or a job",
  ])
  expect tab.is_visible("Now and then") and reminders(tab) == [] and warnings(tab) == []
}
