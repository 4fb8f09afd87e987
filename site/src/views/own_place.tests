import test_tabs { css, role }
import ../driver { click_each, log_day_at, logged_days, set_field, verdict }
import ../own_driver { add_place, open_day_in_her_table, open_her_table, place_rows, refusals }

with test_tabs

const smith = `Smith, Jones & "Sons"`

test "a place that's renamed or put away keeps its days, its reminder and its name" {
  set_time_limit(2m)
  tab = open_day_in_her_table()
  set_field(tab, "Date", "2027-02-22")
  click_each(tab, ["Acme", "A meeting or a job", "Two days a week or more", "More than 24 months"])
  click_each(tab, ["Home, and that was the day", "Log this day", "Start a new day"])
  click_each(tab, ["Distances", "Open Acme"])
  tab.type("Name", "crane")
  tab.click("Rename")
  expect refusals(tab) == ["You already have a place called Crane."]
  tab.type("Name", smith)
  click_each(tab, ["Rename", "Logbook", "Download CSV"])
  expect tab.texts(css("td.wrap")) == [smith]
  expect tab.downloads()[0].body
    .utf8_lossy()
    .ends_with(`2027-02-22,"Smith, Jones & ""Sons""",0,60,0,60,0,0.00,0,Own` + "\r\n")

  tab.click("The day")
  set_field(tab, "Date", "2027-02-23")
  click_each(tab, [smith, "A meeting or a job"])
  expect tab.has_text(css(".reminder"), "you said that {smith} was a regular workplace")
  click_each(tab, ["Now and then", "Home, and that was the day"])
  expect verdict(tab) == "£7.20: 40 + 20 + 0 = 60" and tab.has_text(css(".verdict .warning"), smith)

  click_each(tab, [
    "Log this day", "Start a new day", "Distances", "Put it away", "All your places",
  ])
  add_place(tab, smith, "20", "20")
  expect refusals(tab) == [
    "You already have a place called {smith}. It's put away, and you can bring it back under Distances.",
  ]
  expect place_rows(tab)[4] == "{smith} Put away 30 24"
  tab.click("The day")
  tab.type("Find a place", "Smith")
  expect tab.texts(css(".tiles button")) == ["Home", "Office", "Crane", "Nursery"]
  expect not tab.texts(role(:option)).has(smith)
  tab.press("escape")
  expect logged_days(tab) == ["Tue 23 Feb 2027: £7.20", "Mon 22 Feb 2027: £0.00"]
  click_each(tab, ["Logbook", "Open Mon 22 Feb 2027"])
  expect verdict(tab) == "£0.00: 0 + 60 + 0 = 60"
  click_each(tab, ["Logbook", "Open Tue 23 Feb 2027"])
  expect verdict(tab) == "£7.20: 40 + 20 + 0 = 60"

  click_each(tab, ["Distances", "Open {smith}", "Bring it back", "The day", "Start a new day"])
  expect tab.is_enabled(smith)
}

test "Home and Office have distances to correct, but can't be renamed or put away" {
  tab = open_her_table()
  tab.click(each("Open Home", "Open Office"))
  expect tab.count(css(".caption")) == 4
  expect tab.count(role(:button, "Rename")) + tab.count(role(:button, "Put it away")) == 0
}

test "a spreadsheet won't run a place's name as a formula" {
  tab = open_day_in_her_table()
  add_place(tab, "=1+1", "20", "20")
  tab.click("Back")
  log_day_at(tab, "=1+1", "2027-02-22")
  click_each(tab, ["Logbook", "Download CSV"])
  expect tab.downloads()[0].body.utf8_lossy().contains("'=1+1")
}
