// Steps and readings that the page tests of her own table share.
import test_tabs { BrowserTab, css, open_tab }
import ./driver { add_job, click_each, tell_day_at }

pub fn add_place(tab: BrowserTab, name: Str, from_home: Str, from_office: Str) {
  if tab.count("Add this place") == 0 { tab.click("Add a place") }
  tab.type("Name", name)
  tab.type("From Home", from_home)
  tab.type("From Office", from_office)
  tab.click("Add this place")
}

// Gives her a commute of 10 miles and three places, and ends on the screen of distances.
pub fn open_her_table() -> BrowserTab {
  tab = open_tab("/")
  tab.click("Distances")
  give(tab, "Home to Office", "10")
  add_place(tab, "Acme", "30", "24")
  add_place(tab, "Crane", "25", "18")
  add_place(tab, "Nursery", "3", "8")
  tab
}

pub fn refusals(tab: BrowserTab) -> List<Text> { tab.texts(css("main [role=alert]")) }

pub fn place_rows(tab: BrowserTab) -> List<Text> {
  tab.texts(css(".own-places tbody td")).chunks(3).map(cells => cells.join(" "))
}

// A blank day, which uses that table. A job at Acme there is 40 + 20 + 0 = 60.
pub fn open_day_in_her_table() -> BrowserTab {
  tab = open_her_table()
  click_each(tab, ["The day", "Work out my own day"])
  tab
}

pub fn open_job_at_acme(date: Str? = none) -> BrowserTab {
  tab = open_day_in_her_table()
  tell_day_at(tab, "Acme", date: date)
  tab
}

// Her table lacks three of this day's distances.
pub fn tell_nursery_run(tab: BrowserTab) {
  add_job(tab, "Acme")
  click_each(tab, ["Nursery", "School run or family"])
  add_job(tab, "Crane")
  tab.click("Home, and that was the day")
}

pub fn give(tab: BrowserTab, leg: Str, miles: Str) {
  tab.type(leg, miles)
  tab.click("Save {leg}")
}

pub fn asked_for(tab: BrowserTab) -> List<Text> { tab.texts(css(".missing .caption")) }
