// Steps and readings that the page tests of her own table share.
import test_tabs { BrowserTab, css, open_tab }
import ./driver { click_each }

pub fn add_place(tab: BrowserTab, name: Str, from_home: Str, from_office: Str) {
  if tab.count("Add this place") == 0 { tab.click("Add a place") }
  tab.type("Name", name)
  tab.type("From Home", from_home)
  tab.type("From Office", from_office)
  tab.click("Add this place")
}

// The ticket's table. It ends on the screen of distances.
pub fn open_her_table() -> BrowserTab {
  tab = open_tab("/")
  tab.click("Distances")
  give(tab, "Home to Office", "10")
  add_place(tab, "Acme", "30", "24")
  add_place(tab, "Crane", "25", "18")
  add_place(tab, "Nursery", "3", "8")
  tab
}

pub fn refusals(tab: BrowserTab) -> List<Text> { tab.texts(css("main [role=alert]")) }

pub fn place_rows(tab: BrowserTab) -> List<Text> {
  tab.texts(css(".own-places tbody td")).chunks(3).map(cells => cells.join(" "))
}

pub fn start_her_day() -> BrowserTab {
  tab = open_her_table()
  click_each(tab, ["The day", "Work out my own day"])
  tab
}

pub fn tell_job(tab: BrowserTab, site: Str) {
  click_each(tab, [site, "A meeting or a job", "Now and then"])
}

pub fn tell_day(tab: BrowserTab, site: Str) {
  tell_job(tab, site)
  tab.click("Home, and that was the day")
}

pub fn tell_school_run(tab: BrowserTab) {
  tell_job(tab, "Acme")
  click_each(tab, ["Nursery", "School run or family"])
  tell_job(tab, "Crane")
  tab.click("Home, and that was the day")
}

pub fn give(tab: BrowserTab, leg: Str, miles: Str) {
  tab.type(leg, miles)
  tab.click("Save {leg}")
}

pub fn asked_for(tab: BrowserTab) -> List<Text> { tab.texts(css(".missing .caption")) }
