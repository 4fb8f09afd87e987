// Steps and readings that the page tests of her own table share.
import test_tabs { BrowserTab, css, open_tab }

pub fn add_place(tab: BrowserTab, name: Str, from_home: Str, from_office: Str) {
  if tab.count("Add this place") == 0 { tab.click("Add a place") }
  tab.type("Name", name)
  tab.type("From Home", from_home)
  tab.type("From Office", from_office)
  tab.click("Add this place")
}

// The ticket's table. It ends on the screen of distances.
pub fn open_her_table() -> BrowserTab {
  tab = open_tab("/")
  tab.click("Distances")
  tab.type("Home to Office", "10")
  tab.click("Save Home to Office")
  add_place(tab, "Acme", "30", "24")
  add_place(tab, "Crane", "25", "18")
  add_place(tab, "Nursery", "3", "8")
  tab
}

pub fn refusals(tab: BrowserTab) -> List<Text> { tab.texts(css("main [role=alert]")) }

pub fn place_rows(tab: BrowserTab) -> List<Text> {
  tab.texts(css(".own-places tbody td")).chunks(3).map(cells => cells.join(" "))
}
