// What becomes of the answers that "Undo that" takes out of the logbook.
import test_tabs { BrowserTab, css, wait }
import ./driver { click_each, log_visit, logged_days, set_field, stop_names, verdict, year_total }
import ./own_driver { start_her_day, tell_day }

with test_tabs

fn waiting(tab: BrowserTab) -> List<Text> { tab.texts(css(".unlogged :is(.link, small)")) }

const acme_on_1_march: List<Text> = ["Go back to Mon 1 Mar 2027", "Acme"]

fn log_acme_with_extra_miles() -> BrowserTab {
  tab = start_her_day()
  tell_day(tab, "Acme")
  set_field(tab, "Extra miles", "4")
  tab.click("Log this day")
  tab
}

test "a day that's taken out of the logbook after she has started another waits" {
  tab = log_acme_with_extra_miles()
  click_each(tab, ["Start a new day", "Undo that"])
  expect logged_days(tab) == [] and stop_names(tab) == []
  expect tab.is_visible("Not logged yet") and waiting(tab) == acme_on_1_march
  tab.reload()
  tab.click("Go back to Mon 1 Mar 2027")
  expect verdict(tab) == "£7.92: 44 + 20 + 0 = 64" and waiting(tab) == []
}

// Acme is on 22 February, and has just been replaced with 4 extra miles. Crane is on the 23rd.
fn replace_acme() -> BrowserTab {
  tab = start_her_day()
  log_visit(tab, "2027-02-22", site: "Acme")
  log_visit(tab, "2027-02-23", site: "Crane")
  wait(20s)  // The earlier offers of Undo have gone by then.
  click_each(tab, ["Logbook", "Open Mon 22 Feb 2027"])
  set_field(tab, "Extra miles", "4")
  tab.click("Replace it with this")
  tab
}

test "her changes wait if a replacement is taken back after she has opened another day" {
  tab = replace_acme()
  click_each(tab, ["Logbook", "Open Tue 23 Feb 2027", "Undo that"])
  expect stop_names(tab) == ["Crane"] and year_total(tab) == "£12.60"
  expect waiting(tab) == ["Go back to Mon 22 Feb 2027", "Acme"]
  tab.click("Go back to Mon 22 Feb 2027")
  expect tab.value("Extra miles") == "4" and tab.is_enabled("Replace it with this")
}
