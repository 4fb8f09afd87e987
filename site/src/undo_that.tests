// What becomes of the answers that "Undo that" takes out of the logbook.
import test_tabs { BrowserTab, css, open_tab, wait }
import ./driver {
  card, click_each, log_day_at, logged_days, set_field, stop_names, tell_day_at, verdict,
  waiting_days, year_total,
}
import ./own_driver { open_day_in_her_table, open_job_at_acme }

with test_tabs

const acme_on_1_march: List<Text> = ["Mon 1 Mar 2027: Acme"]

fn log_acme_with_extra_miles() -> BrowserTab {
  tab = open_job_at_acme()
  set_field(tab, "Extra miles", "4")
  tab.click("Log this day")
  tab
}

test "a day that's taken out of the logbook after she has started another waits" {
  tab = log_acme_with_extra_miles()
  click_each(tab, ["Start a new day", "Undo that"])
  expect logged_days(tab) == [] and stop_names(tab) == []
  expect tab.is_visible("Not logged yet") and waiting_days(tab) == acme_on_1_march
  tab.reload()
  tab.click("Go back to Mon 1 Mar 2027")
  expect verdict(tab) == "£7.92: 44 + 20 + 0 = 64" and waiting_days(tab) == []
}

// Acme is on 22 February, and has just been replaced with 4 extra miles. Crane is on the 23rd.
fn replace_acme() -> BrowserTab {
  tab = open_day_in_her_table()
  log_day_at(tab, "Acme", "2027-02-22")
  log_day_at(tab, "Crane", "2027-02-23")
  wait(20s)  // The earlier offers of Undo have gone by then.
  click_each(tab, ["Logbook", "Open Mon 22 Feb 2027"])
  set_field(tab, "Extra miles", "4")
  tab.click("Replace it with this")
  tab
}

test "her changes wait if a replacement is taken back after she has opened another day" {
  tab = replace_acme()
  click_each(tab, ["Logbook", "Open Tue 23 Feb 2027", "Undo that"])
  expect stop_names(tab) == ["Crane"] and year_total(tab) == "£12.60"
  expect waiting_days(tab) == ["Mon 22 Feb 2027: Acme"]
  tab.click("Go back to Mon 22 Feb 2027")
  expect tab.value("Extra miles") == "4" and tab.is_enabled("Replace it with this")
}

// What she might do while "Undo that" is on offer.
type Meanwhile =
  | nothing
  | redate
  | see_example
  | reopen
  | change
  | undo
  | empty
  | tell_another
  | start_another_in_another_tab

test "whatever she does before Undo that, the screen stays and the answers are there once" {
  set_time_limit(2m)
  (meanwhile, is_on_screen) = each(
    (Meanwhile.nothing, true),
    (Meanwhile.redate, true),
    (Meanwhile.see_example, true),
    (Meanwhile.reopen, true),
    (Meanwhile.change, false),
    (Meanwhile.undo, false),
    (Meanwhile.empty, false),
    (Meanwhile.tell_another, false),
    (Meanwhile.start_another_in_another_tab, false),
  )
  tab = log_acme_with_extra_miles()
  match meanwhile {
    :nothing => {}
    :redate => set_field(tab, "Date", "2027-02-01")
    :see_example => click_each(tab, ["Examples", "The school run"])
    :reopen => click_each(tab, ["Start a new day", "Logbook", "Open Mon 1 Mar 2027"])
    :change => set_field(tab, "Extra miles", "6")
    :undo => tab.click("Undo")
    :empty => tab.click("Remove stop 1, Acme")
    :tell_another => {
      tab.click("Remove stop 1, Acme")
      tell_day_at(tab, "Crane")
    }
    :start_another_in_another_tab => open_tab("/").click("Start a new day")
  }

  shown = (stop_names(tab), verdict(tab))
  tab.click("Undo that")
  tab.reload()
  expect (stop_names(tab), verdict(tab)) == shown and logged_days(tab) == []
  if meanwhile == :see_example { tab.click("Work out my own day") }
  expect waiting_days(tab) == if is_on_screen { [] } else { acme_on_1_march }
  if not is_on_screen { tab.click("Go back to Mon 1 Mar 2027") }
  expect verdict(tab) == "£7.92: 44 + 20 + 0 = 64" and tab.is_enabled("Log this day")
}

test "a move that's taken back after more changes leaves waiting only what would be lost" {
  is_moved_with_changes = each(false, true)
  tab = replace_acme()
  wait(20s)
  set_field(tab, "Date", "2027-02-24")
  if is_moved_with_changes { set_field(tab, "Extra miles", "5") }
  tab.click("Move it")
  set_field(tab, "Extra miles", "6")
  tab.click("Undo that")
  expect logged_days(tab) == ["Tue 23 Feb 2027: £5.40", "Mon 22 Feb 2027: £7.92"]
  expect tab.value("Extra miles") == "6" and tab.is_enabled("Move it")
  expect waiting_days(tab).any(it => it.starts_with("Wed 24 Feb 2027")) == is_moved_with_changes
}

test "a replacement that's taken back can still be moved, after it has waited" {
  is_redated_first = each(false, true)
  tab = replace_acme()
  if is_redated_first { set_field(tab, "Date", "2027-02-24") }
  click_each(tab, ["Start a new day", "Undo that", css(".unlogged .link")])
  if not is_redated_first { set_field(tab, "Date", "2027-02-24") }
  tab.click("Move it")
  expect logged_days(tab) == ["Wed 24 Feb 2027: £7.92", "Tue 23 Feb 2027: £5.40"]
}

test "Undo doesn't take another day for one that Undo that left waiting" {
  tab = open_day_in_her_table()
  tell_day_at(tab, "Crane", date: "2027-02-01")
  tab.click("Start a new day")
  log_day_at(tab, "Acme", "2027-02-22")
  log_day_at(tab, "Crane", "2027-02-23")
  wait(20s)
  click_each(tab, ["Logbook", "Open Mon 22 Feb 2027"])
  set_field(tab, "Extra miles", "4")
  click_each(tab, ["Replace it with this", "Go back to Mon 1 Feb 2027"])
  click_each(tab, ["Logbook", "Open Tue 23 Feb 2027", "Go back to Mon 1 Feb 2027"])
  click_each(tab, ["Undo that", "Undo"])
  expect card(tab) == ["This day is in your logbook.", "Start a new day"]
}

test "the Undo above the stops leaves it waiting, until it's back on the screen" {
  tab = log_acme_with_extra_miles()
  tab.click("Start a new day")
  tell_day_at(tab, "Crane")
  click_each(tab, ["Undo that", "Undo"])
  expect stop_names(tab) == [] and waiting_days(tab) == acme_on_1_march
  tab.click("Undo")
  expect verdict(tab) == "£7.92: 44 + 20 + 0 = 64" and waiting_days(tab) == []
  tab.click("Undo")
  expect verdict(tab) == "£7.20: 40 + 20 + 0 = 60" and waiting_days(tab) == []
  click_each(tab, ["Redo", "Redo", "Redo"])
  expect stop_names(tab) == ["Crane"] and waiting_days(tab) == acme_on_1_march
}

test "Redo doesn't lose it either, unless what's redone is discarding it" {
  undone = each(1, 2)
  tab = log_acme_with_extra_miles()
  tab.click("Start a new day")
  tell_day_at(tab, "Crane")
  for _ in 0..undone { tab.click("Undo") }
  tab.click("Undo that")
  for _ in 0..undone { tab.click("Redo") }
  expect stop_names(tab) == ["Crane"] and waiting_days(tab) == acme_on_1_march
  click_each(tab, ["Discard Mon 1 Mar 2027", "Undo"])
  expect waiting_days(tab) == acme_on_1_march
  tab.click("Redo")
  expect waiting_days(tab) == []
}

test "Redo doesn't take a later drive for it" {
  tab = open_day_in_her_table()
  tell_day_at(tab, "Crane", date: "2027-02-01")
  tab.click("Start a new day")
  tell_day_at(tab, "Acme")
  click_each(tab, ["Log this day", "Go back to Mon 1 Feb 2027", "Start a new day"])
  for _ in 0..2 {
    click_each(tab, ["Nursery", "An errand or a break", "Remove stop 1, Nursery"])
  }

  while stop_names(tab) != ["Acme"] { tab.click("Undo") }
  tab.click("Undo that")
  while tab.is_enabled("Redo") { tab.click("Redo") }
  expect waiting_days(tab) == ["Mon 1 Feb 2027: Crane"] + acme_on_1_march
}
