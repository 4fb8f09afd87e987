// What becomes of a day's date, and of where it was logged, once it has no stops.
import test_tabs { BrowserTab, css, open_tab, wait }
import ./driver {
  add_job, card, click_each, logged_days, set_field, stop_names, tell_day_at, year_total,
}
import ./old_saves { old_day, old_logbook }
import ./own_driver { open_job_at_acme }

with test_tabs

fn come_back_on_4_march(tab: BrowserTab) -> BrowserTab {
  tab.close()
  wait(72h)
  open_tab("/")
}

fn is_offered_as_new(tab: BrowserTab) -> Bool {
  card(tab)[1..] == ["Log this day", "Start a new day"]
}

test "a drive that's told days after a logged day was emptied is a new one" {
  first = open_job_at_acme()
  click_each(first, ["Log this day", each("Undo", "Remove stop 1, Acme")])
  tab = come_back_on_4_march(first)
  tell_day_at(tab, "Crane")
  expect is_offered_as_new(tab)
  tab.click("Log this day")
  expect logged_days(tab) == ["Thu 4 Mar 2027: £5.40", "Mon 1 Mar 2027: £7.20"]
  expect year_total(tab) == "£12.60"
}

// The ways for a logged day on the screen to lose all its stops.
type Emptying = undone | removed | removed_and_redone | reopened_and_removed | in_another_tab

// A job at Acme is logged on 22 February.
fn empty_logged_day(how: Emptying) -> BrowserTab {
  tab = open_job_at_acme(date: "2027-02-22")
  tab.click("Log this day")
  remove = "Remove stop 1, Acme"
  match how {
    :undone => tab.click("Undo")
    :removed => tab.click(remove)
    :removed_and_redone => click_each(tab, [remove, "Undo", "Redo"])
    :reopened_and_removed =>
      click_each(tab, ["Start a new day", "Logbook", "Open Mon 22 Feb 2027", remove])
    :in_another_tab => open_tab("/").click(remove)
  }

  tab
}

test "a drive that's told after a logged day's stops were removed is a new one" {
  tab = empty_logged_day(:removed)
  tell_day_at(tab, "Crane", date: "2027-02-23")
  expect is_offered_as_new(tab)
  tab.click("Log this day")
  expect year_total(tab) == "£12.60"
}

test "if Undo brings the stops back, it's the logged day again" {
  tab = empty_logged_day(:removed)
  tab.click("Undo")
  set_field(tab, "Date", "2027-02-23")
  expect card(tab)[1..] == ["Move it", "Log it on both dates", "Start a new day"]
}

test "however a day was emptied, no drive that's told next takes it out of the logbook" {
  set_time_limit(2m)
  tab = empty_logged_day(each(Emptying.all))
  (site, claimed) = each(("Acme", "£7.20"), ("Crane", "£5.40"))
  tell_day_at(tab, site, date: "2027-02-23")
  expect is_offered_as_new(tab)
  click_each(tab, ["Undo", "Redo", "Log this day"])
  expect logged_days(tab) == ["Tue 23 Feb 2027: {claimed}", "Mon 22 Feb 2027: £7.20"]
}

test "Undo or Redo finds the logged day again, even from beyond another drive that was logged" {
  tab = empty_logged_day(:removed)
  tell_day_at(tab, "Crane", date: "2027-02-23")
  tab.click("Log this day")
  while stop_names(tab) != ["Acme"] { tab.click("Undo") }
  if each(false, true) { click_each(tab, ["Undo", "Redo"]) }

  set_field(tab, "Date", "2027-02-24")
  tab.click("Move it")
  expect logged_days(tab) == ["Wed 24 Feb 2027: £7.20", "Tue 23 Feb 2027: £5.40"]
}

test "an empty day doesn't keep a date that she didn't choose" {
  set_time_limit(4m)
  is_reloaded = each(true, false)
  var tab = open_job_at_acme()
  tab.click("Remove stop 1, Acme")
  if is_reloaded { tab = come_back_on_4_march(tab) } else { wait(72h) }
  tell_day_at(tab, "Crane")
  tab.click("Log this day")
  expect logged_days(tab) == ["Thu 4 Mar 2027: £5.40"]
}

test "an empty day keeps a date that she chose" {
  first = open_job_at_acme(date: "2027-02-22")
  first.click("Remove stop 1, Acme")
  tab = come_back_on_4_march(first)
  tell_day_at(tab, "Crane")
  tab.click("Log this day")
  expect logged_days(tab) == ["Mon 22 Feb 2027: £5.40"]
}

test "a logged day that she opens and tells afresh is replaced" {
  tab = empty_logged_day(:reopened_and_removed)
  tell_day_at(tab, "Crane")
  expect tab.value("Date") == "2027-02-22"
  tab.click("Replace it with this")
  expect logged_days(tab) == ["Mon 22 Feb 2027: £5.40"]
}

// The ways for a day that's told on 1 March to have that date.
type WayToDate = by_its_stop | by_a_choice_undone | chosen | from_the_logbook | after_waiting

test "a date goes with the last stop just if she didn't choose it, and Undo brings it back" {
  set_time_limit(2m)
  (way, when_empty) = each(
    (WayToDate.by_its_stop, "2027-03-04"),
    (WayToDate.by_a_choice_undone, "2027-03-04"),
    (WayToDate.chosen, "2027-03-01"),
    (WayToDate.from_the_logbook, "2027-03-01"),
    (WayToDate.after_waiting, "2027-03-01"),
  )
  first = open_job_at_acme()
  match way {
    :by_its_stop => {}
    :by_a_choice_undone => {
      set_field(first, "Date", "2027-02-01")
      while first.value("Date") != "2027-03-01" { first.click("Undo") }
    }
    :chosen => for date in ["2027-02-01", "2027-03-01"] { set_field(first, "Date", date) }
    :from_the_logbook => click_each(first, ["Log this day", "Logbook", "Open Mon 1 Mar 2027"])
    :after_waiting => click_each(first, ["Start a new day", "Go back to Mon 1 Mar 2027"])
  }

  tab = come_back_on_4_march(first)
  click_each(tab, ["Add a stop on the way home", "Crane", "An errand or a break"])
  tab.click("Remove stop 1, Acme")
  expect tab.value("Date") == "2027-03-01"
  tab.click("Remove stop 1, Crane")
  expect tab.value("Date") == when_empty
  tab.click("Undo")
  expect tab.value("Date") == "2027-03-01"
  tab.click("Redo")
  add_job(tab, "Crane")
  expect tab.value("Date") == when_empty
}

test "a day that an earlier release saved keeps its date, and an emptied one starts a new drive" {
  origin = "\{\"date\":\"2027-02-22\",\"day\":{old_day}\}"
  is_empty = each(true, false)
  own_day = if is_empty { `{"stops":[]}` } else { old_day }
  tab = open_tab("/")
  tab.store(:unsent, "logbook", old_logbook("2027-02-22"))
  tab.store(
    :unsent,
    "desk",
    "\{\"own_day\":{own_day},\"date\":\"2027-02-23\",\"id\":1,\"origin\":{origin}\}",
  )
  tab.reload()
  if not is_empty { tab.click("Remove stop 1, Kestrel Foods") }
  tell_day_at(tab, "Harlow Pumps")
  tab.click("Log this day")
  expect logged_days(tab) == ["Tue 23 Feb 2027: £2.88", "Mon 22 Feb 2027: £7.56"]
}
