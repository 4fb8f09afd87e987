import test_tabs { BrowserTab, open_tab, wait }
import time
import ./driver { click_each, open_day_in_sample, tell_school_run }

with test_tabs

// The ways to have a day with no stops and no date.
type Blank = first_visit | new_day | undone | behind_an_example

fn open_blank_day(blank: Blank) -> BrowserTab {
  tab = open_day_in_sample()

  // This keeps the page's own timers from falling on midnight.
  wait(30s)
  tab.reload()
  match blank {
    :first_visit => {}
    :new_day => {
      tell_school_run(tab)
      tab.click("Start a new day")
    }
    :undone => click_each(tab, ["Gym", "An errand or a break", "Undo"])
    :behind_an_example => click_each(tab, ["Examples", "The school run"])
  }

  tab
}

fn until_midnight() -> Duration { time.date(Clock.now() + 24h).start_of_day() - Clock.now() }

test "a day takes the date on which its first stop is told, however long the page was open" {
  set_time_limit(5m)
  blank = each(Blank.first_visit, :new_day, :undone, :behind_an_example)
  (past_midnight, expected) =
    each((-5s, "2027-03-01"), (5s, "2027-03-02"), (24h + 5s, "2027-03-03"))
  tab = open_blank_day(blank)
  wait(until_midnight() + past_midnight)
  if blank == :behind_an_example { tab.click("Work out my own day") }
  click_each(tab, ["Gym", "An errand or a break"])
  wait(2m)
  expect tab.value("Date") == expected
}

test "a blank day shows the new date within a minute of midnight" {
  tab = open_day_in_sample()
  wait(until_midnight() + 61s)
  expect tab.value("Date") == "2027-03-02"
}

test "a day that's told just after midnight can be logged at once" {
  tab = open_blank_day(:first_visit)
  wait(until_midnight() + 5s)
  tell_school_run(tab)
  tab.click("Log this day")
  expect tab.is_visible("Logged Tue 2 Mar 2027.")
}
