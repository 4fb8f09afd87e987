// The ways to put another day on the screen: an example, a new day, or one that she left or logged.
import time { Date }
import ./calendar
import ./desk { Trial }
import ./draft { Draft }
import ./examples { Example }
import ./log
import ./rules/logbook { Entry }
import ./workspace

pub fn show_example(example: Example) { workspace.switch(it => it.trial = Trial(example)) }

pub fn restore_example() { workspace.switch(it => it.trial = it.trial?.restored()) }

pub fn show_own_day() { workspace.switch(it => it.trial = none) }

pub fn start_new_day() {
  id = workspace.fresh_id()
  workspace.switch(it => it.start_new_day(log.book, calendar.today, id))
}

pub fn open_day(chosen: Draft) {
  workspace.switch(it => it.open(chosen, log.book, calendar.today))
}

// The logbook keeps its own copy until she replaces it.
pub fn open_logged_day(date: Date) {
  day = log.book.day_on(date) else return
  (entry, shown) = (Entry { date, day }, workspace.desk.shown())
  id = if shown.entry(calendar.today) == entry { shown.id } else { workspace.fresh_id() }
  open_day(Draft { id, day, dating: :chosen(date), origin: entry })
}
