// What she can change about the day on the screen, whether it's her own or an example.
import time { Date }
import ./asking
import ./current
import ./desk { Trial }
import ./fleet
import ./log
import ./rules/day { Day, ExtraMiles, Source }
import ./rules/interview { Answer, about_next_stop }
import ./rules/logbook { tax_year }
import ./rules/policy { Fuel, YearMiles }
import ./workspace

fn change_day(make_change: fn(edit Day)) {
  var changed = copy current.day
  make_change(edit changed)
  workspace.set_day(changed)
}

pub fn answer(given: Answer) {
  asked = current.open_interview else return
  var changed = copy current.day
  next = asked.hear(given, edit changed)
  if changed != current.day { workspace.set_day(changed) }
  asking.ask(next)
}

// If she was being asked where she went next, the question moves to the day's new end. Any other
// question ends.
fn still_asking(move_stops: fn()) {
  was_at_end = asking.interview?.is_at_end(current.day) else false
  move_stops()
  asking.ask(if was_at_end { about_next_stop(current.day) } else { none })
}

pub fn remove_stop(at: Size) { still_asking(() => change_day(it => it.remove(at))) }

pub fn move_stop(from: Size, to: Size) { still_asking(() => change_day(it => it.move(from, to))) }

pub fn undo() { still_asking(() => workspace.undo()) }

pub fn redo() { still_asking(() => workspace.redo()) }

pub fn set_extra_miles(miles: ExtraMiles) {
  // Another tab may have removed the last stop while she was typing.
  if not current.day.stops.is_empty() { change_day(it => it.set_extra_miles(miles)) }
}

pub fn set_date(chosen: Date) { workspace.change(it => it.choose_date(chosen)) }

// This only matters until the day's first stop.
pub fn choose_table(source: Source) { workspace.switch(it => it.source = source) }

// An example has its own year and fuel switch, so playing with it leaves her records alone.
pub fn set_opening_miles(miles: YearMiles) {
  trial = current.trial else return log.set_opening_miles(tax_year(current.date), miles)
  workspace.change(it => it.trial = Trial { ..trial, miles_before: miles })
}

pub fn set_fuel(fuel: Fuel) {
  trial = current.trial else return fleet.change_policy(it => it.fuel = fuel)
  workspace.change(it => it.trial = Trial { ..trial, fuel })
}
