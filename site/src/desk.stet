// What she's working on, which isn't in the logbook until she logs it.
import json { Json }
import time { Date }
import ./examples { Example }
import ./rules/day { Day, Source }
import ./rules/logbook { Entry, Logbook }
import ./rules/policy { Fuel, YearMiles }

// An example, with whatever has been changed in it. It has no `fuel` until she presses the switch.
pub data Trial { example: Example, day: Day, miles_before: YearMiles, fuel: Fuel? = none }

// A day of her own. Its `id` tells it from the desk's others, until it's emptied and told afresh.
// `origin` is the logbook's entry for it, as of when she last logged or opened it.
pub data Draft { date: Date, day: Day, id: Int = 0, origin: Entry? = none }

pub fn Draft.entry(self) -> Entry { Entry { date: @date, day: @day } }

// Where the logbook still has this day, if that's under another date.
pub fn Draft.logged_elsewhere(self, book: Logbook) -> Entry? {
  origin = try @origin
  if origin.date != @date and book.has(origin) { origin } else { none }
}

// An example lies on top of her own day, so looking at one never loses her answers. While her day
// has no stop and she has chosen no date, it has none, and is taken to be today.
// `is_dated_by_stop` means that she didn't choose the date, which came with the first stop.
// `source` is the table that it's to use while it has no stops, if that's been settled.
// `id` and `origin` are that day's. `set_aside` has the unlogged days that she left for another.
pub data Desk {
  own_day: Day,
  date: Date? = none,
  is_dated_by_stop: Bool = false,
  source: Source? = none,
  id: Int = 0,
  origin: Entry? = none,
  trial: Trial?,
  set_aside: List<Draft> = [],
}

pub Desk is Json

// Earlier releases saved no ids or origins. If the logbook has such a desk's day, it's taken to be
// the one that she logged.
pub fn read_desk(saved: Str) -> Desk? {
  var desk = try json.try_decode<Desk>(saved)
  if desk.id == 0 {
    desk.id = 1
    desk.origin = desk.date.map(date => Entry { date, day: desk.own_day })
    for at in 0..desk.set_aside.size { desk.set_aside[at].id = at + 2 }
  }

  desk
}

pub fn Desk.draft(self, today: Date) -> Draft {
  Draft { date: @date else today, day: @own_day, id: @id, origin: @origin }
}

pub fn Desk.unused_id(self) -> Int { max(@id, @set_aside.map(it => it.id).max() else 0) + 1 }

pub fn Desk.has_id(self, id: Int) -> Bool { id == @id or @set_aside.any(it => it.id == id) }

// Every day of her own that's on the desk.
spec fn Desk.days(self, today: Date) -> [Draft] { @set_aside + [@draft(today)] }

spec fn Desk.keeps_unlogged(self, before: Desk, book: Logbook, today: Date) -> Bool {
  every draft in before.days(today) {
    draft.day.stops.is_empty() or book.has(draft.entry()) or @days(today).has(draft)
  }
}

spec fn Desk.chosen_date(self) -> Date? {
  if @is_dated_by_stop { none } else { @date }
}

pub fn Desk.choose_date(edit self, date: Date) {
  claim @chosen_date() == date
  claim identical(self, Desk { ..old self, date: @date, is_dated_by_stop: @is_dated_by_stop })

  (@date, @is_dated_by_stop) = (date, false)
}

// Every answer about her own day comes through here.
pub fn Desk.change_day(edit self, changed: Day, today: Date) {
  claim @own_day == changed and identical(@set_aside, old @set_aside)

  // Whatever she tells on a day with no stops is a new drive. Its id is new too, so that Undo
  // doesn't take the earlier drive for it. Any other change leaves it the same drive.
  claim if (old @own_day).stops.is_empty() {
    @origin is none and every draft in (old self).days(today) { draft.id != @id }
  } else {
    @origin == old @origin and @id == old @id
  }

  // A day with stops keeps its date, or takes today's. One with none has only a date that she
  // chose.
  claim @chosen_date() == (old self).chosen_date()
  claim @date == if changed.stops.is_empty() { @chosen_date() } else { some(old @date else today) }

  if @own_day.stops.is_empty() { (@id, @origin) = (@unused_id(), none) }
  if @date is none { @is_dated_by_stop = true }
  (@own_day, @date, @source) = (changed, @date else today, changed.source)
  if changed.stops.is_empty() and @is_dated_by_stop { @date = none }
}

// Only the claim below calls this. It presses the card's first button, which moves a day if it can.
fn told_and_logged(desk: Desk, told: Day, date: Date, book: Logbook, today: Date) -> Logbook {
  var telling = desk, changed = book
  telling.change_day(told, today)
  telling.choose_date(date)
  draft = telling.draft(today)
  _ = changed.log(draft.entry(), today, draft.logged_elsewhere(book))
  changed
}

pub proof fn a_new_drive_removes_no_other_day(
  desk: Desk,
  told: Day,
  date: Date,
  book: Logbook,
  today: Date,
) {
  require desk.own_day.stops.is_empty()
  claim every other: Date {
    other == date
      or told_and_logged(desk, told, date, book, today).day_on(other) == book.day_on(other)
  }
}

pub fn Desk.open(edit self, chosen: Draft, book: Logbook, today: Date) {
  claim @draft(today) == chosen and @chosen_date() == chosen.date and @trial is none

  // Looking at one day never loses the answers of another, or where it was logged.
  claim @keeps_unlogged(old self, book, today)

  // A day that's blank or logged doesn't wait.
  claim every draft in @set_aside {
    not draft.day.stops.is_empty() and not book.has(draft.entry())
  }

  @set_aside.push(@draft(today))
  @set_aside.retain(it => it != chosen and not it.day.stops.is_empty() and not book.has(it.entry()))
  (@own_day, @id, @origin) = (chosen.day, chosen.id, chosen.origin)
  @choose_date(chosen.date)
  @trial = none
}

pub fn Desk.start_new_day(edit self, book: Logbook, today: Date) {
  claim @own_day.stops.is_empty()
    and @date is none
    and @source is none
    and @origin is none
    and @trial is none
  claim @keeps_unlogged(old self, book, today)

  @open(Draft { date: today, day: Day(), id: @unused_id() }, book, today)
  (@date, @source) = (none, none)
}

// "Undo that" has taken back the logging of `unlogged`, and `book` is the logbook after it.
pub fn Desk.take_back(edit self, unlogged: Draft, book: Logbook, today: Date) {
  spec entry = unlogged.entry()

  // Its answers are never lost. They're under their date, on the desk or in the logbook, unless
  // this very drive has them under another: the one it was moved from, or one she has since chosen.
  claim book.has(entry)
    or (any draft in @days(today) {
      draft.date == entry.date and draft.day.has_same_answers(entry.day)
    })
    or (unlogged.origin is some(origin)
      and book.has(origin)
      and origin.day.has_same_answers(entry.day))
    or any draft in (old self).days(today) {
      draft.origin == entry and draft.day.has_same_answers(entry.day)
    }

  // The day on the screen stays there, and those that were waiting keep their dates and answers.
  claim identical(self, Desk { ..old self, origin: @origin, set_aside: @set_aside })
  claim @set_aside.size >= old @set_aside.size
    and every at, draft in old @set_aside { @set_aside[at].entry() == draft.entry() }

  is_kept = book.has(unlogged.entry())
    or (unlogged.logged_elsewhere(book)?.day.has_same_answers(unlogged.day) else false)
    or @draft(today).stands_for(unlogged.entry())
    or @set_aside.any(it => it.stands_for(unlogged.entry()))

  if @origin == unlogged.entry() { @origin = unlogged.origin }
  for edit draft in @set_aside {
    if draft.origin == unlogged.entry() { draft.origin = unlogged.origin }
  }

  if not is_kept { @set_aside.push(unlogged) }
}

// If she has only changed its date, it would be claimed twice if it waited under the old one too.
fn Draft.stands_for(self, entry: Entry) -> Bool {
  @day.has_same_answers(entry.day) and (@date == entry.date or @origin == entry)
}

// Undo and Redo bring back a day's answers but not the logbook, so they mustn't bring back where
// the day used to be logged.
pub fn Desk.keep_origins(edit self, latest: Desk) {
  @origin = latest.origin_of(@id, @origin)
  for edit draft in @set_aside { draft.origin = latest.origin_of(draft.id, draft.origin) }
}

fn Desk.origin_of(self, id: Int, otherwise: Entry?) -> Entry? {
  if id == @id { return @origin }
  waiting = @set_aside.first_where(it => it.id == id) else return otherwise
  waiting.origin
}
