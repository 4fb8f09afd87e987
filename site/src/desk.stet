// What she's working on, which isn't in the logbook until she logs it.
import time { Date }
import ./draft { Dating, Draft }
import ./examples { Example }
import ./rules/day { Day, Source }
import ./rules/logbook { Entry, Logbook }
import ./rules/policy { Fuel, YearMiles }

part saved_desk

// An example, with whatever has been changed in it. It has no `fuel` until she presses the switch.
pub data Trial { example: Example, day: Day, miles_before: YearMiles, fuel: Fuel? = none }

pub fn Trial.new(example: Example) -> Trial {
  Trial { example, day: example.day(), miles_before: example.miles_before }
}

// The example's stops go back to how they began. The fuel switch and the extra miles stay.
pub fn Trial.restored(self) -> Trial {
  var restored = Trial { ..Trial(@example), fuel: @fuel }
  restored.day.set_extra_miles(@day.extra_miles)
  restored
}

// The first of `drafts` is her day on the screen, and the rest are those that she left unlogged.
// `source` is the table that her day is to use while it has no stops, if that's been settled.
// An example lies on top of her day, so looking at one never loses her answers.
pub type Desk { drafts: List<Draft>, pub source: Source? = none, pub trial: Trial? }
  claim not @drafts.is_empty()
  // A day that waits keeps its date, however long that is.
  claim every at in 1..@drafts.size { @drafts[at].dating is :chosen(_) }

pub fn Desk.new(trial: Trial) -> Desk { Desk { drafts: [Draft { id: 1 }], trial } }

pub fn Desk.shown(self) -> read Draft { @drafts[0] }

fn Desk.set_aside(self) -> [Draft] { @drafts[1..] }

// A day that's set aside stops waiting while the logbook has the same one.
pub fn Desk.waiting(self, book: Logbook, today: Date) -> List<Draft> {
  claim every draft in result { draft.dating is :chosen(_) }

  @set_aside().filter(it => not book.has(it.entry(today)))
}

pub fn Desk.highest_id(self) -> Int { @drafts.map(it => it.id).max() else 0 }

pub fn Desk.has_id(self, id: Int) -> Bool { @drafts.any(it => it.id == id) }

spec fn Desk.keeps_unlogged(self, before: Desk, book: Logbook, today: Date) -> Bool {
  every draft in before.drafts {
    draft.day.stops.is_empty() or book.has(draft.entry(today)) or any kept in @drafts {
      kept.entry(today) == draft.entry(today)
        and kept.id == draft.id
        and kept.origin == draft.origin
    }
  }
}

spec fn Desk.chosen_date(self) -> Date? {
  if @shown().dating is :chosen(date) { date } else { none }
}

pub fn Desk.choose_date(edit self, date: Date) {
  claim @shown() == Draft { ..(old self).shown(), dating: :chosen(date) }
  claim identical(@set_aside(), (old self).set_aside())
  claim identical(self, Desk { ..old self, drafts: @drafts })

  @drafts[0].dating = :chosen(date)
}

// Every answer about her own day comes through here.
pub fn Desk.change_day(edit self, changed: Day, today: Date, fresh_id: Int) {
  proved require not @has_id(fresh_id)

  spec before = (old self).shown()
  claim @shown().day == changed and identical(@set_aside(), (old self).set_aside())

  // Whatever she tells on a day with no stops is a new drive. Its id is new too, so that Undo
  // doesn't take the earlier drive for it. Any other change leaves it the same drive.
  claim if before.day.stops.is_empty() {
    @shown().origin is none and every draft in old @drafts { draft.id != @shown().id }
  } else {
    @shown().origin == before.origin and @shown().id == before.id
  }

  // A day with stops keeps its date, or takes today's. One with none has only a date that she
  // chose.
  claim @chosen_date() == (old self).chosen_date()
  claim @shown().dating.date()
    == if changed.stops.is_empty() { @chosen_date() } else { some(before.date(today)) }

  edit draft = @drafts[0]
  if draft.day.stops.is_empty() { (draft.id, draft.origin) = (fresh_id, none) }
  draft.day = changed
  draft.dating = match draft.dating {
    :chosen(date) => :chosen(date)
    _ if changed.stops.is_empty() => :undated
    _ => :by_stop(draft.date(today))
  }

  @source = changed.source
}

// Only the claim below calls this. It presses the card's first button, which moves a day if it can.
fn told_and_logged(
  desk: Desk,
  told: Day,
  date: Date,
  book: Logbook,
  today: Date,
  fresh_id: Int,
) -> Logbook {
  proved require not desk.has_id(fresh_id)

  var telling = desk, changed = book
  telling.change_day(told, today, fresh_id)
  telling.choose_date(date)
  draft = telling.shown()
  _ = changed.log(draft.entry(today), today, draft.logged_elsewhere(book, today))
  changed
}

pub proof fn a_new_drive_removes_no_other_day(
  desk: Desk,
  told: Day,
  date: Date,
  book: Logbook,
  today: Date,
  fresh_id: Int,
) {
  require desk.shown().day.stops.is_empty() and not desk.has_id(fresh_id)
  claim every other: Date {
    other == date
      or told_and_logged(desk, told, date, book, today, fresh_id).day_on(other)
        == book.day_on(other)
  }
}

pub fn Desk.open(edit self, chosen: Draft, book: Logbook, today: Date) {
  claim @shown() == Draft { ..chosen, dating: :chosen(chosen.date(today)) } and @trial is none

  // Looking at one day never loses the answers of another, or where it was logged.
  claim @keeps_unlogged(old self, book, today)

  // A day that's blank or logged doesn't wait.
  claim every draft in @set_aside() {
    not draft.day.stops.is_empty() and not book.has(draft.entry(today))
  }

  @switch_to(chosen.with_fixed_date(today), book, today)
}

pub fn Desk.start_new_day(edit self, book: Logbook, today: Date, fresh_id: Int) {
  claim @shown().day.stops.is_empty()
    and @shown().dating == :undated
    and @shown().origin is none
    and @source is none
    and @trial is none
  claim @keeps_unlogged(old self, book, today)

  @switch_to(Draft { id: fresh_id }, book, today)
  @source = none
}

fn Desk.switch_to(edit self, next: Draft, book: Logbook, today: Date) {
  left = @set_aside() + [@shown().with_fixed_date(today)]
  @drafts = [next] + left.filter(
    it => it != next and not it.day.stops.is_empty() and not book.has(it.entry(today))
  )
  @trial = none
}

pub fn Desk.discard(edit self, unwanted: Draft, book: Logbook, today: Date) {
  @drafts = [@shown()] + @waiting(book, today).filter(it => it != unwanted)
}

// The day on the screen has been logged as `entry`.
pub fn Desk.mark_logged(edit self, entry: Entry) { @drafts[0].origin = entry }

// "Undo that" has taken back the logging of `unlogged`, and `book` is the logbook after it.
pub fn Desk.take_back(edit self, unlogged: Draft, book: Logbook, today: Date) {
  spec logged = unlogged.entry(today)

  // Its answers are never lost. They're under their date, on the desk or in the logbook, unless
  // this very drive has them under another: the one it was moved from, or one she has since chosen.
  claim book.has(logged)
    or (any draft in @drafts {
      draft.date(today) == logged.date and draft.day.has_same_answers(logged.day)
    })
    or (unlogged.origin is some(origin)
      and book.has(origin)
      and origin.day.has_same_answers(logged.day))
    or any draft in old @drafts {
      draft.origin == logged and draft.day.has_same_answers(logged.day)
    }

  // The day on the screen stays there, and those that were waiting keep their dates and answers.
  claim identical(self, Desk { ..old self, drafts: @drafts })
  claim @drafts.size >= old @drafts.size and every at, draft in old @drafts {
    @drafts[at] == Draft { ..draft, origin: @drafts[at].origin }
  }

  entry = unlogged.entry(today)
  is_kept = book.has(entry)
    or (unlogged.logged_elsewhere(book, today)?.day.has_same_answers(entry.day) else false)
    or @drafts.any(it => stands_for(it, entry, today))

  for edit draft in @drafts {
    if draft.origin == entry { draft.origin = unlogged.origin }
  }

  if not is_kept { @drafts.push(unlogged.with_fixed_date(today)) }
}

// If she has only changed its date, it would be claimed twice if it waited under the old one too.
fn stands_for(draft: Draft, entry: Entry, today: Date) -> Bool {
  draft.day.has_same_answers(entry.day)
    and (draft.date(today) == entry.date or draft.origin == entry)
}

// Undo and Redo bring back this desk, but not the logbook as it was then. So it may lack a day of
// `wanted` that has been taken out of the logbook since, and only `latest` knows where each of its
// days is logged now.
pub fn Desk.catch_up(edit self, latest: Desk, wanted: [Draft], book: Logbook, today: Date) {
  for draft in wanted {
    if not draft.day.stops.is_empty() and not @has_id(draft.id) { @take_back(draft, book, today) }
  }

  for edit draft in @drafts {
    same = latest.drafts.first_where(it => it.id == draft.id) else continue
    draft.origin = same.origin
  }
}
