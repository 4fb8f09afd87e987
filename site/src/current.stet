// The day that's on the screen, the question that's being asked about it, and what it comes to.
import storage
import time { Date }
import ./asking
import ./calendar
import ./desk { Desk, Trial }
import ./draft { Draft }
import ./examples { Example }
import ./figures { figures_of }
import ./fleet
import ./history { History }
import ./log
import ./rules/day { Day, ExtraMiles, Source }
import ./rules/interview { Answer, Interview, about_next_stop }
import ./rules/journeys { total_of }
import ./rules/logbook { Entry, SiteAnswer, distances_for, tax_year }
import ./rules/needs
import ./rules/policy { Fuel, Policy, YearMiles }
import ./saving { lasting_slot }

live earlier = storage.slot("desk", first_desk().to_saved())
live saved_desk = lasting_slot("desk", @earlier, on.outside_change: forget_own_steps())
live desk = Desk.from_saved(@saved_desk.value)

var history = History()

pub live is_unreadable = @saved_desk.is_unreadable

// If she's answering about a sample place when her own table is set up, that day stays the
// sample's.
live usual_source: Source = if log.is_set_up and not asking.is_about_sample_place {
  :own
} else {
  :sample
}

live own_day = if @desk.shown().day.stops.is_empty() {
  Day(source: @desk.source else @usual_source)
} else {
  @desk.shown().day
}

pub live trial = @desk.trial
pub live day = @trial?.day else @own_day
pub live distances = distances_for(log.own_distances, @day)
pub live date = @desk.shown().date(calendar.today)
pub live policy = Policy { ..fleet.policy, fuel: @trial?.fuel else fleet.policy.fuel }
pub live miles_before: Size = @trial?.miles_before else log.book.miles_before(@policy, @date)
pub live set_aside = @desk.waiting(log.book, calendar.today)
pub live logged_elsewhere = @desk.shown().logged_elsewhere(log.book, calendar.today)
pub live can_undo = @history.can_undo()
pub live can_redo = @history.can_redo()
pub live gaps = needs.gaps(@distances, @day.stops)

// This changes when another day comes on the screen, but not when a day's answers do.
pub live day_key = @trial?.example.name else "{@desk.shown().id}"

pub live figures = figures_of(@distances, @policy, @miles_before, @day)

// A day with no stops always has its first question open.
pub live open_interview: Interview? = if asking.interview is none and @day.stops.is_empty() {
  about_next_stop(@day)
} else {
  asking.interview
}

// What she last said about the site that she's being asked about. An example has no past.
pub live reminder: SiteAnswer? = match @open_interview?.question {
  some(:how_often(site, _) | :how_long(site, _)) if @trial is none =>
    log.book.last_answer(site, @date)
  else => none
}

pub live no_longer_regular: List<SiteAnswer> = if @trial is none {
  log.book.no_longer_regular(Entry { date: @date, day: @day })
} else {
  []
}

// No proof reaches these vars, so the page tests check, after every event, that the proved rules
// are handed the right values. The miles that are explained come to the figures in the answer.
tested claim if @figures is some(shown) {
  [shown.as_driven, shown.without_errands].all(
    drive => total_of(drive.trips.map(it => it.split) + [drive.extra]) == drive.statement.split
  )
}

// A day that's in the logbook is worth the same on both screens.
tested claim if @trial is none and log.book.day_on(@date) == @day {
  log.book.priced_year(fleet.policy, tax_year(@date)).days
    .any(it => it.entry.date == @date and it.statement == @figures?.as_driven.statement)
}

// The open question is about a stop that's there, or a place where one can go.
tested claim if asking.interview is some(open) {
  if open.is_change { open.at < @day.stops.size } else { open.at <= @day.stops.size }
}

fn first_desk() -> Desk { Desk(trial_of(:school_run)) }

fn trial_of(example: Example) -> Trial {
  Trial { example, day: example.day(), miles_before: example.miles_before }
}

fn desk_after(change: fn(edit Desk)) -> Desk {
  var changed = copy @desk
  change(edit changed)
  changed
}

// One step for Undo. The stops don't move, so the open question can stay.
fn change_details(change: fn(edit Desk)) {
  changed = desk_after(change)
  calendar.refresh()  // Or a day that's told just after midnight would seem to be in the future.
  if changed == @desk { return }
  @history.record(@desk)
  @saved_desk.set(changed.to_saved())
}

// An open question refers to a stop by its position, so any other step ends it.
fn change_desk(change: fn(edit Desk)) {
  change_details(change)
  asking.end()
}

// A change that only follows the logbook isn't a step for Undo.
fn follow_logbook(change: fn(edit Desk)) { @saved_desk.set(desk_after(change).to_saved()) }

// Once another tab has changed the desk, an Undo here would erase its work.
fn forget_own_steps() {
  asking.end()
  @history.forget_steps()
}

// If she was being asked where she went next, the question moves to the day's new end.
fn still_asking(change: fn()) {
  was_at_end = asking.interview?.is_at_end(@day) else false
  change()
  asking.ask(if was_at_end { about_next_stop(@day) } else { none })
}

fn go_to(step: Desk?) {
  if step is some(reached) { still_asking(() => @saved_desk.set(reached.to_saved())) }
}

pub fn undo_step() { go_to(@history.undo(@desk, log.book, calendar.today)) }

pub fn redo_step() { go_to(@history.redo(@desk, log.book, calendar.today)) }

fn set_day(changed: Day) { change_desk(it => put_day(edit it, changed)) }

fn put_day(edit desk: Desk, changed: Day) {
  if edit desk.trial is some(shown) {
    shown.day = changed
  } else {
    desk.change_day(changed, calendar.date_now(), @history.fresh_id(desk))
  }
}

pub fn show_own_day() { change_desk(it => it.trial = none) }

// This only matters until the day's first stop.
pub fn choose_table(source: Source) { change_desk(it => it.source = source) }

pub fn show_example(example: Example) { change_desk(it => it.trial = trial_of(example)) }

// The example's stops go back to how they began. The fuel switch and the extra miles stay.
pub fn restore_example() {
  shown = @trial else return
  var restored = Trial { ..trial_of(shown.example), fuel: shown.fuel }
  restored.day.set_extra_miles(shown.day.extra_miles)
  change_desk(it => it.trial = restored)
}

pub fn start_new_day() {
  change_desk(it => it.start_new_day(log.book, calendar.today, @history.fresh_id(@desk)))
}

pub fn open_day(chosen: Draft) { change_desk(it => it.open(chosen, log.book, calendar.today)) }

// The logbook keeps its own copy until she replaces it.
pub fn open_logged_day(logged_on: Date) {
  logged = log.book.day_on(logged_on) else return
  (entry, shown) = (Entry { date: logged_on, day: logged }, @desk.shown())
  id = if shown.entry(calendar.today) == entry { shown.id } else { @history.fresh_id(@desk) }
  open_day(Draft { id, day: logged, dating: :chosen(logged_on), origin: entry })
}

pub action log_day(is_move: Bool = false) {
  overlap if running

  (draft, elsewhere) = (@desk.shown().with_fixed_date(calendar.today), @logged_elsewhere)
  entry = draft.entry(calendar.today)
  calendar.refresh()
  change = log.add(entry, calendar.today, if is_move { elsewhere } else { none }) else return

  follow_logbook(it => it.mark_logged(entry))
  if not await log.offer_undo(change) { return }

  // Undo mustn't take it for any day that's on the desk, or has been.
  unlogged = Draft { ..draft, id: @history.fresh_id(@desk) }

  // A move or a copy is offered again, even if she has gone on to another day.
  if elsewhere is not none and @desk.shown().origin != entry {
    open_day(unlogged)
  } else {
    follow_logbook(it => it.take_back(unlogged, log.book, calendar.today))
  }
}

pub fn set_date(chosen: Date) { change_details(it => it.choose_date(chosen)) }

pub fn set_extra_miles(miles: ExtraMiles) {
  // Another tab may have removed the last stop while she was typing.
  if @day.stops.is_empty() { return }
  var changed = copy @day
  changed.set_extra_miles(miles)
  change_details(it => put_day(edit it, changed))
}

pub fn discard(unwanted: Draft) {
  @history.note_discarded(unwanted)
  change_details(it => it.discard(unwanted, log.book, calendar.today))
}

// An example has a year of its own, so playing with it leaves her logbook alone.
pub live opening_miles = @trial?.miles_before else log.book.opening_miles(tax_year(@date))

pub fn set_opening_miles(miles: YearMiles) {
  shown = @trial else return log.set_opening_miles(tax_year(@date), miles)
  change_details(it => it.trial = Trial { ..shown, miles_before: miles })
}

pub fn set_fuel(fuel: Fuel) {
  shown = @trial else return fleet.change_policy(it => it.fuel = fuel)
  change_details(it => it.trial = Trial { ..shown, fuel })
}

pub fn answer(given: Answer) {
  asked = @open_interview else return
  var changed = copy @day
  next = asked.hear(given, edit changed)
  if changed != @day { set_day(changed) }
  asking.ask(next)
}

pub fn remove_stop(at: Size) {
  var changed = copy @day
  changed.remove(at)
  still_asking(() => set_day(changed))
}

pub fn move_stop(from: Size, to: Size) {
  var changed = copy @day
  changed.move(from, to)
  still_asking(() => set_day(changed))
}
