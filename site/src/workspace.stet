// The desk, which is saved in the browser, and its history. Every change to it comes through here.
import storage
import ./asking
import ./calendar
import ./desk { Desk, Trial }
import ./draft { Draft }
import ./history { History }
import ./log
import ./rules/day { Day }
import ./saving { lasting_slot }

live earlier = storage.slot("desk", Desk(Trial(:school_run)).to_saved())
live saved = lasting_slot("desk", @earlier, on.outside_change: forget_own_steps())

var history = History()

pub live desk = Desk.from_saved(@saved.value)
pub live is_unreadable = @saved.is_unreadable
pub live can_undo = @history.can_undo()
pub live can_redo = @history.can_redo()

fn save(changed: Desk) { @saved.set(changed.to_saved()) }

fn desk_after(make_change: fn(edit Desk)) -> Desk {
  var changed = copy @desk
  make_change(edit changed)
  changed
}

// One step for Undo, which leaves the open question as it is.
pub fn change(make_change: fn(edit Desk)) {
  changed = desk_after(make_change)
  calendar.refresh()  // Or a day that's told just after midnight would seem to be in the future.
  if changed == @desk { return }
  @history.record(@desk)
  save(changed)
}

// A step that puts other stops or places on the screen, and so ends the open question.
pub fn switch(make_change: fn(edit Desk)) {
  change(make_change)
  asking.end()
}

// A change that only follows the logbook isn't a step for Undo.
pub fn follow_logbook(make_change: fn(edit Desk)) { save(desk_after(make_change)) }

// Gives new answers to the example if there is one, and otherwise to her own day.
pub fn set_day(changed: Day) {
  change(it => {
    if edit it.trial is some(trial) {
      trial.day = changed
    } else {
      it.change_day(changed, calendar.date_now(), @history.fresh_id(it))
    }
  })
}

pub fn discard(unwanted: Draft) {
  @history.note_discarded(unwanted)
  change(it => it.discard(unwanted, log.book, calendar.today))
}

pub fn fresh_id() -> Int { @history.fresh_id(@desk) }

pub fn undo() {
  if @history.undo(@desk, log.book, calendar.today) is some(step) { save(step) }
}

pub fn redo() {
  if @history.redo(@desk, log.book, calendar.today) is some(step) { save(step) }
}

// Once another tab has changed the desk, an Undo here would erase its work.
fn forget_own_steps() {
  asking.end()
  @history.forget_steps()
}
