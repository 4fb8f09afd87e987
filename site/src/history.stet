// The steps that the Undo and Redo above the stops go through. Each is a whole desk.
import time { Date }
import extra/undo
import ./desk { Desk }
import ./draft { Draft }
import ./rules/logbook { Logbook }

// No day in any of the steps has an id above `highest_id`. `discarded` has the days that she has
// thrown away, which Redo may throw away again.
pub type History {
  steps: undo.History<Desk> = undo.History<Desk>.new(),
  highest_id: Int = 0,
  discarded: List<Draft> = [],
}

pub fn History.new() -> History { History {} }

pub fn History.can_undo(self) -> Bool { @steps.can_undo() }

pub fn History.can_redo(self) -> Bool { @steps.can_redo() }

// Undo tells her drives apart by their ids, so a new one's is neither on the desk nor in any step.
pub fn History.fresh_id(edit self, desk: Desk) -> Int {
  claim not desk.has_id(result) and result > old @highest_id

  @highest_id = max(@highest_id, desk.highest_id()) + 1
  @highest_id
}

pub fn History.record(edit self, before: Desk) {
  @highest_id = max(@highest_id, before.highest_id())
  @steps.record(before)
}

pub fn History.note_discarded(edit self, draft: Draft) { @discarded.push(draft) }

pub fn History.forget_steps(edit self) { @steps.clear() }

// The desk to go back to. No waiting day is lost, but the one on the screen may be, since this may
// be the step that began it.
pub fn History.undo(edit self, latest: Desk, book: Logbook, today: Date) -> Desk? {
  var step = copy latest
  if not @steps.undo(edit step) { return none }
  step.catch_up(latest, latest.waiting(book, today), book, today)
  step
}

// The desk to go on to. No day is lost, unless she had discarded it.
pub fn History.redo(edit self, latest: Desk, book: Logbook, today: Date) -> Desk? {
  var step = copy latest
  if not @steps.redo(edit step) { return none }
  wanted = latest.waiting(book, today).filter(it => not @discarded.has(it)) + [latest.shown()]
  step.catch_up(latest, wanted, book, today)
  step
}
