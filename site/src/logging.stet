// Putting her day in the logbook, and what becomes of it if she presses "Undo that".
import ./calendar
import ./current
import ./draft { Draft }
import ./log
import ./switching
import ./workspace

pub action log_day(is_move: Bool = false) {
  overlap if running

  draft = workspace.desk.shown().with_fixed_date(calendar.today)
  (entry, elsewhere) = (draft.entry(calendar.today), current.logged_elsewhere)
  calendar.refresh()
  change = log.add(entry, calendar.today, if is_move { elsewhere } else { none }) else return
  workspace.follow_logbook(it => it.mark_logged(entry))
  if not await log.offer_undo(change) { return }

  // Undo mustn't take it for any day that's on the desk, or has been.
  unlogged = Draft { ..draft, id: workspace.fresh_id() }

  // A move or a copy is offered again, even if she has gone on to another day.
  if elsewhere is not none and workspace.desk.shown().origin != entry {
    switching.open_day(unlogged)
  } else {
    workspace.follow_logbook(it => it.take_back(unlogged, log.book, calendar.today))
  }
}
