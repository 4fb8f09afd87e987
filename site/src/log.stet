// Her logbook and her own table, which are saved in the browser.
import storage
import time { Date }
import widgets/toasts
import ./rules/distances { Distance, ShortCut }
import ./rules/logbook { Change, Entry, Logbook }
import ./rules/names { NameProblem }
import ./rules/own_table { Correction, OutOfDate, TableChange, TableRefusal }
import ./rules/policy { YearMiles }
import ./saving { lasting_slot }
import ./table_words
import ./words

live earlier = storage.slot("logbook", Logbook())
live saved = lasting_slot("logbook", @earlier)

pub live book = @saved.value
pub live names = @book.own.names
pub live own_distances = @book.own.distances
pub live is_set_up = @book.own.is_set_up()
pub live is_unreadable = @saved.is_unreadable

pub fn set_opening_miles(year: Int, miles: YearMiles) {
  @saved.change(it => it.set_opening_miles(year, miles))
}

pub fn add(entry: Entry, today: Date, moved_from: Entry?) -> Change? {
  @saved.change(it => it.log(entry, today, moved_from))
}

pub action remove(date: Date) {
  overlap if running

  _ = await offer_undo(@saved.change(it => it.remove(date)))
}

// Says what was done, and returns true if she takes it back.
pub fn offer_undo(change: Change) -> Bool {
  done: Text = match (change.moved, change.before, change.after) {
    (some(moved), _, _) => "Moved {words.date(moved.date)} to"
    (_, _, none) => "Removed"
    (_, none, _) => "Logged"
    else => "Replaced"
  }

  is_pressed = await toasts.show_with_button("{done} {words.date(change.date)}.", "Undo that")
  is_pressed and @saved.change(it => it.undo(change))
}

fn refusal_of(attempt: fn() fails NameProblem | ShortCut | OutOfDate) -> TableRefusal? {
  attempt() catch problem {
    return match problem {
      NameProblem(name) => :name(name)
      ShortCut(found) => :short_cut(found)
      OutOfDate(_) => :out_of_date
    }
  }

  none
}

pub fn change_table(change: TableChange) -> TableRefusal? {
  refusal_of(() => @saved.change(it => it.change_table(change)))
}

pub fn correct(corrected: List<Distance>) -> TableRefusal? {
  refusal_of(() => offer_to_undo_correction(@saved.change(it => it.correct(corrected))))
}

action offer_to_undo_correction(done: Correction) {
  overlap if running

  if not await toasts.show_with_button(table_words.corrected(@names, done.after), "Undo that") {
    return
  }

  refusal = refusal_of(() => @saved.change(it => it.undo_correction(done))) else return
  toasts.show(
    "That wasn't undone. {table_words.refusal(@names, refusal)}",
    kind: :error,
    duration: 20s,
  )
}
