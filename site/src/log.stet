// Her logbook and her own table, which are saved in the browser.
import storage
import time { Date }
import widgets/toasts
import ./rules/distances { ShortCut }
import ./rules/logbook { Change, Entry, Logbook }
import ./rules/names { Names }
import ./rules/names { NameProblem }
import ./rules/own_table { OutOfDate, TableChange }
import ./rules/policy { YearMiles }
import ./words

// Only the area `:unsent` outlasts a browser that's killed. Earlier releases saved in the ordinary
// one, so what's there stands until the first change, and is never written again.
live earlier = storage.slot("logbook", Logbook())
live saved = storage.slot("logbook", @earlier.value, area: :unsent)

pub live book = @saved.value
pub live names = @book.own.names
pub live own_distances = @book.own.distances
pub live is_set_up = @book.own.is_set_up()
pub live is_unreadable = @saved.is_unreadable or (@saved.found is none and @earlier.is_unreadable)

pub fn set_opening_miles(year: Int, miles: YearMiles) {
  @saved.change(it => it.set_opening_miles(year, miles))
}

pub fn add(entry: Entry, today: Date, moved_from: Entry?) -> Change? {
  @saved.change(it => it.log(entry, today, moved_from))
}

pub action remove(date: Date) {
  overlap if running

  _ = await offer_undo(@saved.change(it => it.remove(date)))
}

// Says what was done, and returns true if she takes it back.
pub fn offer_undo(change: Change) -> Bool {
  done: Text = match (change.moved, change.before, change.after) {
    (some(moved), _, _) => "Moved {words.date(moved.date)} to"
    (_, _, none) => "Removed"
    (_, none, _) => "Logged"
    else => "Replaced"
  }

  is_pressed = await toasts.show_with_button("{done} {words.date(change.date)}.", "Undo that")
  is_pressed and @saved.change(it => it.undo(change))
}

pub type Refusal = name(NameProblem) | short_cut(ShortCut) | out_of_date

pub fn change_table(change: TableChange) -> Refusal? {
  @saved.change(it => it.change_table(change)) catch problem {
    return match problem {
      NameProblem(name) => :name(name)
      ShortCut(found) => :short_cut(found)
      OutOfDate(_) => :out_of_date
    }
  }

  none
}
