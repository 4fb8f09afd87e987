// Her logbook, which is saved in the browser.
import storage
import time { Date }
import widgets/toasts
import ./rules/logbook { Change, Entry, Logbook }
import ./rules/policy { YearMiles }
import ./words

// Only the area `:unsent` outlasts a browser that's killed. Earlier releases saved in the ordinary
// one, so what's there stands until the first change, and is never written again.
live earlier = storage.slot("logbook", Logbook())
live saved = storage.slot("logbook", @earlier.value, area: :unsent)

pub live book = @saved.value
pub live is_unreadable = @saved.is_unreadable or (@saved.found is none and @earlier.is_unreadable)

pub fn set_opening_miles(year: Int, miles: YearMiles) {
  @saved.change(it => it.set_opening_miles(year, miles))
}

pub action add(entry: Entry, today: Date) {
  overlap if running

  change = @saved.change(it => it.log(entry, today)) else return
  await offer_undo(change)
}

pub action remove(date: Date) {
  overlap if running

  await offer_undo(@saved.change(it => it.remove(date)))
}

fn offer_undo(change: Change) {
  verb = if change.after is none {
    "Removed"
  } else if change.before is none {
    "Logged"
  } else {
    "Replaced"
  }

  if await toasts.show_with_button("{verb} {words.date(change.date)}.", "Undo that") {
    @saved.change(it => it.undo(change))
  }
}
