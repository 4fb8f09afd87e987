// Her logbook, which is saved in the browser.
import storage
import time { Date }
import widgets/toasts
import ./rules/day { Day }
import ./rules/logbook { Logbook }
import ./rules/policy { YearMiles }
import ./words

// Only the area `:unsent` outlasts a browser that's killed. Earlier releases saved in the ordinary
// one, so what's there stands until the first change, and is never written again.
live earlier = storage.slot("logbook", Logbook())
live saved = storage.slot("logbook", @earlier.value, area: :unsent)

pub live book = @saved.value
pub live is_unreadable = @saved.is_unreadable or (@saved.found is none and @earlier.is_unreadable)

pub fn set_opening_miles(year: Int, miles: YearMiles) {
  @saved.change(it => it.set_opening_miles(year, miles))
}

// Logs a day, or with none takes the date out, and offers to undo that.
pub action set_day(date: Date, day: Day?) {
  overlap if running

  before = @saved.change(it => {
    found = it.day_on(date)
    it.set_day(date, day)
    found
  })

  verb = if day is none { "Removed" } else if before is none { "Logged" } else { "Replaced" }
  if await toasts.show_with_button("{verb} {words.date(date)}.", "Undo that") {
    // If the date has been changed again since, the newer change stands.
    @saved.change(it => if it.day_on(date) == day { it.set_day(date, before) })
  }
}
