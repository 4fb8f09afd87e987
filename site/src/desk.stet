// What she's working on, which isn't in the logbook until she logs it.
import json { Json }
import time { Date }
import ./examples { Example }
import ./rules/day { Day }
import ./rules/logbook { Entry, Logbook }
import ./rules/policy { Fuel, YearMiles }

// An example, with whatever has been changed in it. It has no `fuel` until she presses the switch.
pub data Trial { example: Example, day: Day, miles_before: YearMiles, fuel: Fuel? = none }

// An example lies on top of her own day, so looking at one never loses her answers. Until her day
// has a stop or she chooses a date, it has none, and is taken to be today.
// `set_aside` has the unlogged days that she left to open another.
pub data Desk { own_day: Day, date: Date? = none, trial: Trial?, set_aside: List<Entry> = [] }
pub Desk is Json

// Every day of her own that's on the desk.
spec fn Desk.days(self, today: Date) -> [Entry] {
  @set_aside + [Entry { date: @date else today, day: @own_day }]
}

pub fn Desk.open(edit self, chosen: Entry, book: Logbook, today: Date) {
  claim @own_day == chosen.day and @date == chosen.date and @trial is none

  // Looking at one day never loses the answers of another.
  claim every entry in (old self).days(today) {
    entry.day.stops.is_empty() or book.has(entry) or @days(today).has(entry)
  }

  @set_aside.push(Entry { date: @date else today, day: @own_day })
  @set_aside.retain(it => it != chosen and not it.day.stops.is_empty() and not book.has(it))
  (@own_day, @date, @trial) = (chosen.day, chosen.date, none)
}
