// A day of her own that she's working on, whether it's on the screen or waiting.
import time { Date }
import ./rules/day { Day }
import ./rules/logbook { Entry, Logbook }

// How a day came by its date. Until it has one, it's taken to be today.
pub type Dating = undated | by_stop(Date) | chosen(Date)

pub fn Dating.date(self) -> Date? {
  match self {
    :undated => none
    :by_stop(date) | :chosen(date) => date
  }
}

// Its `id` tells it from her other drives, through any change but being emptied and told afresh.
// `origin` is the logbook's entry for it, as of when she last logged or opened it.
pub data Draft { id: Int, day: Day = Day(), dating: Dating = :undated, origin: Entry? = none }

pub fn Draft.date(self, today: Date) -> Date { @dating.date() else today }

pub fn Draft.entry(self, today: Date) -> Entry { Entry { date: @date(today), day: @day } }

// The same day, as if she had chosen the date that it shows.
pub fn Draft.with_fixed_date(self, today: Date) -> Draft {
  Draft { ..self, dating: :chosen(@date(today)) }
}

// Where the logbook still has this day, if that's under another date.
pub fn Draft.logged_elsewhere(self, book: Logbook, today: Date) -> Entry? {
  origin = try @origin
  if origin.date != @date(today) and book.has(origin) { origin } else { none }
}
