// The desk as every release has saved it, with the day on the screen spread over fields of its own.
part of desk

import json { Json }

pub data SavedDraft { date: Date, day: Day, id: Int = 0, origin: Entry? = none }

pub data SavedDesk {
  own_day: Day,
  date: Date? = none,
  is_dated_by_stop: Bool = false,
  source: Source? = none,
  id: Int = 0,
  origin: Entry? = none,
  trial: Trial?,
  set_aside: List<SavedDraft> = [],
}

pub SavedDesk is Json

pub fn Desk.to_saved(self) -> SavedDesk {
  shown = @shown()
  SavedDesk {
    own_day: shown.day,
    date: shown.dating.date(),
    is_dated_by_stop: shown.dating is :by_stop(_),
    source: @source,
    id: shown.id,
    origin: shown.origin,
    trial: @trial,
    set_aside: @set_aside().map(it => {
      date = it.dating.date() else panic("a day that waits has a date")
      SavedDraft { date, day: it.day, id: it.id, origin: it.origin }
    }),
  }
}

pub fn Desk.from_saved(saved: SavedDesk) -> Desk {
  dating: Dating = match saved.date {
    none => :undated
    some(date) if saved.is_dated_by_stop => :by_stop(date)
    some(date) => :chosen(date)
  }

  var drafts: List<Draft> = [
    Draft { id: saved.id, day: saved.own_day, dating, origin: saved.origin },
  ]
  for it in saved.set_aside {
    drafts.push(Draft { id: it.id, day: it.day, dating: :chosen(it.date), origin: it.origin })
  }

  // The first releases saved no ids or origins. If the logbook has such a desk's day, it's taken to
  // be the one that she logged.
  if saved.id == 0 {
    for at in 0..drafts.size { drafts[at].id = at + 1 }
    drafts[0].origin = saved.date.map(date => Entry { date, day: saved.own_day })
  }

  Desk { drafts, source: saved.source, trial: saved.trial }
}
