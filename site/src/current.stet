// The day that's on the screen, and all that follows from it. Nothing here changes anything.
import ./asking
import ./calendar
import ./figures { figures_of }
import ./fleet
import ./log
import ./rules/day { Day, Source }
import ./rules/interview { Interview, about_next_stop }
import ./rules/journeys { total_of }
import ./rules/logbook { Entry, SiteAnswer, distances_for, tax_year }
import ./rules/needs
import ./rules/policy { Policy }
import ./workspace

live draft = workspace.desk.shown()

// If she's answering about a sample place when her own table is set up, that day stays the
// sample's.
live usual_source: Source = if log.is_set_up and not asking.is_about_sample_place {
  :own
} else {
  :sample
}

live own_day = if @draft.day.stops.is_empty() {
  Day(source: workspace.desk.source else @usual_source)
} else {
  @draft.day
}

pub live trial = workspace.desk.trial
pub live day = @trial?.day else @own_day
pub live distances = distances_for(log.own_distances, @day)
pub live date = @draft.date(calendar.today)
pub live policy = Policy { ..fleet.policy, fuel: @trial?.fuel else fleet.policy.fuel }
pub live miles_before: Size = @trial?.miles_before else log.book.miles_before(@policy, @date)
pub live opening_miles = @trial?.miles_before else log.book.opening_miles(tax_year(@date))
pub live waiting = workspace.desk.waiting(log.book, calendar.today)
pub live logged_elsewhere = @draft.logged_elsewhere(log.book, calendar.today)
pub live gaps = needs.gaps(@distances, @day.stops)
pub live figures = figures_of(@distances, @policy, @miles_before, @day)

// This changes when another day comes on the screen, but not when a day's answers do.
pub live day_key = @trial?.example.name else "{@draft.id}"

// A day with no stops always has its first question open.
pub live open_interview: Interview? = if asking.interview is none and @day.stops.is_empty() {
  about_next_stop(@day)
} else {
  asking.interview
}

// What she last said about the site that she's being asked about. An example has no past.
pub live reminder: SiteAnswer? = match @open_interview?.question {
  some(:how_often(site, _) | :how_long(site, _)) if @trial is none =>
    log.book.last_answer(site, @date)
  else => none
}

pub live no_longer_regular: List<SiteAnswer> = if @trial is none {
  log.book.no_longer_regular(Entry { date: @date, day: @day })
} else {
  []
}

// No proof reaches these values, so the page tests check, after every event, that the proved rules
// are handed the right values. The miles that are explained come to the figures in the answer.
tested claim if @figures is some(shown) {
  [shown.as_driven, shown.without_errands].all(
    drive => total_of(drive.trips.map(it => it.split) + [drive.extra]) == drive.statement.split
  )
}

// A day that's in the logbook is worth the same on both screens.
tested claim if @trial is none and log.book.day_on(@date) == @day {
  log.book.priced_year(fleet.policy, tax_year(@date)).days
    .any(it => it.entry.date == @date and it.statement == @figures?.as_driven.statement)
}

// The open question is about a stop that's there, or a place where one can go.
tested claim if asking.interview is some(open) {
  if open.is_change { open.at < @day.stops.size } else { open.at <= @day.stops.size }
}
