// Today's date, by the device's clock.
import locale
import time { Date }

// This can be a minute behind, and more just after the device has slept.
pub var today = date_now()

pub fn date_now() -> Date { locale.local_date(Clock.now()) else time.date(Clock.now()) }

pub fn refresh() { @today = date_now() }

// The page may be left open for days.
task follow_the_clock {
  loop {
    await sleep(1m)
    refresh()
  }
}
