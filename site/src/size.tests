// The largest table that the page is meant for, on a phone.
import json
import test_tabs { BrowserTab, css, open_tab, role }
import time { Date }
import ./driver { click_each, verdict }
import ./own_driver { asked_for, give, refusals }
import ./rules/distances { Distance }
import ./rules/helpers { day_of, distance, errand, work }
import ./rules/places { Place }

with test_tabs

// It has 40 characters, and nowhere to break a line.
fn long_name(at: Int) -> Text { "{"W".repeat(36)}-{at.zero_pad(3)}" }

// The places lie along one road, which makes for the longest ways round. The office is at mile 10.
fn distances() -> List<Distance> {
  var all: List<Distance> = [distance(:home, :office, 10)]
  for at in 0..200 {
    all += [distance(:home, :own(at), 20 + at), distance(:office, :own(at), 10 + at)]
  }

  for step in 1..=4 {
    for at in 0..200 - step { all.push(distance(:own(at), :own(at + step), step)) }
  }

  all[..1000]
}

fn saved_place(place: Place) -> Text {
  match place {
    :own(at) => "\{\"own\":{at}\}"
    :home => `"home"`
    else => `"office"`
  }
}

fn open_large_logbook() -> BrowserTab {
  first = Date.read("2026-04-06") else panic("that's a date")
  days = List.filled_by(250, count => {
    at = count % 190
    stops = [work(:own(at)), errand(:own(at + 2)), work(:own(at + 1))]
    day = day_of(stops, source: :own, extra_miles: 999)
    "\"{first.plus_days(count) else panic("that's a date")}\":{json.encode(day)}"
  })

  places = List.filled_by(200, at => json.fill(`{"name":?}`, long_name(at)))
  given = distances().map(it => {
    (from, to) = (saved_place(it.leg.from), saved_place(it.leg.to))
    "\{\"leg\":\{\"from\":{from},\"to\":{to}\},\"miles\":{it.miles}\}"
  })

  own = "\{\"places\":[{places.join(",")}],\"distances\":[{given.join(",")}]\}"

  tab = open_tab("/")
  tab.store(:unsent, "logbook", "\{\"days\":\{{days.join(",")}\},\"own\":{own}\}")
  tab.reload()
  tab.click("Work out my own day")
  tab
}

fn add_job_by_typing(tab: BrowserTab, at: Int) {
  tab.type("Find a place", "w-{at.zero_pad(3)}")
  tab.press("enter")
  click_each(tab, ["A meeting or a job", "Now and then"])
}

fn fits(tab: BrowserTab) -> Bool {
  boxes = tab.bounding_boxes(css("main td, main button, main input, .toast, [role=option]"))
  not tab.overflows_horizontally(css("html"))
    and boxes.all(box => 0.0 <= box.x <= 340.0 - box.width)
}

test "200 places, 1,000 distances and 250 days work, and long names fit a phone" {
  set_time_limit(4m)
  tab = open_large_logbook()
  tab.resize(340, 700)
  expect tab.count(css(".tiles button")) == 12 and tab.is_enabled(long_name(59)) and fits(tab)
  tab.type("Find a place", "w-19")
  expect tab.count(role(:option)) == 10 and fits(tab)
  expect not tab.overflows_horizontally(css(".floating-panel"))
  for at in [150, 20] { add_job_by_typing(tab, at) }
  leg = "{long_name(150)} to {long_name(20)}"
  expect asked_for(tab) == [leg]
  give(tab, leg, "131")
  expect refusals(tab).size == 1 and fits(tab)
  give(tab, leg, "130")
  click_each(tab, ["Home, and that was the day", "Log this day"])
  expect verdict(tab) == "£38.40: 320 + 20 + 0 = 340" and fits(tab)
  tab.click("Logbook")
  expect tab.texts(css("td strong"))[0] == "£38.40" and fits(tab)
  tab.click("Download CSV")
  expect tab.downloads()[0].body.utf8_lossy().lines().count(it => it.ends_with(",999,Own")) == 250

  click_each(tab, ["Distances", "Open Home"])
  tab.type("Find a distance", "w-199")
  expect tab.count(css(".caption")) == 1 and not tab.overflows_horizontally(css("html"))
  tab.type("Home to {long_name(199)}", "218")
  tab.click("Save corrections")
  expect refusals(tab) == [] and not tab.overflows_horizontally(css("html"))
  tab.click("All your places")
  expect not tab.overflows_horizontally(css("html"))
    and not tab.overflows_horizontally(css(".own-places"))
}
