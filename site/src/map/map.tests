import test_tabs { BrowserTab, css, open_tab, role, wait }
import ../driver { click_each, question, stop_names }
import ../rules/roads { Road }

with test_tabs

// Whether a line of this class runs along a road, from one of its miles to another.
fn is_drawn(tab: BrowserTab, class: Str, from: Place, to: Place, start: F64, end: F64) -> Bool {
  road = Road { from, to }
  miles = F64(road.miles())
  path = geometry.curve_of(road).path(start: start / miles, end: end / miles)
  tab.count(css("path.{class}[d='{path}']")) == 1
}

test "the map colours each mile that was driven" {
  tab = open_tab("/")
  expect tab.count(css(".lane")) == 8
  expect is_drawn(tab, "use-commuting", :home, :market, 0.0, 8.0)
  expect is_drawn(tab, "use-commuting", :market, :pumps, 0.0, 5.0)
  expect is_drawn(tab, "use-business", :market, :pumps, 5.0, 13.0)
  expect is_drawn(tab, "use-business", :pumps, :school, 0.0, 10.0)
  expect is_drawn(tab, "use-private", :pumps, :school, 10.0, 12.0)
  expect is_drawn(tab, "use-private", :school, :office, 0.0, 3.0)
  expect is_drawn(tab, "use-business", :school, :office, 3.0, 8.0)
  expect is_drawn(tab, "use-commuting", :office, :home, 0.0, 13.0)
  expect tab.count(css(".not-taken")) == 1
    and is_drawn(tab, "not-taken", :pumps, :office, 0.0, 15.0)
  expect tab.texts(css(".marker.role-personal span:not(.disc)")) == ["2", "School"]
}

test "the map can leave the errands out, until another stop is added" {
  tab = open_tab("/")
  tab.click(role(:button, "Without errands"))
  expect tab.count(css(".lane")) == 5 and is_drawn(tab, "use-business", :pumps, :office, 0.0, 15.0)
  expect tab.texts(css(".stop-number")) == ["3", "1"]
  click_each(tab, ["Gym on the map", "An errand or a break"])
  expect tab.texts(css(".stop-number")) == ["3", "1", "2", "4"]
}

test "pressing a place on the map adds a stop, or corrects the one that's being asked about" {
  tab = open_tab("/")
  click_each(tab, ["Waterworks on the map", "Gym on the map"])
  expect question(tab) == "Why did you stop at the gym?"
  tab.click("An errand or a break")
  expect stop_names(tab) == ["Harlow Pumps", "School", "Office", "Gym"]
}

test "the replay paints and counts the miles as the car passes them" {
  tab = open_tab("/")
  tab.set_frame_rate(10)
  tab.click("Drive it")
  wait(2200ms)  // At 8 miles a second, it has passed 17.
  expect tab.texts(css(".odometer .miles-badge")) == ["4 business", "13 commuting", "0 private"]
  expect tab.count(css(".lane")) == 3 and tab.count(css(".car")) == 1
  wait(5s)
  expect tab.count(css(".lane")) == 8 and tab.count(css(".car")) == 0
}

test "the replay ends when it's stopped, or when the day changes under it" {
  tab = open_tab("/")
  tab.set_frame_rate(10)
  tab.click("Drive it")
  wait(6s)
  tab.click(each("Stop", "Remove stop 1, Harlow Pumps"))
  wait(100ms)
  expect tab.count(css(".car")) == 0 and tab.is_enabled("Drive it")
}
