import test_tabs { BrowserTab, css, open_tab, wait }
import ../driver {
  click_each, everything_saved, logged_days, open_day_in_sample, set_field, tell_day_at, verdict,
}
import ../own_driver { open_job_at_acme }

with test_tabs

// Whether all of it is on a screen of 390 by 800.
fn is_in_view(tab: BrowserTab, target: Str) -> Bool {
  box = tab.bounding_box(target)
  box.x >= 0.0 and box.y >= 0.0 and box.x + box.width <= 390.0 and box.y + box.height <= 800.0
}

fn is_reason_in_view(tab: BrowserTab, reason: Str) -> Bool {
  notice = css(".toast", showing: reason)
  tab.count(notice) == 1 and is_in_view(tab, notice)
}

test "she's told of a refused rate, though she has left its screen" {
  tab = open_job_at_acme()
  tab.click("Policy")
  tab.type("Up to the threshold", "13.5")
  tab.click("The day")
  expect verdict(tab) == "£7.20: 40 + 20 + 0 = 60"
  expect tab.has_text(
    css("body"),
    "Up to the threshold: “13.5” wasn't used. Give a whole number from 0 to 999.",
  )
}

test "on a phone, the reason for refusing her extra miles is in view after her next press" {
  press = each("Log this day", "Start a new day", "Logbook")
  tab = open_job_at_acme()
  tab.resize(390, 800)
  tab.type("Extra miles", "2.5")
  tab.click(press)
  expect is_reason_in_view(
    tab,
    "Extra miles: “2.5” wasn't used. Give a whole number from 0 to 999.",
  )
  match press {
    "Log this day" => {
      expect is_in_view(tab, "Undo that") and logged_days(tab) == ["Mon 1 Mar 2027: £7.20"]
      tab.click("Undo that")
    }
    "Start a new day" => expect tab.is_visible("Where did you go first?")
    else => expect tab.is_visible("Your logbook")
  }
}

test "whichever number is refused, the next screen says which and why, and nothing is saved" {
  set_time_limit(2m)
  earlier_miles = "Earlier business miles, not in your logbook"
  (way_there, label, most) = each(
    (["Policy"][..], "Up to the threshold", "999"),
    (["Policy"][..], "Beyond the threshold", "999"),
    (["Policy"][..], "Yearly threshold", "999,999"),
    (["Policy", "Company fuel card"][..], "Private fuel rate", "999"),
    (["Logbook"][..], earlier_miles, "999,999"),
    (["The day"][..], earlier_miles, "999,999"),
    (["The day"][..], "Extra miles", "999"),
    (["Examples", "The school run"][..], "Business miles before this day", "999,999"),
  )
  tab = open_day_in_sample()
  tab.resize(390, 800)
  tell_day_at(tab, "Kestrel Foods", date: "2027-03-01")
  click_each(tab, way_there)
  saved = everything_saved(tab)
  tab.type(label, "45p")
  tab.tap("Distances")
  expect tab.count(label) == 0 and everything_saved(tab) == saved
  expect is_reason_in_view(tab, "{label}: “45p” wasn't used. Give a whole number from 0 to {most}.")
}

fn notices(tab: BrowserTab) -> List<Text> {
  tab.texts(css(".toast")).map(it => "{it.cut_text(" wasn't used.").0}")
}

test "each field has one notice, until she gives it a good figure" {
  tab = open_tab("/")
  tab.click("Policy")
  for typed in ["13.5", "14,5"] { set_field(tab, "Up to the threshold", typed) }
  set_field(tab, "Yearly threshold", " ")
  set_field(tab, "Beyond the threshold", "twelve pence ".repeat(9))
  expect notices(tab).sorted() == [
    "Beyond the threshold: “twelve pence twelve …”",
    "Up to the threshold: “14,5”",
    "Yearly threshold: a blank",
  ]
  for label in ["Up to the threshold", "Beyond the threshold"] { set_field(tab, label, "20") }
  expect notices(tab) == ["Yearly threshold: a blank"]
}

test "the same mistake is reported again, whether its notice has gone or is about to" {
  later = each(21s, 19s)
  tab = open_tab("/")
  set_field(tab, "Extra miles", "2.5")
  wait(later)
  expect notices(tab).is_empty() == (later > 20s)
  set_field(tab, "Extra miles", "2.5")
  wait(10s)
  expect notices(tab) == ["Extra miles: “2.5”"]
}

// The field is left as the press begins, so the page has changed by the time that it ends.
fn press_slowly(tab: BrowserTab, target: Str, by_touch: Bool) {
  if by_touch { return tab.tap(target) }
  tab.hover(target)
  tab.pointer_down()
  wait(300ms)
  tab.pointer_up()
}

test "her press goes ahead, even if the notice comes up over its button" {
  tab = open_day_in_sample()
  tell_day_at(tab, "Kestrel Foods", date: "2027-03-01")
  tab.resize(390, 800)
  button = tab.bounding_box("Log this day")
  tab.resize(390, (button.y + button.height).to_int_clamped(0, 800) + 40)
  tab.type("Extra miles", "2.5")
  tab.scroll_by("Extra miles", 0.0, -5000.0)
  press_slowly(tab, "Log this day", each(false, true))
  expect tab.is_visible("Logged Mon 1 Mar 2027.")
  expect tab.bounding_boxes(css(".toast")).any(it => it.overlaps(button))
}

test "a refusal doesn't move Undo that from under her press" {
  tab = open_day_in_sample()
  tab.resize(390, 800)
  tell_day_at(tab, "Kestrel Foods", date: "2027-03-01")
  tab.click("Log this day")
  tab.type("Extra miles", "2.5")
  press_slowly(tab, "Undo that", each(false, true))
  expect notices(tab) == ["Extra miles: “2.5”"] and logged_days(tab) == []
}

test "a refusal doesn't move a button that's below its field from under her press" {
  tab = open_day_in_sample()
  tab.resize(390, 800)
  tell_day_at(tab, "Kestrel Foods", date: "2027-03-01")
  tab.type("Extra miles", "2.5")
  press_slowly(tab, "Copy with the reasons", each(false, true))
  expect notices(tab).has("Extra miles: “2.5”") and tab.copied() is not none
}
