import test_tabs { BrowserTab, css }
import ../driver { logged_days, verdict }
import ../own_driver { start_her_day, tell_day }

with test_tabs

fn open_job_at_acme() -> BrowserTab {
  tab = start_her_day()
  tell_day(tab, "Acme")
  tab
}

// Whether all of it is on a screen of 390 by 800.
fn is_in_view(tab: BrowserTab, target: Str) -> Bool {
  box = tab.bounding_box(target)
  box.x >= 0.0 and box.y >= 0.0 and box.x + box.width <= 390.0 and box.y + box.height <= 800.0
}

fn is_reason_in_view(tab: BrowserTab, reason: Str) -> Bool {
  notice = css(".toast", showing: reason)
  tab.count(notice) == 1 and is_in_view(tab, notice)
}

test "she's told of a refused rate, though she has left its screen" {
  tab = open_job_at_acme()
  tab.click("Policy")
  tab.type("Up to the threshold", "13.5")
  tab.click("The day")
  expect verdict(tab) == "£7.20: 40 + 20 + 0 = 60"
  expect tab.has_text(
    css("body"),
    "Up to the threshold: “13.5” wasn't used. Give a whole number from 0 to 999.",
  )
}

test "on a phone, the reason for refusing her extra miles is in view after her next press" {
  press = each("Log this day", "Start a new day", "Logbook")
  tab = open_job_at_acme()
  tab.resize(390, 800)
  tab.type("Extra miles", "2.5")
  tab.click(press)
  expect is_reason_in_view(
    tab,
    "Extra miles: “2.5” wasn't used. Give a whole number from 0 to 999.",
  )
  match press {
    "Log this day" => {
      expect is_in_view(tab, "Undo that") and logged_days(tab) == ["Mon 1 Mar 2027: £7.20"]
      tab.click("Undo that")
    }
    "Start a new day" => expect tab.is_visible("Where did you go first?")
    else => expect tab.is_visible("Your logbook")
  }
}
