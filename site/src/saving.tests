import test_tabs { BrowserTab, css, open_blank_tab, role }
import ./driver {
  buttons, click_each, everything_saved, log_day_at, open_day_in_sample, set_field, tell_day_at,
  tell_school_run, verdict,
}
import ./old_saves { old_day, old_logbook }
import ./own_driver { open_day_in_her_table }

with test_tabs

// A test can't kill its browser, so this does what that would. A killed browser can lose a minute's
// writes, except in the area `:unsent` (stet doc page.StorageArea).
fn crash(tab: BrowserTab) {
  for key in tab.stored_keys(:local) { tab.store(:local, key, none, is_heard: false) }
  tab.reload()
}

test "a day that's just been logged outlasts a browser that's killed" {
  tab = open_day_in_sample()
  log_day_at(tab, "Kestrel Foods", "2027-01-08")
  crash(tab)
  tab.click("Logbook")
  expect tab.texts(css("td strong")) == ["£7.56"]
}

test "a killed browser loses nothing, whatever was changed" {
  tab = open_day_in_sample()
  log_day_at(tab, "Kestrel Foods", "2027-01-08")
  tell_school_run(tab)
  set_field(tab, "Earlier business miles, not in your logbook", "9950")
  click_each(tab, ["Policy", "Deduct nothing"])
  set_field(tab, "Beyond the threshold", "10")
  tab.reload()
  before = tab.screen()
  crash(tab)
  expect tab.screen() == before and verdict(tab) == "£3.60: 36 + 13 + 5 = 54"
}

test "what an earlier release saved is still there, and can be added to" {
  tab = open_blank_tab()
  tab.store(:local, "policy", `{"first_rate":45}`)
  tab.store(:local, "logbook", old_logbook("2027-01-04"))
  tab.store(:local, "desk", "\{\"own_day\":{old_day},\"date\":\"2027-01-05\"\}")
  tab.visit("/")
  expect verdict(tab) == "£18.90: 42 + 26 + 0 = 68"
  click_each(tab, ["Gran's on the map", "School run or family", "Home, and that was the day"])
  click_each(tab, ["Log this day", "Policy", "Deduct nothing"])
  tab.reload()
  expect verdict(tab) == "£30.60: 68 + 0 + 12 = 80"
  tab.click("Logbook")
  expect tab.texts(css("td strong")) == ["£30.60", "£30.60"] and tab.count(css(".lost")) == 0
}

test "a policy that an earlier release left unreadable is warned of until she sets one" {
  unreadable = `{"first_rate":-5}`
  tab = open_day_in_her_table()
  tab.store(:local, "policy", unreadable)
  tab.reload()
  expect tab.texts(css(".lost"))
    == ["Your saved policy couldn't be read, so the sample is being used."]
  tab.click("Policy")
  set_field(tab, "Up to the threshold", "20")
  expect tab.count(css(".lost")) == 0
  tab.reload()
  expect tab.count(css(".lost")) == 0 and tab.stored(:local, "policy") == unreadable
  tell_day_at(tab, "Acme")
  expect verdict(tab) == "£8.00: 40 + 20 + 0 = 60"
}

test "whatever a button does to her saved work can be undone" {
  set_time_limit(4m)
  (screen, one_of_its_buttons) = each(
    ("The day", "Discard Mon 1 Mar 2027"),
    ("Logbook", "Remove Fri 8 Jan 2027"),
    ("Policy", "Go back to the sample"),
  )
  tab = open_day_in_sample()
  log_day_at(tab, "Kestrel Foods", "2027-01-08")
  tell_school_run(tab)
  click_each(tab, ["Logbook", "Open Fri 8 Jan 2027", "Gym on the map", "An errand or a break"])
  click_each(tab, ["Policy", "Deduct nothing"])
  tab.reload()
  tab.click(screen)
  (before, labels) = (everything_saved(tab), buttons(tab))
  expect labels.has(one_of_its_buttons)

  // The way back from the fuel card is the button beside it.
  for label in labels.filter(it => it != "Company fuel card") {
    tab.click(role(:button, label))
    if everything_saved(tab) != before {
      tab.click(if tab.is_visible("Undo that") { "Undo that" } else { "Undo" })
    }

    expect (label, everything_saved(tab)) == (label, before)
    tab.reload()
    tab.click(screen)
  }
}
