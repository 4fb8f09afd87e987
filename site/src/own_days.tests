import test_tabs { BrowserTab, css, role }
import ./driver {
  add_job, click_each, has_map, log_day_at, logged_days, open_day_in_sample, stop_names,
  tell_day_at, verdict,
}
import ./own_driver {
  add_place, asked_for, give, open_day_in_her_table, open_job_at_acme, refusals, tell_nursery_run,
}

with test_tabs

fn has_figures(tab: BrowserTab) -> Bool { tab.count(css(".verdict, .sum, .strip, .journeys")) > 0 }

test "a day at one of her places is priced by her own commute, and examples by the sample's" {
  tab = open_job_at_acme(date: "2027-03-01")
  expect asked_for(tab) == [] and verdict(tab) == "£7.20: 40 + 20 + 0 = 60" and not has_map(tab)
  reason = "Acme is a temporary workplace. Taking your usual 10-mile commute off the 30 miles leaves 20 for business."
  expect tab.texts(css(".journeys p")) == [reason, reason]
  tab.click("Copy with the reasons")
  expect tab.copied()?.contains("Home → Acme: {reason}") == true

  click_each(tab, ["Log this day", "Policy"])
  expect tab.has_text(css("main"), "That's 10 miles, or 13 on a sample day.")
  click_each(tab, ["Pay the shorter distance", "The day"])
  expect verdict(tab) == "£8.64: 48 + 12 + 0 = 60" and logged_days(tab) == ["Mon 1 Mar 2027: £8.64"]
  click_each(tab, ["Policy", "Go back to the sample", "The day", "Examples", "Lunch on the way"])
  expect verdict(tab).starts_with("£6.12") and has_map(tab)
}

test "she's asked for just the missing legs, and each answer is remembered" {
  tab = open_day_in_her_table()
  tell_nursery_run(tab)
  expect asked_for(tab) == ["Acme to Nursery", "Nursery to Crane", "Acme to Crane"]
  expect tab.count(css(".missing small")) == 1
  expect tab.has_text(css(".missing .asked-for:last-child"), "You didn't drive this.")
  give(tab, "Acme to Nursery", "28")
  give(tab, "Nursery to Crane", "23")
  tab.reload()
  expect asked_for(tab) == ["Acme to Crane"]
  expect not has_figures(tab) and tab.is_disabled("Log this day")

  give(tab, "Acme to Crane", "9")
  expect has_figures(tab) and verdict(tab) == "£7.92: 44 + 20 + 42 = 106"
  expect tab.texts(css(".strip strong")) == ["106 miles", "64 miles"]
  expect tab.texts(css(".strip .passed"))
    == ["Home → Acme → Nursery → Crane → Home", "Home → Acme → Crane → Home"]
  tab.click("Company fuel card")
  expect verdict(tab) == "£9.30: 44 + 20 + 42 = 106"
  click_each(tab, ["I buy the fuel", "Remove stop 2, Nursery"])
  expect verdict(tab) == "£7.92: 44 + 20 + 0 = 64"

  tab.click("Start a new day")
  for site in ["Crane", "Acme"] { add_job(tab, site) }
  expect asked_for(tab) == [] and verdict(tab) == "£7.92: 44 + 20 + 0 = 64"
}

test "what's missing follows each change to the stops, and the day can wait" {
  tab = open_day_in_her_table()
  tell_nursery_run(tab)
  tab.focus(css(".stops li:first-child > button"))
  for key in ["space", "down", "space"] { tab.press(key) }
  expect asked_for(tab) == ["Nursery to Acme", "Acme to Crane"]
  expect tab.texts(css(".drive span")) == ["3 miles", "Miles needed", "Miles needed", "25 miles"]
  click_each(tab, ["Add a stop on the way home", "Acme", "An errand or a break"])
  expect asked_for(tab) == ["Nursery to Acme", "Acme to Crane"]
  click_each(tab, ["Home, and that was the day", "Remove stop 1, Nursery"])
  expect asked_for(tab) == ["Acme to Crane"]
  click_each(tab, ["Change stop 2, Crane", "Back", "Nursery", "An errand or a break"])
  expect asked_for(tab) == ["Acme to Nursery"]

  click_each(tab, ["Start a new day", "Go back to Mon 1 Mar 2027"])
  expect stop_names(tab) == ["Acme", "Nursery", "Acme"] and asked_for(tab) == ["Acme to Nursery"]
}

test "a distance that makes a short cut either way is refused, and one that's equal isn't" {
  tab = open_day_in_her_table()
  add_job(tab, "Acme")
  click_each(tab, ["Nursery", "School run or family"])
  give(tab, "Acme to Nursery", "26")
  expect refusals(tab) == [
    "That would make a short cut. Home to Acme would be 29 miles by way of Nursery, but 30 miles direct.",
  ]
  give(tab, "Acme to Nursery", "33")
  expect refusals(tab) == [
    "That would make a short cut. Acme to Nursery would be 32 miles by way of Office, but 33 miles direct.",
  ]
  click_each(tab, ["Distances", "The day"])
  expect tab.value("Acme to Nursery") == "33"
  miles = each(27, 32)
  give(tab, "Acme to Nursery", "{miles}")
  expect verdict(tab) == "£7.20: 40 + 20 + {miles - 27} = {33 + miles}"
}

test "a day's table is chosen before its first stop, and hers can be set up there" {
  tab = open_day_in_sample()
  expect has_map(tab)
  tab.click("My own places")
  give(tab, "Home to Office", "10")
  click_each(tab, ["Office", "A meeting or a job"])
  expect verdict(tab) == "£0.00: 0 + 20 + 0 = 20"
    and tab.count(role(:button, "The sample county")) == 0
  click_each(tab, ["Home, and that was the day", "Log this day", "Start a new day"])
  expect not has_map(tab)

  // The same answers in the sample county are a different day.
  click_each(tab, [
    "The sample county",
    "Office",
    "A meeting or a job",
    "Home, and that was the day",
  ])
  expect verdict(tab) == "£0.00: 0 + 26 + 0 = 26" and tab.is_enabled("Replace it with this")
  tab.click("Start a new day")
  expect not has_map(tab)
}

test "the table that she chose stays with its day, and doesn't pass to the next" {
  tab = open_day_in_her_table()
  tab.click("The sample county")
  tab.reload()
  expect has_map(tab)
  add_job(tab, "Kestrel Foods")
  tab.click("Remove stop 1, Kestrel Foods")
  expect has_map(tab)
  tell_day_at(tab, "Kestrel Foods")
  tab.click("Start a new day")
  expect not has_map(tab)
  tab.click("Go back to Mon 1 Mar 2027")
  expect has_map(tab) and verdict(tab) == "£7.56: 42 + 26 + 0 = 68"
}

test "setting up her table doesn't take over a sample stop that's half told" {
  tab = open_day_in_sample()
  click_each(tab, ["Kestrel Foods", "Distances"])
  give(tab, "Home to Office", "10")
  click_each(tab, ["The day", "A meeting or a job", "Now and then"])
  expect verdict(tab) == "£7.56: 42 + 26 + 0 = 68"
}

test "an unlogged day that has outlasted her table has no figures, and can be mended" {
  tab = open_job_at_acme(date: "2027-03-01")
  tab.store(:unsent, "logbook", "[")
  tab.reload()
  expect stop_names(tab) == ["Unknown place"] and not has_figures(tab)
  tab.click("Distances")
  give(tab, "Home to Office", "10")
  tab.click("The day")
  expect tab.is_visible("A stop is at a place that isn't in your table. Change it, or remove it.")
  click_each(tab, ["Change stop 1, Unknown place", "Back", "Office", "A meeting or a job"])
  expect verdict(tab) == "£0.00: 0 + 20 + 0 = 20"
}

test "the logbook marks the sample's days, once she has a table" {
  tab = open_day_in_sample()
  log_day_at(tab, "Kestrel Foods", "2027-02-22")
  tab.click("Logbook")
  expect tab.texts(css("td.wrap")) == ["Kestrel Foods"]
  tab.click("Distances")
  give(tab, "Home to Office", "10")
  add_place(tab, "Kestrel Foods", "30", "24")
  tab.click("The day")
  log_day_at(tab, "Kestrel Foods", "2027-02-23")
  tab.click("Logbook")
  expect tab.texts(css("td.wrap")) == ["Kestrel Foods", "Kestrel Foods Sample"]
  expect tab.texts(css("td strong")) == ["£7.20", "£7.56"]
}

test "nothing that's pressed at random breaks a day of her own, or what's saved" {
  set_time_limit(3m)
  tab = open_day_in_her_table()
  log_day_at(tab, "Acme", "2027-02-22")
  tell_nursery_run(tab)
  if each(false, true) { click_each(tab, ["Distances", "Open Acme"]) }
  tab.set_frame_rate(4)
  tab.run_random_steps(60)
  tab.reload()
  expect tab.stored_keys(:local).is_empty() and tab.count(css(".lost")) == 0
}
