import test_tabs { TabStorageArea, css, open_tab }
import ./driver { click_each, open_day_in_sample, question, stop_names, tell_school_run, verdict }

with test_tabs

test "the first screen explains the sales engineer's claim" {
  tab = open_tab("/")
  expect tab.texts(css(".amount strong")) == ["£3.66"]
  expect tab.texts(css(".split-sum dt")) == ["Business", "Commuting", "Private", "Miles driven"]
  expect tab.texts(css(".split-sum dd")) == ["23", "26", "5", "54"]
  expect tab.texts(css(".journeys h3"))
    == ["Home → Harlow Pumps", "Harlow Pumps → Office", "Office → Home"]
  expect tab.texts(css(".journeys .miles-badge"))
    == ["8 business", "13 commuting", "15 business", "5 private", "13 commuting"]
  expect tab.texts(css(".journeys p")) == [
    "Harlow Pumps is a temporary workplace. Taking your usual 13-mile commute off the 21 miles leaves 8 for business.",
    "The 15 miles between two workplaces are business. Stopping at the school made the drive 20 miles, and the extra 5 miles are private.",
    "The office is a regular workplace, so the 13 miles between there and home are commuting.",
  ]
  expect tab.texts(css(".sum dt")) == [
    "15 miles of business at 18p",
    "8 miles of business beyond the year's first 10,000, at 12p",
    "Total to claim",
  ]
  expect tab.texts(css(".sum dd")) == ["£2.70", "£0.96", "£3.66"]
}

test "with a fuel card, the same day shows what's owed" {
  tab = open_tab("/")
  tab.click("Company fuel card")
  expect tab.texts(css(".amount span, .amount strong")) == ["For private fuel, you owe", "£4.65"]
  expect tab.texts(css(".sum dt"))
    == ["26 miles of commuting at 15p", "5 miles of private driving at 15p", "Total owed"]
  expect tab.texts(css(".sum dd")) == ["£3.90", "£0.75", "£4.65"]
}

test "she's asked about each stop in order" {
  tab = open_day_in_sample()
  expect question(tab) == "Where did you go first?" and tab.is_disabled("Home")
  tab.click("Harlow Pumps")
  expect question(tab) == "Why did you stop at Harlow Pumps?" and tab.is_focused(css("#question"))
  tab.click("A meeting or a job")
  expect question(tab) == "Has Harlow Pumps become a regular workplace?"
  expect verdict(tab) == "£0.00: 0 + 0 + 0 = 0"
  tab.click("Now and then")
  expect question(tab) == "Where did you go after Harlow Pumps?"
  expect verdict(tab) == "£2.88: 16 + 26 + 0 = 42"
  click_each(tab, ["School", "School run or family", "Office", "A meeting or a job"])
  tab.click("Home, and that was the day")
  expect question(tab) == ""
  expect verdict(tab) == "£4.14: 23 + 26 + 5 = 54"
}

test "a posting makes a site regular only if it's for more than 24 months" {
  tab = open_day_in_sample()
  click_each(tab, [
    "Harlow Pumps",
    "A meeting or a job",
    "Two days a week or more",
    "24 months or less",
  ])
  expect verdict(tab) == "£2.88: 16 + 26 + 0 = 42"
  click_each(tab, [
    "Kestrel Foods",
    "A meeting or a job",
    "Two days a week or more",
    "More than 24 months",
  ])
  expect verdict(tab) == "£4.50: 25 + 47 + 0 = 72"
}

test "going home can be a break, a call-out or the end of the day" {
  tab = open_day_in_sample()
  click_each(tab, ["Office", "A meeting or a job", "Home", "An errand or a break"])
  click_each(tab, ["Office", "A meeting or a job"])
  expect verdict(tab) == "£0.00: 0 + 26 + 26 = 52"
  click_each(tab, ["Home", "Home, then called out", "Office", "A meeting or a job"])
  click_each(tab, ["Home", "The day was over"])
  expect question(tab) == "" and verdict(tab) == "£0.00: 0 + 52 + 26 = 78"
}

test "a stop that's abandoned halfway leaves nothing behind" {
  tab = open_day_in_sample()
  click_each(tab, ["Harlow Pumps", "A meeting or a job", "Back"])
  expect question(tab) == "Why did you stop at Harlow Pumps?"
  tab.click("Cancel")
  expect question(tab) == "Where did you go first?"
  click_each(tab, ["Office", "A meeting or a job", "Kestrel Foods", "A meeting or a job"])
  tab.reload()
  expect verdict(tab) == "£0.00: 0 + 26 + 0 = 26"
}

test "a double click answers one question" {
  tab = open_day_in_sample()
  tab.double_click("Waterworks")
  expect question(tab) == "Why did you stop at the waterworks?"
}

test "the page still works when nothing can be saved" {
  tab = open_tab("/")
  tab.set_storage_full(true)
  tab.click("Work out my own day")
  tell_school_run(tab)
  expect verdict(tab) == "£4.14: 23 + 26 + 5 = 54"
}

test "each stop is listed with its reason, its standing and the drive to it" {
  tab = open_tab("/")
  expect stop_names(tab) == ["Harlow Pumps", "School", "Office"]
  expect tab.texts(css(".about small")) == [
    "A meeting or a job", "Temporary workplace",
    "School run or family", "Personal stop",
    "A meeting or a job", "Regular workplace",
  ]
  expect tab.texts(css(".drive span")) == ["21 miles", "12 miles", "8 miles", "13 miles"]
}

test "adding an errand in the middle of the day leaves the claim as it was" {
  tab = open_tab("/")
  click_each(tab, ["Add a stop before stop 1, Harlow Pumps", "Gran's", "School run or family"])
  expect stop_names(tab) == ["Gran's", "Harlow Pumps", "School", "Office"]
  expect question(tab) == "" and verdict(tab) == "£3.66: 23 + 26 + 13 = 62"
}

test "an errand that's added at any point leaves the claim as it was" {
  tab = open_tab("/")

  // The café adds the drive to it and from it, less the drive that those replace.
  detours: List<(Text, Int)> = [
    ("Add a stop before stop 1, Harlow Pumps", 22 + 24 - 21),
    ("Add a stop before stop 2, School", 24 + 17 - 12),
    ("Add a stop before stop 3, Office", 17 + 9 - 8),
    ("Add a stop on the way home", 9 + 22 - 13),
  ]
  for (button, added) in detours {
    click_each(tab, [button, "Ferry Café", "An errand or a break"])
    expect verdict(tab) == "£3.66: 23 + 26 + {5 + added} = {54 + added}"
    tab.click("Undo")
  }
}

test "collecting or delivering is work" {
  tab = open_day_in_sample()
  click_each(tab, ["Parts depot", "Collecting or delivering", "Now and then"])
  expect verdict(tab) == "£3.24: 18 + 26 + 0 = 44"
}

test "changing an answer changes the claim" {
  tab = open_tab("/")
  click_each(tab, ["Change stop 1, Harlow Pumps", "A meeting or a job"])
  click_each(tab, ["Two days a week or more", "More than 24 months"])
  expect verdict(tab) == "£2.70: 15 + 34 + 5 = 54"
  click_each(tab, ["Change stop 2, School", "Back", "Parts depot", "An errand or a break"])
  expect stop_names(tab) == ["Harlow Pumps", "Parts depot", "Office"]
}

test "a stop can be removed, and that can be undone and redone" {
  tab = open_tab("/")
  expect tab.is_disabled("Undo")
  tab.double_click("Remove stop 2, School")
  expect verdict(tab) == "£3.66: 23 + 26 + 0 = 49"
  tab.click("Undo")
  expect stop_names(tab) == ["Harlow Pumps", "School", "Office"] and tab.is_disabled("Undo")
  tab.click("Redo")
  expect stop_names(tab) == ["Harlow Pumps", "Office"]
}

test "removing a stop doesn't leave a question pointing at the wrong one" {
  tab = open_tab("/")
  click_each(tab, ["Change stop 3, Office", "Remove stop 1, Harlow Pumps"])
  expect question(tab) == ""
  click_each(tab, ["Add a stop on the way home", "Remove stop 2, Office"])
  expect question(tab) == "Where did you go after the school?"
  tab.click("Undo")
  expect question(tab) == "Where did you go after the office?"
}

test "stops can be put in another order" {
  tab = open_tab("/")
  tab.focus(css(".stops li:first-child > button"))
  for key in ["space", "down", "space"] { tab.press(key) }
  expect stop_names(tab) == ["School", "Harlow Pumps", "Office"]
  expect verdict(tab) == "£3.66: 23 + 26 + 1 = 50"
}

test "a change in another tab closes the open question, and can't be undone from here" {
  tab = open_tab("/")
  click_each(tab, ["Remove stop 2, School", "Change stop 2, Office"])
  other = open_tab("/")
  other.click("Remove stop 2, Office")
  expect stop_names(tab) == ["Harlow Pumps"]
  expect question(tab) == "" and tab.is_disabled("Undo")
}

test "the day is compared with the same day without its errands" {
  tab = open_tab("/")
  expect tab.texts(css(".strip strong")) == ["54 miles", "49 miles"]
  expect tab.texts(css(".strip .use-business")) == ["18", "5", "23"]
  expect tab.texts(css(".strip .use-commuting")) == ["13", "13", "13", "13"]
  expect tab.texts(css(".strip .use-private")) == ["5"]
  expect tab.is_visible(
    "Your personal stops added 5 miles. Without them the claim would be the same, £3.66."
  )
  tab.click("Company fuel card")
  expect tab.is_visible("Your personal stops added 5 miles. Without them you would owe £3.90.")
  tab.click("Remove stop 2, School")
  expect tab.texts(css(".strip strong")) == ["49 miles"]
}

test "the strips are drawn to one scale, with each stop at its own mile" {
  tab = open_tab("/")
  track = tab.bounding_boxes(css(".track"))[0]
  middles = tab.bounding_boxes(css(".track .disc")).map(box => box.x + box.width / 2.0)
  miles = middles.map(x => ((x - track.x) * 54.0 / track.width).round())
  expect miles == [0.0, 21.0, 33.0, 41.0, 54.0, 0.0, 21.0, 36.0, 49.0]
  widths =
    tab.bounding_boxes(css(".track .run")).map(box => (box.width * 54.0 / track.width).round())
  expect widths == [13.0, 18.0, 5.0, 5.0, 13.0, 13.0, 23.0, 13.0]
}

test "every screen fits a small phone" {
  tab = open_day_in_sample()
  tab.resize(340, 700)
  expect not tab.overflows_horizontally(css("html"))
  tell_school_run(tab)
  tab.click("Log this day")
  for screen in ["Logbook", "Policy", "Distances", "The day"] {
    tab.click(screen)
    expect not tab.overflows_horizontally(css("html"))
  }
}

test "damaged saved data gives the first screen, and says what was lost" {
  area = each(TabStorageArea.unsent, :local)
  tab = open_tab("/")
  tab.store(area, "policy", `{"first_rate":-5}`)
  tab.store(area, "logbook", "[")
  tab.store(area, "desk", `{"own_day":{"stops":[{"id":1,"place":"moon","reason":"job"}]}}`)
  tab.reload()
  expect verdict(tab) == "£3.66: 23 + 26 + 5 = 54"
  expect tab.texts(css(".lost")) == [
    "Your saved policy couldn't be read, so the sample is being used.",
    "Your logbook couldn't be read, so the year's miles start from 0, and any places of your own are missing.",
    "Your unlogged answers couldn't be read, so an example is shown instead.",
  ]
}

test "nothing that's pressed at random breaks the page, or saves where a crash would lose it" {
  set_time_limit(2m)
  tab = if each(false, true) { open_day_in_sample() } else { open_tab("/") }
  tab.set_frame_rate(4)
  tab.run_random_steps(80)
  expect tab.stored_keys(:local).is_empty()
}
