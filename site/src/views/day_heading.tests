import test_tabs { open_tab }
import ../driver { click_each, open_day_in_sample, stop_names, verdict }

with test_tabs

test "each example comes to what was worked out by hand" {
  tab = open_tab("/")
  click_each(tab, ["Examples", "The site that became regular"])
  expect verdict(tab) == "£3.78: 21 + 47 + 10 = 78"
  click_each(tab, ["Examples", "Lunch on the way"])
  expect verdict(tab) == "£6.12: 34 + 26 + 2 = 62"
  click_each(tab, ["Examples", "An evening call-out"])
  expect verdict(tab) == "£3.84: 32 + 52 + 9 = 93"
}

test "playing with an example leaves her own day alone" {
  tab = open_day_in_sample()
  click_each(tab, ["Gym", "An errand or a break", "Examples", "The school run"])
  expect tab.is_visible(examples.story(:school_run)) and not tab.is_visible("Log this day")
  tab.click("Remove stop 2, School")
  expect not tab.is_visible(examples.story(:school_run))
  tab.click("Put them back")
  expect stop_names(tab) == ["Harlow Pumps", "School", "Office"]
  tab.click("Work out my own day")
  expect stop_names(tab) == ["Gym"] and tab.is_visible("Log this day")
}
