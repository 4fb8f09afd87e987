import test_tabs { css, open_tab }
import ../driver { click_each, log_day_at, open_day_in_sample, question, tell_school_run, verdict }

with test_tabs

test "the fuel switch above an example leaves her logbook and her policy alone" {
  tab = open_day_in_sample()
  log_day_at(tab, "Kestrel Foods", "2027-02-22")
  click_each(tab, ["Examples", "Lunch on the way"])
  expect verdict(tab) == "£6.12: 34 + 26 + 2 = 62"
  tab.click("Company fuel card")
  expect tab.texts(css(".amount span, .amount strong")) == ["For private fuel, you owe", "£4.20"]
  for _ in 0..2 {
    tab.click("Logbook")
    expect tab.texts(css(".amount span, .amount strong")) == ["You can claim", "£7.56"]
    tab.reload()
  }

  tab.click("Policy")
  expect tab.is_checked("I buy the fuel")
  click_each(tab, ["The day", "Examples", "Lunch on the way"])
  expect verdict(tab) == "£6.12: 34 + 26 + 2 = 62"
}

test "an example follows her policy until she presses its switch, and its explanations follow that" {
  tab = open_tab("/")
  click_each(tab, ["Policy", "Company fuel card", "The day"])
  expect verdict(tab) == "£4.65: 23 + 26 + 5 = 54" and not tab.is_visible("The year so far")
  click_each(tab, ["I buy the fuel", "Remove stop 2, School", "Put them back"])
  tab.reload()
  expect verdict(tab) == "£3.66: 23 + 26 + 5 = 54" and tab.is_visible("The year so far")
  expect tab.texts(css(".verdict [aria-pressed=true]")) == ["I buy the fuel"]
  expect tab.texts(css(".sum dd")) == ["£2.70", "£0.96", "£3.66"]
  expect tab.is_visible(
    "Your personal stops added 5 miles. Without them the claim would be the same, £3.66."
  )
  tab.click("Copy with the reasons")
  expect (tab.copied() else "").ends_with("Total to claim: £3.66")

  // The switch is only about fuel, so the rest of her policy still applies.
  click_each(tab, ["Policy", "Deduct nothing", "The day"])
  expect verdict(tab) == "£5.22: 36 + 13 + 5 = 54"
  click_each(tab, ["Examples", "The school run"])
  expect verdict(tab) == "£2.70: 36 + 13 + 5 = 54"
}

test "the switch leaves an example's question open" {
  tab = open_tab("/")
  click_each(tab, ["Change stop 2, School", "Company fuel card"])
  expect question(tab) == "Why did you stop at the school?"
}

test "above her own day, the switch shows her policy and changes it" {
  tab = open_tab("/")
  click_each(tab, ["Company fuel card", "Work out my own day"])
  tell_school_run(tab)
  expect verdict(tab) == "£4.14: 23 + 26 + 5 = 54"
  click_each(tab, ["Company fuel card", "Policy"])
  expect tab.is_checked("Company fuel card")
}
