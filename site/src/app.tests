import test_tabs { css, open_tab }

with test_tabs

test "the first screen explains the sales engineer's claim" {
  tab = open_tab("/")
  expect tab.texts(css(".amount strong")) == ["£3.66"]
  expect tab.texts(css(".split-sum dt")) == ["Business", "Commuting", "Private", "Miles driven"]
  expect tab.texts(css(".split-sum dd")) == ["23", "26", "5", "54"]
  expect tab.texts(css(".journeys h3"))
    == ["Home → Harlow Pumps", "Harlow Pumps → Office", "Office → Home"]
  expect tab.texts(css(".journeys .miles-badge"))
    == ["8 business", "13 commuting", "15 business", "5 private", "13 commuting"]
  expect tab.texts(css(".journeys p")) == [
    "Harlow Pumps is a temporary workplace. Taking your usual 13-mile commute off the 21 miles leaves 8 for business.",
    "The 15 miles between two workplaces are business. Stopping at the school made the drive 20 miles, and the extra 5 miles are private.",
    "The office is a regular workplace, so the 13 miles between there and home are commuting.",
  ]
  expect tab.texts(css(".sum dt")) == [
    "15 miles of business at 18p",
    "8 miles of business beyond the year's first 10,000, at 12p",
    "Total to claim",
  ]
  expect tab.texts(css(".sum dd")) == ["£2.70", "£0.96", "£3.66"]
}

test "with a fuel card, the same day shows what's owed" {
  tab = open_tab("/")
  tab.click("Company fuel card")
  expect tab.texts(css(".amount span, .amount strong")) == ["For private fuel, you owe", "£4.65"]
  expect tab.texts(css(".sum dt"))
    == ["26 miles of commuting at 15p", "5 miles of private driving at 15p", "Total owed"]
  expect tab.texts(css(".sum dd")) == ["£3.90", "£0.75", "£4.65"]
}
