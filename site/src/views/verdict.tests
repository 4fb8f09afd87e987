import test_tabs { css }
import ../driver { click_each, log_visit, open_own_day, verdict }

with test_tabs

test "the fuel switch above an example leaves her logbook and her policy alone" {
  tab = open_own_day()
  log_visit(tab, "2027-02-22")
  click_each(tab, ["Examples", "Lunch on the way"])
  expect verdict(tab) == "£6.12: 34 + 26 + 2 = 62"
  tab.click("Company fuel card")
  expect tab.texts(css(".amount span, .amount strong")) == ["For private fuel, you owe", "£4.20"]
  for _ in 0..2 {
    tab.click("Logbook")
    expect tab.texts(css(".amount span, .amount strong")) == ["You can claim", "£7.56"]
    tab.reload()
  }

  tab.click("Policy")
  expect tab.is_checked("I buy the fuel")
  click_each(tab, ["The day", "Examples", "Lunch on the way"])
  expect verdict(tab) == "£6.12: 34 + 26 + 2 = 62"
}
