import test_tabs { css, open_tab }
import ../driver { click_each, set_field, verdict }

with test_tabs

test "each deduction changes the day's claim" {
  tab = open_tab("/")
  click_each(tab, ["Policy", "Pay the shorter distance", "The day"])
  expect verdict(tab) == "£4.50: 30 + 19 + 5 = 54"
  click_each(tab, ["Policy", "Deduct nothing", "The day"])
  expect verdict(tab) == "£5.22: 36 + 13 + 5 = 54"
}

test "the reasons, the strips and the map follow the deduction too" {
  tab = open_tab("/")
  click_each(tab, ["Policy", "Deduct nothing", "The day"])
  expect tab.texts(css(".journeys .miles-badge"))
    == ["21 business", "15 business", "5 private", "13 commuting"]
  reason = "Harlow Pumps is a temporary workplace. The policy deducts nothing, so all 21 miles are business."
  expect tab.is_visible(reason)
  expect tab.texts(css(".strip .use-commuting")) == ["13", "13"]
  expect tab.is_visible(
    "Your personal stops added 5 miles. Without them the claim would be the same, £5.22."
  )

  // The only commuting is the one road from the office to home.
  expect tab.count(css(".lane.use-commuting")) == 1
  tab.click("Copy with the reasons")
  expect (tab.copied() else "").contains(reason)
}

test "new rates and a new threshold are used, and outlast a reload" {
  tab = open_tab("/")
  tab.click("Policy")
  set_field(tab, "Up to the threshold", "45")
  set_field(tab, "Beyond the threshold", "25")
  set_field(tab, "Yearly threshold", "9,990")
  expect ["Up to the threshold", "Yearly threshold", "Beyond the threshold"].map(
    it => tab.value(it)
  ) == ["45", "9,990", "25"]
  tab.click("Company fuel card")
  expect tab.value("Private fuel rate") == "15"
  set_field(tab, "Private fuel rate", "20")
  tab.reload()
  expect verdict(tab) == "£6.20: 23 + 26 + 5 = 54"
  tab.click("I buy the fuel")
  expect tab.texts(css(".sum dd")) == ["£2.25", "£4.50", "£6.75"]
  click_each(tab, ["Policy", "Go back to the sample", "The day"])
  expect verdict(tab) == "£3.66: 23 + 26 + 5 = 54"
}

test "a rate that makes no sense is refused, with the reason" {
  typed = each("-3", "14.5", "14,5", "1000", "lots", "")
  tab = open_tab("/")
  tab.click("Policy")
  set_field(tab, "Up to the threshold", typed)
  expect tab.value("Up to the threshold") == "18"
  expect tab.is_visible("That wasn't used. Give a whole number from 0 to 999.")
  expect tab.is_disabled("Go back to the sample")
}

test "a refusal goes once the field shows another value" {
  tab = open_tab("/")
  tab.click("Policy")
  for typed in ["20", "lots"] { set_field(tab, "Up to the threshold", typed) }
  expect tab.count(css("label [role=alert]")) == 1
  tab.click("Go back to the sample")
  expect tab.count(css("label [role=alert]")) == 0
}

test "going back to the sample can be undone" {
  tab = open_tab("/")
  click_each(tab, ["Policy", "Deduct nothing"])
  set_field(tab, "Up to the threshold", "45")
  click_each(tab, ["Go back to the sample", "Undo that", "The day"])
  expect verdict(tab) == "£9.27: 36 + 13 + 5 = 54"
}

test "an old Undo doesn't erase a policy that another tab has entered since" {
  tab = open_tab("/")
  click_each(tab, ["Policy", "Deduct nothing", "Go back to the sample"])
  click_each(open_tab("/"), ["Policy", "Pay the shorter distance"])
  tab.click("Undo that")
  expect tab.is_checked("Pay the shorter distance")
}

test "the rule for extra miles is given" {
  tab = open_tab("/")
  tab.click("Policy")
  expect tab.texts(css(".rules dt")).has("Extra miles")
  expect tab.has_text(css(".rules"), "up to a tenth of the day's miles by the table")
}
