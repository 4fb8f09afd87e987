// README.md's first day, press for press. If this has to change, so does that.
import test_tabs { css, open_tab }
import ./driver { click_each, question, set_field, verdict }
import ./own_driver { add_place, asked_for, give }

test "the day in README.md runs as it's shown" with test_tabs {
  tab = open_tab("/")
  tab.click("Distances")
  give(tab, "Home to Office", "10")
  add_place(tab, "Acme", "30", "24")
  add_place(tab, "Nursery", "3", "8")

  click_each(tab, ["The day", "Work out my own day"])
  set_field(tab, "Date", "2027-01-04")
  expect question(tab) == "Where did you go first?"
  click_each(tab, ["Acme", "A meeting or a job"])
  expect question(tab) == "Has Acme become a regular workplace?"
  click_each(tab, ["Now and then", "Nursery", "School run or family"])
  click_each(tab, ["Office", "A meeting or a job", "Home, and that was the day"])

  expect tab.is_visible("Some miles are missing") and asked_for(tab) == ["Acme to Nursery"]
  give(tab, "Acme to Nursery", "28")
  expect tab.texts(css(".amount span")) == ["You can claim"]
  expect verdict(tab) == "£7.92: 44 + 20 + 12 = 76"
  expect tab.texts(css(".journeys h3, .journeys .miles-badge")) == [
    "Home → Acme", "20 business", "10 commuting",
    "Acme → Office", "24 business", "12 private",
    "Office → Home", "10 commuting",
  ]
  expect tab.texts(css(".sum dt")) == ["44 miles of business at 18p", "Total to claim"]
  expect tab.is_visible(
    "Your personal stops added 12 miles. Without them the claim would be the same, £7.92."
  )

  tab.click("Company fuel card")
  expect tab.texts(css(".amount span, .amount strong")) == ["For private fuel, you owe", "£4.80"]
  click_each(tab, ["I buy the fuel", "Log this day"])
  expect tab.is_visible("Logged Mon 4 Jan 2027.")

  tab.click("Logbook")
  expect tab.texts(css(".totals strong")) == ["£7.92"]
  tab.click(css("button", text: "CSV"))
  [file] = tab.downloads() else panic("one download")
  expect file.name == "mileage-2026-27.csv"
  expect file.body.utf8_lossy().split_text("\r\n").list() == [
    "\u{feff}Date,Stops,Business miles,Commuting miles,Private miles,Miles driven,Business miles this year,Claim (£),Extra miles,Table",
    "2027-01-04,Acme → Nursery → Office,44,20,12,76,44,7.92,0,Own",
    "",
  ]
}
