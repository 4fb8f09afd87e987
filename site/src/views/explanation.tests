import test_tabs
import ../driver { click_each, open_day_in_sample, set_field }
import ../own_driver { open_day_in_her_table }

with test_tabs

test "the claim can be copied with its reasons" {
  tab = open_day_in_sample()
  set_field(tab, "Date", "2027-01-08")
  click_each(tab, [
    "Harlow Pumps",
    "A meeting or a job",
    "Now and then",
    "Gran's",
    "School run or family",
  ])
  tab.click("Copy with the reasons")
  deducted = "Harlow Pumps is a temporary workplace. Taking your usual 13-mile commute off the 21 miles leaves 8 for business."
  expect tab.copied() == """
    Mileage for Fri 8 Jan 2027
    16 business + 26 commuting + 8 private = 50 miles

    Home → Harlow Pumps: {deducted}
    Harlow Pumps → Home: {deducted} Stopping at Gran's made the drive 29 miles, and the extra 8 miles are private.

    16 miles of business at 18p: £2.88
    Total to claim: £2.88
    """
}

test "an example is copied as one, with what its own fuel switch says is owed" {
  tab = open_day_in_her_table()
  click_each(tab, ["Examples", "Lunch on the way", "Company fuel card", "Copy with the reasons"])
  copied = tab.copied() else panic("it was copied")
  lines = copied.lines()
  expect lines[0] == "An example"
    and lines[1] == "34 business + 26 commuting + 2 private = 62 miles"
  expect lines.last() == "Total owed: £4.20"
}
