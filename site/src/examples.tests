import test_tabs { BrowserTab, role }
import ./driver { buttons, click_each, log_day_at, open_day_in_sample, set_field }

with test_tabs

fn her_records(tab: BrowserTab) -> List<Text?> {
  [tab.stored(:unsent, "policy"), tab.stored(:unsent, "logbook")]
}

// The buttons are found on the screen, so one that's added later is pressed too.
test "nothing that's done to an example changes her policy or her logbook" {
  set_time_limit(4m)
  (example, her_fuel) =
    each((Example.school_run, "I buy the fuel"), (Example.lunch, "Company fuel card"))
  tab = open_day_in_sample()
  log_day_at(tab, "Kestrel Foods", "2027-02-22")
  click_each(tab, ["Policy", "Deduct nothing", her_fuel, "The day", "Examples", example.title])
  tab.reload()
  (before, labels) = (her_records(tab), buttons(tab))
  expect before.all(it => it is not none) and labels.has("Company fuel card")

  for label in labels {
    tab.click(role(:button, label))
    expect (label, her_records(tab)) == (label, before)
    tab.reload()
    click_each(tab, ["Examples", example.title])
  }

  tab.click("I buy the fuel")
  set_field(tab, "Business miles before this day", "9990")
  set_field(tab, "Extra miles", "5")
  click_each(tab, ["Remove stop 3, Office", "Put them back", "Undo", "Redo"])
  expect her_records(tab) == before
}
