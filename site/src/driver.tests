// Steps and readings that the page tests share.
import test_tabs { BrowserTab, css, open_tab, role }

pub fn click_each(tab: BrowserTab, labels: [Str]) {
  for label in labels { tab.click(label) }
}

pub fn open_own_day() -> BrowserTab {
  tab = open_tab("/")
  tab.click("Work out my own day")
  tab
}

pub fn tell_school_run(tab: BrowserTab) {
  click_each(tab, ["Harlow Pumps", "A meeting or a job", "Now and then"])
  click_each(tab, ["School", "School run or family"])
  click_each(tab, ["Office", "A meeting or a job", "Home, and that was the day"])
}

pub fn question(tab: BrowserTab) -> Text { tab.texts(css("#question")).join("") }

// The amount, and the miles that it comes from.
pub fn verdict(tab: BrowserTab) -> Text {
  [business, commuting, private, driven] = tab.texts(css(".verdict dd")) else panic("four figures")
  "{tab.texts(css(".amount strong")).join("")}: {business} + {commuting} + {private} = {driven}"
}

pub fn stop_names(tab: BrowserTab) -> List<Text> { tab.texts(css(".about strong")) }

pub fn set_field(tab: BrowserTab, label: Str, text: Str) {
  tab.type(label, text)
  tab.press("tab")
}

// A visit to Kestrel Foods has 42 business miles and 26 of commuting.
pub fn tell_visit(tab: BrowserTab, date: Str, site: Str = "Kestrel Foods") {
  set_field(tab, "Date", date)
  click_each(tab, [site, "A meeting or a job", "Now and then", "Home, and that was the day"])
}

pub fn log_visit(tab: BrowserTab, date: Str, site: Str = "Kestrel Foods") {
  tell_visit(tab, date, site: site)
  click_each(tab, ["Log this day", "Start a new day"])
}

// Each row of the logbook, from the latest, as its date and its amount. It ends on the day's
// screen.
pub fn logged_days(tab: BrowserTab) -> List<Text> {
  tab.click("Logbook")
  (dates, amounts) = (tab.texts(css("td.card-top")), tab.texts(css("td strong")))
  tab.click("The day")
  List.filled_by(dates.size, at => "{dates[at]}: {amounts[at]}")
}

pub fn year_total(tab: BrowserTab) -> Text {
  tab.click("Logbook")
  total = tab.texts(css(".totals strong")).join("")
  tab.click("The day")
  total
}

// What she's told about logging the day, and then her choices.
pub fn card(tab: BrowserTab) -> List<Text> {
  tab.texts(css(`[aria-label="Logging this day"] :is(p, button)`))
}

pub fn everything_saved(tab: BrowserTab) -> List<Text?> {
  tab.stored_keys(:unsent).map(key => tab.stored(:unsent, key))
}

// The labels of the buttons that can be pressed, from `[Send]`, `[Bold, on]` or
// `[Label: its text]`.
pub fn buttons(tab: BrowserTab) -> List<Text> {
  var labels = List<Text>()
  for part in tab.screen().split('[') {
    (control, some(_)) = part.cut(']') else continue
    named = control.cut(':').0
    label = named.strip_suffix(", on") else named
    if tab.count(role(:button, label)) == 1 and tab.is_enabled(role(:button, label)) {
      labels.push(label)
    }
  }

  labels
}
