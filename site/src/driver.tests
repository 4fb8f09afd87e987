// Steps and readings that the page tests share.
import test_tabs { BrowserTab, css, open_tab, role }

pub fn click_each(tab: BrowserTab, labels: [Str]) {
  for label in labels { tab.click(label) }
}

pub fn set_field(tab: BrowserTab, label: Str, text: Str) {
  tab.type(label, text)
  tab.press("tab")
}

// A blank day, with no table of her own. A job at Kestrel Foods there is 42 + 26 + 0 = 68.
pub fn open_day_in_sample() -> BrowserTab {
  tab = open_tab("/")
  tab.click("Work out my own day")
  tab
}

// One stop, at a temporary workplace. She's then asked where she went next.
pub fn add_job(tab: BrowserTab, site: Str) {
  click_each(tab, [site, "A meeting or a job", "Now and then"])
}

// A whole day, whose only stop is that job. With no `date`, she doesn't touch the date's field.
pub fn tell_day_at(tab: BrowserTab, site: Str, date: Str? = none) {
  if date is some(chosen) { set_field(tab, "Date", chosen) }
  add_job(tab, site)
  tab.click("Home, and that was the day")
}

// This ends on a new, blank day.
pub fn log_day_at(tab: BrowserTab, site: Str, date: Str) {
  tell_day_at(tab, site, date: date)
  click_each(tab, ["Log this day", "Start a new day"])
}

// The sales engineer's day in the sample county, which is 23 + 26 + 5 = 54.
pub fn tell_school_run(tab: BrowserTab) {
  add_job(tab, "Harlow Pumps")
  click_each(tab, ["School", "School run or family"])
  click_each(tab, ["Office", "A meeting or a job", "Home, and that was the day"])
}

pub fn question(tab: BrowserTab) -> Text { tab.texts(css("#question")).join("") }

// The amount, and the miles that it comes from.
pub fn verdict(tab: BrowserTab) -> Text {
  [business, commuting, private, driven] = tab.texts(css(".verdict dd")) else panic("four figures")
  "{tab.texts(css(".amount strong")).join("")}: {business} + {commuting} + {private} = {driven}"
}

pub fn stop_names(tab: BrowserTab) -> List<Text> { tab.texts(css(".about strong")) }

pub fn has_map(tab: BrowserTab) -> Bool { tab.count(css(".map")) == 1 }

// Each row of the logbook, from the latest, as its date and its amount. It ends on the day's
// screen.
pub fn logged_days(tab: BrowserTab) -> List<Text> {
  tab.click("Logbook")
  (dates, amounts) = (tab.texts(css("td.card-top")), tab.texts(css("td strong")))
  tab.click("The day")
  List.filled_by(dates.size, at => "{dates[at]}: {amounts[at]}")
}

// The same rows, as their stops.
pub fn logged_routes(tab: BrowserTab) -> List<Text> {
  tab.click("Logbook")
  found = tab.texts(css("td.wrap"))
  tab.click("The day")
  found
}

pub fn year_total(tab: BrowserTab) -> Text {
  tab.click("Logbook")
  total = tab.texts(css(".totals strong")).join("")
  tab.click("The day")
  total
}

// Downloads the CSV from the logbook's screen, and leaves out its headings.
pub fn spreadsheet_rows(tab: BrowserTab) -> List<Text> {
  tab.click("Download CSV")
  file = tab.downloads().last() else panic("it was downloaded")
  file.body.utf8_lossy().trim().split_text("\r\n").list()[1..].map(it => "{it}")
}

// Each day under "Not logged yet", as its date and its stops.
pub fn waiting_days(tab: BrowserTab) -> List<Text> {
  tab.texts(css(".unlogged :is(.link, small)")).chunks(2).map(parts => {
    date = parts[0].strip_prefix("Go back to ") else panic("that's how the link begins")
    "{date}: {parts[1]}"
  })
}

// What she's told about logging the day, and then her choices.
pub fn card(tab: BrowserTab) -> List<Text> {
  tab.texts(css(`[aria-label="Logging this day"] :is(p, button)`))
}

pub fn everything_saved(tab: BrowserTab) -> List<Text?> {
  tab.stored_keys(:unsent).map(key => tab.stored(:unsent, key))
}

// The labels of the buttons that can be pressed, from `[Send]`, `[Bold, on]` or
// `[Label: its text]`.
pub fn buttons(tab: BrowserTab) -> List<Text> {
  var labels = List<Text>()
  for part in tab.screen().split('[') {
    (control, some(_)) = part.cut(']') else continue
    named = control.cut(':').0
    label = named.strip_suffix(", on") else named
    if tab.count(role(:button, label)) == 1 and tab.is_enabled(role(:button, label)) {
      labels.push(label)
    }
  }

  labels
}
