// Which of the page's screens is showing.

pub table Screen | label: Str {
  day            | "The day"
  logbook        | "Logbook"
  policy         | "Policy"
  distances      | "Distances"
}

pub var shown = Screen.day

pub fn show(screen: Screen) { @shown = screen }
