// Which of the page's screens is showing.

pub table Screen | label: Str {
  day            | "The day"
  policy         | "Policy"
  distances      | "Distances"
}

pub var shown = Screen.day

pub fn show(screen: Screen) { @shown = screen }
