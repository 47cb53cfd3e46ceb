// Which of the page's tabs is showing.

pub table Screen | label: Str {
  policies       | "Policies"
  changes        | "Changes"
  losses         | "Losses"
  report         | "Client report"
}

pub var current = Screen.changes

pub fn show(screen: Screen) { @current = screen }
