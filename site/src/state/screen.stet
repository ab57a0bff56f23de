// Which of the page's screens is showing.

pub table Screen | label: Str {
  plan           | "Plan"
  days           | "Days"
  shop           | "Shop"
  card           | "Morning card"
  week           | "Week"
}

pub var current = Screen.plan

pub fn show(screen: Screen) { @current = screen }
