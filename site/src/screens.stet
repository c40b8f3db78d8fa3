// Which of the three screens is on show.

pub table Screen | label: Str {
  drill          | "Drill"
  explore        | "Explore"
  progress       | "Progress"
}

pub var shown = Screen.drill

pub fn show(screen: Screen) { @shown = screen }
