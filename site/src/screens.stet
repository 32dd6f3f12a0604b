// Which screen is open.
pub table Screen | label: Str {
  big_top        | "Big top"
  lessons        | "Lessons"
  new_acts       | "New acts"
  bill           | "The bill"
  box_office     | "Box office"
}

pub var current = Screen.big_top

pub fn open(screen: Screen) { @current = screen }
