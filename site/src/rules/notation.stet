// Reads times and sums as people write them, for the fields, the grids and the logbook.
import ./customer { Minute }

// Reads "09:15", "9.15", "09:15:42", "2:30 pm" or "2pm". A bare "9" could be either end of the day.
pub fn read_time(typed: Str) -> Minute? {
  text = typed.trim().lower_ascii().replace(".", ":")
  is_pm = text.ends_with("pm")
  is_twelve_hour = is_pm or text.ends_with("am")
  digits = if is_twelve_hour { text.first_bytes(text.size - 2).trim() } else { text[..] }
  parts = digits.split(':').list()
  if parts.size > 3 or (parts.size == 1 and not is_twelve_hour) { return none }
  if parts[1..].any(part => part.size != 2 or (part.parse_digits(10) else 60) >= 60) { return none }

  hour = try parts[0].parse_digits(10)
  minute = try (parts.get(1) else "0").parse_digits(10)
  if is_twelve_hour {
    if not (1 <= hour <= 12) { return none }
    return Minute.of((hour % 12 + if is_pm { 12 } else { 0 }) * 60 + minute)
  }

  if hour < 24 { Minute.of(hour * 60 + minute) } else { none }
}

// Any commas have to be between groups of three digits.
pub fn read_digits(word: Str) -> Int? {
  groups = word.split(',').list()
  is_grouped = 1 <= groups[0].size <= 3 and groups[1..].all(group => group.size == 3)
  if groups.size > 1 and not is_grouped { return none }
  groups.join("").parse_digits(10)
}

// Reads a number in a grid's cell, or in a field on Shop or Week. It may be written as the page
// shows it: "2500", "2,500" or "KSh 2,500". A logbook's amounts have other forms too.
pub fn read_sum(typed: Str) -> Int? {
  number = typed.trim().trim_prefix("KSh ")
  number.to_int() else read_digits(number)
}
