// Dates, as spreadsheets write them and as the page shows them.
import time { Date }

const months: List<Text> = [
  "January", "February", "March", "April", "May", "June", "July", "August", "September", "October",
  "November", "December",
]

const separators = ascii_set("-/., ")

// Reads a cell such as "2026-03-09", "9/3/26" or "Mar 9, 2026". A time after the date is ignored,
// so a row belongs to the day that's written in it, whatever its time zone.
pub fn parse(cell: Str, is_day_first: Bool = false) -> Date? {
  (first, second, third) = try three_parts(cell)
  if first.size == 4 and first.parse_digits(10) is some(year) {
    return Date.of(year, try month_in(second), try number_in(third))
  }

  is_month_first =
    month_named(first) is not none or (month_named(second) is none and not is_day_first)
  (month, day) = if is_month_first { (first, second) } else { (second, first) }
  Date.of(try year_in(third), try month_in(month), try number_in(day))
}

fn three_parts(cell: Str) -> (Str, Str, Str)? {
  (first, after_first) = next_part(cell)
  (second, after_second) = next_part(after_first)
  (third, rest) = next_part(after_second)
  (day, time_of_day) = third.cut('T')
  if time_of_day is none and not rest.is_empty() and not rest.has(':') { return none }
  (first, second, day)
}

fn next_part(text: Str) -> (Str, Str) {
  end = text.bytes.find_in(separators) else text.size
  (text[..end], text[text.bytes.skip(end, separators)..])
}

fn number_in(part: Str) -> Int? {
  if part.size <= 2 { part.parse_digits(10) } else { none }
}

fn month_in(part: Str) -> Int? { number_in(part) else month_named(part) }

fn month_named(part: Str) -> Int? {
  if part.size < 3 or part[0].is_digit() { return none }
  name = part.lower_ascii()
  (try months.find_where(month => month.lower_ascii().starts_with(name))) + 1
}

// Two digits stand for a year from 1970 to 2069.
fn year_in(part: Str) -> Int? {
  year = try part.parse_digits(10)
  match part.size {
    4 => year
    2 => if year < 70 { 2000 + year } else { 1900 + year }
    else => none
  }
}

// The month is spelled out, so that a definition means the same in every country.
pub fn show(date: Date) -> Text { "{date.day} {months[date.month - 1]} {date.year}" }
