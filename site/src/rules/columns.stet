// One column of the pasted table, with its cells read as numbers or dates where they are.
import json { Json }
import time { Date }
import ./amounts { Amount }
import ./dates

// Any two totals of a column can be added or subtracted without overflow if it stays within this.
const max_magnitude: Amount = 100_000_000_000_000

pub table Kind | label: Str {
  text         | "text"
  number       | "numbers"
  date         | "dates"
}

// How to read the cells that are written differently from one country to the next.
pub data Notation { is_day_first: Bool = false, has_decimal_comma: Bool = false }
pub Notation is Json

// How databases write a blank. Other spellings, such as Null and N/A, can be real values.
pub fn is_null(cell: Str) -> Bool { cell is "NULL" | "null" | `\N` }

pub type Column {
  pub readonly name: Text,
  pub readonly cells: List<Text>,
  pub readonly kind: Kind = :text,
  // How many cells have something in them that isn't of the column's kind.
  pub readonly unreadable: Int = 0,
  pub readonly is_rounded: Bool = false,
  // The signs in a column of numbers, including those in cells that couldn't be read.
  pub readonly currencies: List<Text> = [],
  // If the notation is in doubt for this column, the row of a cell that it changes.
  pub readonly doubtful_row: Size? = none,
  numbers: List<Amount?> = [],
  days: List<Date?> = [],
}
  claim if @kind == :number { @numbers.size == @cells.size }
  claim if @kind == :date { @days.size == @cells.size }

pub fn Column.new(take name: Text, take cells: List<Text>, notation: Notation) -> Column {
  claim result.name == old name and result.cells == old cells

  filled = cells.count(cell => not cell.is_empty())
  match kind_of(cells, filled) {
    :text => Column { name, cells }
    :date => {
      days = cells.map(cell => dates.parse(cell, notation.is_day_first))
      unreadable = filled - days.count(day => day is not none)
      otherwise = cells.map(cell => dates.parse(cell, not notation.is_day_first))
      doubtful_row = row_in_doubt(cells, days, otherwise)
      Column { name, cells, kind: :date, unreadable, doubtful_row, days }
    }
    :number => {
      parsed = cells.map(cell => amounts.parse(cell, notation.has_decimal_comma))
      numbers = parsed.map(cell => cell?.amount)
      unreadable = filled - numbers.count(number => number is not none)
      is_rounded = parsed.any(cell => cell?.is_rounded else false)
      currencies = amounts.currencies_in(cells)
      otherwise = cells.map(cell => amounts.parse(cell, not notation.has_decimal_comma)?.amount)
      doubtful_row = row_in_doubt(cells, numbers, otherwise)
      Column {
        name,
        cells,
        kind: :number,
        unreadable,
        is_rounded,
        currencies,
        doubtful_row,
        numbers,
      }
    }
  }
}

// The cells were read by the notation in force, and then by the other. This asks whether a total
// may be wrong, so an unread cell doesn't count, and one that the other can't read ends the doubt.
// `Sheet.ambiguous_date` and `Sheet.ambiguous_number` only ask whether to offer the other notation.
fn row_in_doubt<T: Equal>(cells: [Text], in_force: [T?], otherwise: [T?]) -> Size? {
  proved require cells.size == in_force.size == otherwise.size

  spec is_settled = any row, value in in_force { value is not none and otherwise[row] is none }
  claim (result is none)
    == (is_settled or every row, value in in_force { value is none or value == otherwise[row] })

  // Its cell is the first as text of those that would change, so sorting the table can't pick
  // another.
  claim if result is some(found) {
    found < cells.size
      and in_force[found] is not none
      and in_force[found] != otherwise[found]
      and every row, value in in_force {
        value is none or value == otherwise[row] or cells[found] <= cells[row]
      }
  }

  var found: Size? = none
  for row, value in in_force {
    if value is none or value == otherwise[row] { continue }
    if otherwise[row] is none { return none }
    if cells[row] <= cells[found else row] { found = row }
  }

  found
}

// A column holds dates or numbers if some notation can read at least half of its filled cells so.
fn kind_of(cells: [Text], filled: Int) -> Kind {
  enough = max(1, filled.ceil_div(2))
  for is_day_first in [false, true] {
    if cells.count(cell => dates.parse(cell, is_day_first) is not none) >= enough { return :date }
  }

  readings =
    [false, true].map(has_comma => cells.map(cell => amounts.parse(cell, has_comma)?.amount))
  has_numbers = readings.any(numbers => numbers.count(number => number is not none) >= enough)
  if has_numbers and readings.all(numbers => can_be_added(numbers)) { :number } else { :text }
}

// A definition is fitted to the columns' kinds, so changing the notation can't cost it a clause.
pub proof fn kind_ignores_notation(name: Text, cells: List<Text>, one: Notation, other: Notation) {
  claim Column(name, cells, one).kind == Column(name, cells, other).kind
}

fn can_be_added(numbers: [Amount?]) -> Bool {
  var room = max_magnitude
  for number in numbers {
    magnitude = (number else continue).abs()
    if magnitude > room { return false }
    room -= magnitude
  }

  true
}

pub fn Column.amount(self, row: Size) -> Amount? {
  if @kind == :number { @numbers[row] } else { none }
}

pub fn Column.date(self, row: Size) -> Date? {
  if @kind == :date { @days[row] } else { none }
}

pub fn Column.has_fractions(self) -> Bool {
  @numbers.any(number => number is some(amount) and amount.units % 10_000 != 0)
}

// Each value that the column has, with its number of rows, the commonest first.
pub fn Column.tally(self) -> List<(Text, Int)> {
  var counts = Map<Text, Int>()
  for cell in @cells { counts.get_or_insert(cell, 0) += 1 }
  counts.map((value, count) => (value, count)).sorted_by(((_, count)) => -count)
}
