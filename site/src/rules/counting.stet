// The ways of turning rows into a total.
import json { Json }
import unicode
import ./amounts { Amount }
import ./columns { Column }
import ./sheets { Sheet }

pub table Method    | label: Str {
  rows              | "Count rows"
  distinct          | "Count different values"
  distinct_any_case | "Count different values, ignoring case"
  sum               | "Add up a column"
}

// The column is empty for a count of rows.
pub data Counting { method: Method = :rows, column: Text = "" }
pub Counting is Json

// One thing that's counted, such as a customer with all of her rows. It adds its worth to a total
// once, if the definition keeps any of those rows. They're in the order of their cells.
pub data Unit { rows: List<Size>, worth: Amount = 1 }

pub fn Unit.is_kept(self, kept: [Bool]) -> Bool { @rows.any(row => kept[row]) }

// What the proofs mean by a total.
pub spec fn worth_kept(units: [Unit], kept: [Bool]) -> Amount {
  units.sum(unit => if unit.rows.any(row => row < kept.size and kept[row]) {
    unit.worth
  } else {
    0
  })
}

pub fn total(units: [Unit], kept: [Bool]) -> Amount {
  claim result == worth_kept(units, kept)

  units.sum(unit => if unit.is_kept(kept) { unit.worth } else { 0 })
}

// A row is in one unit at most. It's in none if it has a blank to count or nothing to add.
pub fn Counting.units(self, sheet: Sheet) -> List<Unit> {
  if @method == :rows {
    return List.filled_by(sheet.row_count, row => Unit { rows: [row] })
  }

  column = sheet.column(@column)
  if @method == :sum { return amounts_of(column) }
  groups_of(column, sheet.rows_by_cells, ignores_case: @method == :distinct_any_case)
}

fn amounts_of(column: Column) -> List<Unit> {
  var units = List<Unit>()
  for row in 0..column.cells.size {
    if column.amount(row) is some(worth) and worth != 0 { units.push(Unit { rows: [row], worth }) }
  }

  units
}

fn groups_of(column: Column, rows: [Size], ignores_case: Bool = false) -> List<Unit> {
  var groups = Map<Text, Unit>()
  for row in rows {
    cell = column.cells[row]
    if cell.is_empty() { continue }
    value: Text = if ignores_case { unicode.lower(cell) } else { cell }
    groups.get_or_insert(value, Unit { rows: [] }).rows.push(row)
  }

  groups.values()
}
