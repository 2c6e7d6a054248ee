// The ways of turning rows into a total.
import json { Json }
import unicode
import ./amounts { Amount }
import ./columns { Column }
import ./definitions { Definition }
import ./meanings
import ./sheets { Sheet }

part proofs/counting

pub table Method    | label: Str {
  rows              | "Count rows"
  distinct          | "Count different values"
  distinct_any_case | "Count different values, ignoring case"
  sum               | "Add up a column"
}

// The column is empty for a count of rows.
pub data Counting { method: Method = :rows, column: Text = "" }
pub Counting is Json

// One thing that's counted, such as a customer with all of her rows. It adds its worth to a total
// once, if the definition keeps any of those rows. They're in the order of their cells.
pub data Unit { rows: List<Size>, worth: Amount = 1 }

pub fn Unit.is_kept(self, kept: [Bool]) -> Bool { @rows.any(row => kept[row]) }

pub spec fn Unit.has_kept_row(self, kept: [Bool]) -> Bool {
  @rows.any(row => row < kept.size and kept[row])
}

pub spec fn Unit.adds(self, kept: [Bool]) -> Amount {
  if @has_kept_row(kept) { @worth } else { 0 }
}

pub spec fn worth_kept(units: [Unit], kept: [Bool]) -> Amount { units.sum(unit => unit.adds(kept)) }

pub fn total(units: [Unit], kept: [Bool]) -> Amount {
  claim result == worth_kept(units, kept)

  units.sum(unit => if unit.is_kept(kept) { unit.worth } else { 0 })
}

pub spec fn are_units_of(units: [Unit], counting: Counting, sheet: Sheet) -> Bool {
  // A unit is worth what each of its rows is, and that's never nothing.
  (every unit in units {
    unit.rows.size > 0 and unit.worth != 0 and every row in unit.rows {
      row < sheet.row_count and meanings.worth(row, counting, sheet) == unit.worth
    }
  })
    // Two rows share a unit just if they count as one. So no row is in two units.
    and (every at, unit in units {
      every other_at, other in units {
        every row in unit.rows {
          every other_row in other.rows {
            (at == other_at) == meanings.count_as_one(row, other_row, counting, sheet)
          }
        }
      }
    })
    // A row is only in none if it has a blank to count or nothing to add.
    and every row in 0..sheet.row_count {
      meanings.worth(row, counting, sheet) == 0 or any unit in units { unit.rows.has(Size(row)) }
    }
}

pub fn Counting.units(self, sheet: Sheet) -> List<Unit> {
  claim are_units_of(result, self, sheet)

  if @method == :rows {
    return List.filled_by(sheet.row_count, row => Unit { rows: [row] })
  }

  column = sheet.column(@column)
  if @method == :sum { return amounts_of(column) }
  groups_of(column, sheet.rows_by_cells, ignores_case: @method == :distinct_any_case)
}

// For each row, the position of the unit that it belongs to.
pub fn positions(units: [Unit], row_count: Size) -> List<Size?> {
  proved require are_disjoint(units, row_count)
  claim result.size == row_count and are_positions(result, units)

  var unit_at = List<Size?>.filled(row_count, none)
  for at, unit in units {
    for row in unit.rows { unit_at[row] = at }
  }

  unit_at
}

fn amounts_of(column: Column) -> List<Unit> {
  claim are_amounts_of(result, column, column.cells.size)

  var units = List<Unit>()
  for row in 0..column.cells.size {
    if column.amount(row) is some(worth) and worth != 0 { units.push(Unit { rows: [row], worth }) }
  }

  units
}

fn groups_of(column: Column, rows: [Size], ignores_case: Bool = false) -> List<Unit> {
  claim are_groups_of(result, column, rows, ignores_case)

  var groups = Map<Text, Unit>()
  for at, row in rows {
    invariant every value, unit in groups {
      unit.rows.size > 0 and unit.worth == 1 and every member in unit.rows {
        member < column.cells.size
          and column.cells[member] != ""
          and value_in(column, member, ignores_case) == value.bytes
      }
    }

    invariant every done in rows[..at] {
      done < column.cells.size
        and (column.cells[done] == "" or any _, unit in groups { unit.rows.has(done) })
    }

    cell = column.cells[row]
    if cell.is_empty() { continue }
    value: Text = if ignores_case { unicode.fold_simple(cell) } else { cell }
    groups.get_or_insert(value, Unit { rows: [] }).rows.push(row)
  }

  groups.values()
}
