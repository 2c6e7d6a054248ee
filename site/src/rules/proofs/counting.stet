part of counting

spec fn are_amounts_of(units: [Unit], column: Column, row_count: Int) -> Bool {
  row_count <= column.cells.size
    and (every unit in units {
      unit.rows.size == 1
        and unit.rows[0] < row_count
        and unit.worth != 0
        and column.amount(unit.rows[0]) == unit.worth
    })
    and (every later, unit in units {
      every earlier in 0..later { units[earlier].rows[0] < unit.rows[0] }
    })
    and every row in 0..row_count {
      (column.amount(row) else 0) == 0 or any unit in units { unit.rows[0] == row }
    }
}

spec fn value_in(column: Column, row: Int, ignores_case: Bool) -> [u8] {
  cell = column.cells.get(row) else return []
  if ignores_case { unicode.folded(cell) } else { cell.bytes }
}

spec fn are_groups_of(units: [Unit], column: Column, rows: [Size], ignores_case: Bool) -> Bool {
  (every unit in units {
    unit.rows.size > 0
      and unit.worth == 1
      and every row in unit.rows { row < column.cells.size and column.cells[row] != "" }
  })
    and (every at, unit in units {
      every other_at, other in units {
        every row in unit.rows {
          every other_row in other.rows {
            (at == other_at)
              == (value_in(column, row, ignores_case) == value_in(column, other_row, ignores_case))
          }
        }
      }
    })
    and every row in rows {
      row < column.cells.size
        and (column.cells[row] == "" or any unit in units { unit.rows.has(row) })
    }
}

// Adding up the units that have a kept row is the same as going through the rows. `kept` may stop
// short, which lets the proof take one row at a time.
pub proof fn units_add_up(definition: Definition, sheet: Sheet, units: [Unit], kept: [Bool]) {
  require are_units_of(units, definition.counting, sheet), kept.size <= sheet.row_count
  require every row, is_kept in kept { is_kept == meanings.is_kept(row, definition, sheet) }
  claim worth_kept(units, kept)
    == range_list(0, kept.size).sum(row => meanings.adds_anew(row, definition, sheet))

  if kept.size > 0 {
    units_add_up(definition, sheet, units, kept[..kept.size - 1])
    last_row_adds(definition, sheet, units, kept, Size(kept.size - 1))
  }
}

proof fn last_row_adds(
  definition: Definition,
  sheet: Sheet,
  units: [Unit],
  kept: [Bool],
  last: Size,
) {
  require are_units_of(units, definition.counting, sheet), last + 1 == kept.size <= sheet.row_count
  require every row, is_kept in kept { is_kept == meanings.is_kept(row, definition, sheet) }
  claim worth_kept(units, kept)
    == worth_kept(units, kept[..last]) + meanings.adds_anew(last, definition, sheet)

  if units.find_where(unit => unit.rows.has(last)) is some(at) {
    one_unit_differs(units, at, kept, kept[..last])
    prove every row in 0..last {
      units[at].rows.has(Size(row)) == meanings.count_as_one(row, last, definition.counting, sheet)
    }
  }
}

proof fn one_unit_differs(units: [Unit], at: Int, kept: [Bool], other: [Bool]) {
  require 0 <= at,
    every elsewhere, unit in units { elsewhere == at or unit.adds(kept) == unit.adds(other) }
  claim worth_kept(units, kept) - worth_kept(units, other)
    == if at < units.size { units[at].adds(kept) - units[at].adds(other) } else { 0 }

  if units.size > 0 { one_unit_differs(units[..units.size - 1], at, kept, other) }
}

spec fn are_disjoint(units: [Unit], row_count: Int) -> Bool {
  every at, unit in units {
    every row in unit.rows {
      row < row_count and every earlier in 0..at { not units[earlier].rows.has(row) }
    }
  }
}

spec fn are_positions(unit_at: [Size?], units: [Unit]) -> Bool {
  (every at, unit in units {
    every row in unit.rows { row < unit_at.size and unit_at[row] == at }
  })
    and every row, found in unit_at {
      if found is some(at) { at < units.size and units[at].rows.has(Size(row)) }
    }
}

pub proof fn positions_tell_apart(units: [Unit], unit_at: [Size?], way: Counting, sheet: Sheet) {
  require are_units_of(units, way, sheet)
  require unit_at.size == sheet.row_count and are_positions(unit_at, units)
  claim every row, found in unit_at {
    (found is none) == (meanings.worth(row, way, sheet) == 0)
      and if found is some(at) {
        at < units.size and units[at].worth == meanings.worth(row, way, sheet)
      }
  }

  claim every row, found in unit_at {
    every other, other_found in unit_at {
      meanings.count_as_one(row, other, way, sheet) == (found is not none and found == other_found)
    }
  }
}
