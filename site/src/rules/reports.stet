// One definition run over the sheet, with its total shared out among the rows.
//
// A customer with three rows adds 1 to a count of customers, and not a third for each. So one of
// her rows is her carrier, which stands for her in the walk, and the others add nothing.
import ./amounts { Amount }
import ./counting { Unit }
import ./definitions { Definition }
import ./meanings
import ./sheets { Sheet }

pub type Report {
  pub readonly units: List<Unit>,
  pub readonly kept: List<Bool>,
  // For each row, the position of the unit that it belongs to.
  unit_at: List<Size?>,
  // For each unit, whether any of its rows is kept.
  is_counted: List<Bool>,
}

pub spec fn Report.is_run_of(self, definition: Definition, sheet: Sheet) -> Bool {
  counting.are_units_of(@units, definition.counting, sheet)
    and @kept.size == sheet.row_count
    and every row, is_kept in @kept { is_kept == meanings.is_kept(row, definition, sheet) }
}

pub fn Report.new(definition: Definition, sheet: Sheet) -> Report {
  claim result.is_run_of(definition, sheet)
  claim counting.worth_kept(result.units, result.kept) == meanings.total(definition, sheet)

  units = definition.counting.units(sheet)
  kept = definition.keeps(sheet)
  proof counting.units_add_up(definition, sheet, units, kept)
  var unit_at = List<Size?>.filled(sheet.row_count, none)
  for at, unit in units {
    for row in unit.rows { unit_at[row] = at }
  }

  Report { is_counted: units.map(unit => unit.is_kept(kept)), units, kept, unit_at }
}

pub fn Report.unit_of(self, row: Size) -> Size? { @unit_at[row] }

// The first row that's kept of the unit that this row belongs to.
pub fn Report.first_kept_with(self, row: Size) -> Size? {
  @units[try @unit_at[row]].rows.first_where(member => @kept[member])
}

// Whether the report counts the unit that this row belongs to, through this row or another.
fn Report.counts(self, row: Size) -> Bool { @unit_at[row] is some(unit) and @is_counted[unit] }

// What each row adds to the total. Whichever rows are the carriers, nothing is lost or made up.
pub fn Report.shares(self, carriers: [Size]) -> List<Amount> {
  claim result.size == @kept.size and result.sum() == counting.worth_kept(@units, @kept)

  var shares = List<Amount>.filled(@kept.size, 0)
  for at, unit in @units {
    if unit.is_kept(@kept) { shares[carriers[at]] += unit.worth }
  }

  shares
}

// Picks a carrier for each unit of each report. Where it can, it has one row carry a unit of both,
// so that a customer who's in both totals isn't shown as lost on one row and gained on another.
// Otherwise it picks the kept row that the fewest clauses object to, which best explains her move.
// Ties go to the row whose cells come first, so where a row was pasted has no say.
pub fn choose_carriers(
  left: Report,
  right: Report,
  rows_by_cells: [Size],
  objections: fn(Size) -> Int,
) -> (List<Size>, List<Size>) {
  var on_left = List<Size?>.filled(left.units.size, none)
  var on_right = List<Size?>.filled(right.units.size, none)

  // Rows that both reports keep are paired first, and then those that only one does.
  for keepers in [2, 1] {
    for row in rows_by_cells {
      if Int(left.kept[row]) + Int(right.kept[row]) != keepers { continue }
      if not left.counts(row) or not right.counts(row) { continue }
      (some(left_unit), some(right_unit)) = (left.unit_of(row), right.unit_of(row)) else continue
      if on_left[left_unit] is none and on_right[right_unit] is none {
        on_left[left_unit] = row
        on_right[right_unit] = row
      }
    }
  }

  left.carry_by_kept_rows(edit on_left, objections)
  right.carry_by_kept_rows(edit on_right, objections)
  (left.carry_the_rest(on_left, on_right), right.carry_the_rest(on_right, on_left))
}

fn Report.carry_by_kept_rows(self, edit carriers: List<Size?>, objections: fn(Size) -> Int) {
  for at, unit in @units {
    if carriers[at] is not none { continue }
    carriers[at] = unit.rows.filter(row => @kept[row]).min_by(row => objections(row))
  }
}

// A unit that this report doesn't count still needs a carrier, since a mix of the two may count it.
// It follows the other report's choice, so that two reports that count alike agree on every
// carrier.
fn Report.carry_the_rest(self, chosen: [Size?], others: [Size?]) -> List<Size> {
  taken = Set.of(others.filter_map(row => row))
  List.filled_by(@units.size, at => {
    rows = @units[at].rows
    chosen[at] else rows.first_where(row => taken.has(row)) else rows[0]
  })
}
