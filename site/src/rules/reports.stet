// One definition run over the sheet, with its total shared out among the rows.
//
// A customer with three rows adds 1 to a count of customers, and not a third for each. So one of
// her rows is her carrier, and the others add nothing. The page and README.md call that the row
// that stands for her.
import ./amounts { Amount }
import ./counting { Unit }
import ./definitions { Definition }
import ./meanings
import ./sheets { Sheet }
import ./thresholds { Miss }

part proofs/reports

pub type Report {
  pub readonly units: List<Unit>,
  pub readonly kept: List<Bool>,
  pub readonly misses: Map<Size, Miss>,
  // For each row, the position of the unit that it belongs to.
  unit_at: List<Size?>,
  // For each unit, whether any of its rows is kept.
  is_counted: List<Bool>,
}
  claim @unit_at.size == @kept.size and @is_counted.size == @units.size
  claim every at, unit in @units {
    unit.rows.size > 0 and every row in unit.rows { row < @unit_at.size and @unit_at[row] == at }
  }
  claim every row, found in @unit_at {
    if found is some(at) { at < @units.size and @units[at].rows.has(Size(row)) }
  }
  claim every at, unit in @units { @is_counted[at] == unit.has_kept_row(@kept) }

// Each unit has a carrier, which is one of its own rows.
pub spec fn Report.is_carried_by(self, carriers: [Size]) -> Bool {
  carriers.size == @units.size and every at, unit in @units { unit.rows.has(carriers[at]) }
}

pub spec fn Report.is_run_of(self, definition: Definition, sheet: Sheet) -> Bool {
  counting.are_units_of(@units, definition.counting, sheet)
    and @kept.size == sheet.row_count
    and every row, is_kept in @kept { is_kept == meanings.is_kept(row, definition, sheet) }
}

pub spec fn Report.total(self) -> Amount { counting.worth_kept(@units, @kept) }

pub fn Report.new(definition: Definition, sheet: Sheet) -> Report {
  claim result.units == definition.counting.units(sheet)
  claim result.is_run_of(definition, sheet)
  claim result.total() == meanings.total(definition, sheet)

  units = definition.counting.units(sheet)
  kept = definition.keeps(sheet)
  proof counting.units_add_up(definition, sheet, units, kept)
  unit_at = counting.positions(units, sheet.row_count)
  misses = definition.misses(sheet)
  Report { is_counted: units.map(unit => unit.is_kept(kept)), units, kept, misses, unit_at }
}

pub fn Report.unit_of(self, row: Size) -> Size? { @unit_at[row] }

// The first row that's kept of the unit that this row belongs to.
pub fn Report.first_kept_with(self, row: Size) -> Size? {
  @units[try @unit_at[row]].rows.first_where(member => @kept[member])
}

// Whether the report counts the unit that this row belongs to, through this row or another.
fn Report.counts(self, row: Size) -> Bool { @unit_at[row] is some(unit) and @is_counted[unit] }

// A carrier adds all that its unit does, and any other row adds nothing.
pub spec fn Report.carried(self, carriers: [Size], row: Int) -> Amount {
  some(some(at)) = @unit_at.get(row) else return 0
  if carriers.get(at) == row { @units[at].adds(@kept) } else { 0 }
}

// What each row adds to the total. Whichever rows are the carriers, nothing is lost or made up.
pub fn Report.shares(self, carriers: [Size]) -> List<Amount> {
  proved require @is_carried_by(carriers)
  claim result.size == @kept.size and result.sum() == @total()
  claim every row, share in result { share == @carried(carriers, row) }

  var shares = List<Amount>.filled(@kept.size, 0)
  for at, unit in @units {
    if unit.is_kept(@kept) { shares[carriers[at]] += unit.worth }
  }

  shares
}

// Picks a carrier for each unit of each report. Where it can, it has one row carry a unit of both,
// so that a customer who's in both totals isn't shown as lost on one row and gained on another.
// Otherwise it picks the kept row that the fewest clauses object to, which best explains her move.
// Ties go to the row whose cells come first, so where a row was pasted has no say.
pub fn choose_carriers(
  left: Report,
  right: Report,
  rows_by_cells: [Size],
  objections: fn(Size) -> Int,
) -> (List<Size>, List<Size>) {
  proved require left.kept.size == right.kept.size
    and sheets.lists_every_row(rows_by_cells, left.kept.size)
  claim left.is_carried_by(result.0) and right.is_carried_by(result.1)

  // If the two count alike, a customer can't be lost on one row and gained on another.
  claim if left.units == right.units { result.0 == result.1 }

  var on_left = List<Size?>.filled(left.units.size, none)
  var on_right = List<Size?>.filled(right.units.size, none)

  // Rows that both reports keep are paired first, and then those that only one does.
  pair_up(left, right, rows_by_cells, 2, edit on_left, edit on_right)
  pair_up(left, right, rows_by_cells, 1, edit on_left, edit on_right)
  prove if left.units == right.units {
    every at in 0..on_left.size {
      if left.is_counted[at] and right.is_counted[at] { on_left[at] is not none }
    }
  } by {
    all_are_paired(left, right, rows_by_cells, on_left)
  }

  left.carry_by_kept_rows(edit on_left, objections)
  right.carry_by_kept_rows(edit on_right, objections)
  (left.carry_the_rest(on_left, on_right), right.carry_the_rest(on_right, on_left))
}

// Has each row that so many of the reports keep carry a unit of both, if both still need one.
fn pair_up(
  left: Report,
  right: Report,
  rows: [Size],
  keepers: Int,
  edit on_left: List<Size?>,
  edit on_right: List<Size?>,
) {
  proved require are_paired(left, right, on_left, on_right)
  claim are_paired(left, right, on_left, on_right)
  claim every at, was in old on_left { was is none or on_left[at] == was }
  claim every row in rows { is_paired(left, right, on_left, row, keepers) }

  for row in rows {
    invariant every at, was in old on_left { was is none or on_left[at] == was }

    if Int(left.kept[row]) + Int(right.kept[row]) != keepers { continue }
    if not left.counts(row) or not right.counts(row) { continue }
    (some(left_unit), some(right_unit)) = (left.unit_of(row), right.unit_of(row)) else continue
    if on_left[left_unit] is none and on_right[right_unit] is none {
      on_left[left_unit] = row
      on_right[right_unit] = row
    }
  }
}

fn Report.carry_by_kept_rows(self, edit carriers: List<Size?>, objections: fn(Size) -> Int) {
  proved require @is_partly_carried_by(carriers)
  claim @is_partly_carried_by(carriers)
  claim every at, was in old carriers { @is_filled_in(at, was, carriers[at]) }

  for at, unit in @units {
    if carriers[at] is not none { continue }
    carriers[at] = unit.rows.filter(row => @kept[row]).min_by(row => objections(row))
  }
}

// A unit that this report doesn't count still needs a carrier, since a mix of the two may count it.
// It follows the other report's choice, so that two reports that count alike agree on every
// carrier.
fn Report.carry_the_rest(self, chosen: [Size?], others: [Size?]) -> List<Size> {
  proved require @is_partly_carried_by(chosen)
  claim @is_carried_by(result)
  claim if @is_partly_carried_by(others) {
    every at, unit in @units { result[at] == (chosen[at] else others[at] else unit.rows[0]) }
  }

  taken = Set.of(others.filter_map(row => row))
  List.filled_by(@units.size, at => {
    rows = @units[at].rows
    chosen[at] else rows.first_where(row => taken.has(row)) else rows[0]
  })
}
