// What a definition means, row by row, as README.md gives it. The claims are stated by these, so
// they call none of the code that filters, groups or totals, and mustn't be merged with it.
import time { Date }
import unicode
import ./amounts { Amount }
import ./conditions { Condition }
import ./counting { Counting }
import ./definitions { Criterion, Definition, Period, Requirement }
import ./sheets { Sheet }
import ./thresholds { Threshold }

// One cell, with the number or the date that was read from it.
pub spec data Cell { text: Text = "", amount: Amount? = none, date: Date? = none }

pub spec fn cell_at(sheet: Sheet, name: Str, row: Int) -> Cell {
  column = sheet.find(name) else return Cell {}
  if not 0 <= row < sheet.row_count { return Cell {} }
  Cell { text: column.cells[row], amount: column.amount(row), date: column.date(row) }
}

pub spec fn meets(cell: Cell, condition: Condition) -> Bool {
  match condition {
    :anything => true
    :one_of(values) => any value in values { value == cell.text }
    :none_of(values) => every value in values { value != cell.text }
    :contains(search) => unicode.folded(cell.text).contains(unicode.folded(search.typed))
    :lacks(search) => not unicode.folded(cell.text).contains(unicode.folded(search.typed))
    :at_least(limit) => cell.amount is some(amount) and not amount < limit
    :more_than(limit) => cell.amount is some(amount) and limit < amount
    :at_most(limit) => cell.amount is some(amount) and not limit < amount
    :less_than(limit) => cell.amount is some(amount) and amount < limit
    :on_or_after(limit) => cell.date is some(date) and not date < limit
    :on_or_before(limit) => cell.date is some(date) and not limit < date
  }
}

// A period includes both its ends, and a row with no date is outside any end that it has.
pub spec fn is_within(cell: Cell, period: Period) -> Bool {
  (if period.from is some(first) { cell.date is some(date) and not date < first })
    and (if period.to is some(last) { cell.date is some(date) and not last < date })
}

pub spec fn passes(row: Int, requirement: Requirement, sheet: Sheet) -> Bool {
  any criterion in requirement.any_of {
    meets(cell_at(sheet, criterion.column, row), criterion.condition)
  }
}

// Whether a requirement has this criterion, or one whose text differs from it only in case.
pub spec fn asks(requirement: Requirement, criterion: Criterion) -> Bool {
  any own in requirement.any_of {
    own.column == criterion.column and match (own.condition, criterion.condition) {
      (:contains(one), :contains(other)) | (:lacks(one), :lacks(other)) =>
        unicode.folded(one.typed) == unicode.folded(other.typed)
      else => own.condition == criterion.condition
    }
  }
}

pub spec fn passes_all(row: Int, definition: Definition, sheet: Sheet) -> Bool {
  opaque
  is_within(cell_at(sheet, definition.date_column, row), definition.period)
    and every requirement in definition.requirements { passes(row, requirement, sheet) }
}

// Says of each row whether it passes the filters and the period.
pub spec fn passing(definition: Definition, sheet: Sheet) -> [Bool] {
  range_list(0, sheet.row_count).map(row => passes_all(row, definition, sheet))
}

pub spec fn is_kept(row: Int, definition: Definition, sheet: Sheet) -> Bool {
  opaque
  passes_all(row, definition, sheet)
    and if definition.threshold is some(threshold) {
      group_meets(row, threshold, passing(definition, sheet), sheet)
    }
}

// A row that's blank in the grouping column has no group.
pub spec fn group_meets(row: Int, threshold: Threshold, passed: [Bool], sheet: Sheet) -> Bool {
  opaque
  measure =
    range_list(0, sheet.row_count).sum(other => adds_to_group(other, row, threshold, passed, sheet))
  cell_at(sheet, threshold.column, row).text != "" and match threshold.bound {
    :at_least => not measure < threshold.limit
    :more_than => threshold.limit < measure
    :at_most => not threshold.limit < measure
    :less_than => measure < threshold.limit
  }
}

// What another row adds to the measure of this row's group, unless it repeats an earlier one there.
pub spec fn adds_to_group(
  other: Int,
  row: Int,
  threshold: Threshold,
  passed: [Bool],
  sheet: Sheet,
) -> Amount {
  opaque
  if passed.get(other) != true or not share_group(other, row, threshold, sheet) { return 0 }
  repeats = any earlier in 0..other {
    passed.get(earlier) == true
      and share_group(earlier, row, threshold, sheet)
      and count_as_one(earlier, other, threshold.measure, sheet)
  }

  if repeats { 0 } else { worth(other, threshold.measure, sheet) }
}

pub spec fn share_group(row: Int, other: Int, threshold: Threshold, sheet: Sheet) -> Bool {
  opaque
  text = cell_at(sheet, threshold.column, row).text
  other_text = cell_at(sheet, threshold.column, other).text
  if text == "" or other_text == "" { return false }
  if threshold.ignores_case {
    unicode.folded(text) == unicode.folded(other_text)
  } else {
    text == other_text
  }
}

// What a row adds if it's counted. A blank isn't a value, and a cell with no number adds nothing.
pub spec fn worth(row: Int, counting: Counting, sheet: Sheet) -> Amount {
  opaque
  cell = cell_at(sheet, counting.column, row)
  match counting.method {
    :rows => 1
    :distinct | :distinct_any_case => if cell.text == "" { 0 } else { 1 }
    :sum => cell.amount else 0
  }
}

// Whether two rows are of the same thing, such as one customer, which is only counted once.
pub spec fn count_as_one(row: Int, other: Int, counting: Counting, sheet: Sheet) -> Bool {
  opaque
  if worth(row, counting, sheet) == 0 or worth(other, counting, sheet) == 0 { return false }
  text = cell_at(sheet, counting.column, row).text
  other_text = cell_at(sheet, counting.column, other).text
  match counting.method {
    :rows | :sum => row == other
    :distinct => text == other_text
    :distinct_any_case => unicode.folded(text) == unicode.folded(other_text)
  }
}

// The kept rows are added up, leaving out any that repeats an earlier one.
pub spec fn total(definition: Definition, sheet: Sheet) -> Amount {
  range_list(0, sheet.row_count).sum(row => adds_anew(row, definition, sheet))
}

pub spec fn adds_anew(row: Int, definition: Definition, sheet: Sheet) -> Amount {
  opaque
  is_new = is_kept(row, definition, sheet) and not is_repeat(row, definition, sheet)
  if is_new { worth(row, definition.counting, sheet) } else { 0 }
}

pub spec fn is_repeat(row: Int, definition: Definition, sheet: Sheet) -> Bool {
  any earlier in 0..row {
    is_kept(earlier, definition, sheet) and count_as_one(earlier, row, definition.counting, sheet)
  }
}
