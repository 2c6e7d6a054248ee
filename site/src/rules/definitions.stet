// One complete definition of a figure, and the total that it gives.
import json { Json }
import time { Date }
import ./amounts { Amount }
import ./conditions { Condition }
import ./counting { Counting }
import ./meanings
import ./sheets { Sheet }
import ./thresholds { Gauge, Miss, Threshold }

// Both ends are included, and either may be left open.
pub data Period { from: Date? = none, to: Date? = none }
pub Period is Json

pub fn Period.is_open(self) -> Bool { @from is none and @to is none }

pub fn Period.is_backward(self) -> Bool { @from is some(from) and @to is some(to) and to < from }

// A row that has no date is only in a period that's open at both ends.
pub fn Period.includes(self, date: Date?) -> Bool {
  day = date else return @is_open()
  (@from else day) <= day <= (@to else day)
}

// Says of each row whether its date in that column is in the period.
pub fn Period.keeps(self, sheet: Sheet, date_column: Str) -> List<Bool> {
  claim result.size == sheet.row_count
  claim every row, is_kept in result {
    is_kept == meanings.is_within(meanings.cell_at(sheet, date_column, row), self)
  }

  if @is_open() { return List.filled(sheet.row_count, true) }
  column = sheet.column(date_column)
  List.filled_by(sheet.row_count, row => @includes(column.date(row)))
}

pub data Criterion { column: Text, condition: Condition }

// What one side of a filter asks. A row passes if any one of these holds.
pub data Requirement { any_of: List<Criterion> }

pub fn Requirement.new(column: Str, take condition: Condition) -> Requirement {
  Requirement { any_of: [Criterion { column, condition }] }
}

pub fn Requirement.allows_anything(self) -> Bool {
  @any_of.any(criterion => criterion.condition == :anything)
}

pub fn Requirement.has(self, criterion: Criterion) -> Bool {
  @any_of.any(
    own => own.column == criterion.column and own.condition.is_same_as(criterion.condition)
  )
}

// The order of the criteria, and the case of their text, only matter to the words.
pub fn Requirement.is_same_as(self, other: Requirement) -> Bool {
  @any_of.all(criterion => other.has(criterion)) and other.any_of.all(criterion => @has(criterion))
}

pub proof fn only_the_criteria_make_a_difference(one: Requirement, other: Requirement) {
  claim one.is_same_as(other) == every criterion: Criterion {
    meanings.asks(one, criterion) == meanings.asks(other, criterion)
  }
}

pub fn Requirement.keeps(self, sheet: Sheet) -> List<Bool> {
  claim result.size == sheet.row_count
  claim every row, is_kept in result { is_kept == meanings.passes(row, self, sheet) }

  var kept = List.filled(sheet.row_count, false)
  for at, criterion in @any_of {
    invariant kept.size == sheet.row_count
    invariant every row, is_kept in kept {
      is_kept == any done in @any_of[..at] {
        meanings.meets(meanings.cell_at(sheet, done.column, row), done.condition)
      }
    }

    column = sheet.column(criterion.column)
    kept =
      List.filled_by(sheet.row_count, row => kept[row] or criterion.condition.accepts(column, row))
  }

  kept
}

pub data Definition {
  requirements: List<Requirement> = [],
  date_column: Text = "",
  period: Period = Period {},
  threshold: Threshold? = none,
  counting: Counting = Counting {},
}

pub fn Definition.keeps(self, sheet: Sheet) -> List<Bool> {
  claim result.size == sheet.row_count
  claim every row, is_kept in result { is_kept == meanings.is_kept(row, self, sheet) }

  passing = @passing(sheet)
  if @threshold is some(threshold) { Gauge(threshold, sheet).keeps(passing) } else { passing }
}

// The rows that only the threshold leaves out.
pub fn Definition.misses(self, sheet: Sheet) -> Map<Size, Miss> {
  Gauge(@threshold else return Map(), sheet).misses(@passing(sheet))
}

// Says of each row whether it meets every requirement and is in the period.
fn Definition.passing(self, sheet: Sheet) -> List<Bool> {
  claim result == meanings.passing(self, sheet)

  var kept = @period.keeps(sheet, @date_column)
  for requirement in @requirements {
    for row, is_met in requirement.keeps(sheet) {
      if not is_met { kept[row] = false }
    }
  }

  kept
}

pub fn Definition.total(self, sheet: Sheet) -> Amount {
  claim result == meanings.total(self, sheet)

  (units, kept) = (@counting.units(sheet), @keeps(sheet))
  proof counting.units_add_up(self, sheet, units, kept)
  counting.total(units, kept)
}
