// Makes a setup safe to run on a table other than the one that it was made for.
import ./conditions { Entry, suits }
import ./counting { Counting, Method }
import ./definitions { Period }
import ./filters { Alternative }
import ./pairs { Side, both }
import ./setups { Setup }
import ./sheets { Sheet }
import ./thresholds { ThresholdEntry }

// Both sides count every row.
pub fn fresh(sheet: Sheet) -> Setup { Setup { date_column: both(first_date_column(sheet)) } }

// A report that counts customers most likely has its threshold for each customer.
pub fn fresh_threshold(counting: Counting, sheet: Sheet) -> ThresholdEntry {
  counts_values = counting.method is :distinct | :distinct_any_case
  ThresholdEntry { column: if counts_values { counting.column } else { sheet.columns[0].name } }
}

// Drops or resets each clause that needs a column, or a kind of column, that the sheet lacks.
pub fn fitted(take setup: Setup, sheet: Sheet) -> Setup {
  claim result.keeps_faith_with(old setup)

  var fit = setup
  fit.filters.retain(filter => lacking(filter.columns(), sheet).is_empty())
  if not lacking(fit.columns_in(:threshold), sheet).is_empty() {
    fit.threshold = Setup {}.threshold
  }

  for side in Side.all {
    for edit filter in fit.filters {
      if not filter.alternatives.on(side).all(alternative => can_ask(alternative, sheet)) {
        filter.alternatives.set(side, filters.asking_nothing(filter.column))
      }
    }

    if not sheet.names_of(:date).has(fit.date_column.on(side)) {
      fit.date_column.set(side, first_date_column(sheet))
      fit.period.set(side, Period {})
    }

    if fit.threshold.on(side) is some(entry) and not can_count(entry.measure, sheet) {
      fit.threshold.set(side, none)
    }

    if not can_count(fit.counting.on(side), sheet) { fit.counting.set(side, Counting {}) }
  }

  fit
}

// Whether fitting removes nothing. A setup that had no date column loses nothing by getting one.
pub fn fits(setup: Setup, sheet: Sheet) -> Bool {
  var fit = fitted(setup, sheet)
  if setup.date_column == both(Text("")) { fit.date_column = setup.date_column }
  fit == setup
}

// Those of these columns that the sheet doesn't have, once each.
pub fn lacking(columns: [Text], sheet: Sheet) -> List<Text> {
  Set.of(columns.filter(column => sheet.find(column) is none)).keys()
}

fn can_ask(alternative: Alternative, sheet: Sheet) -> Bool {
  suits(alternative.entry.operator.operand, sheet.column(alternative.column).kind)
}

fn first_date_column(sheet: Sheet) -> Text { sheet.names_of(:date).first() else "" }

fn can_count(counting: Counting, sheet: Sheet) -> Bool {
  counting.method == :rows or columns_for(counting.method, sheet).has(counting.column)
}

// The columns that a method can count by.
pub fn columns_for(method: Method, sheet: Sheet) -> List<Text> {
  match method {
    :rows => []
    :distinct | :distinct_any_case => sheet.names()
    :sum => sheet.names_of(:number)
  }
}

// Changes the method, and keeps the column if the new method can use it.
pub fn with_method(counting: Counting, method: Method, sheet: Sheet) -> Counting {
  usable = columns_for(method, sheet)
  if usable.has(counting.column) { return Counting { method, column: counting.column } }
  Counting { method, column: usable.first() else return Counting {} }
}

// Changes the column, and keeps the operator if it suits. The picked values were the old column's.
pub fn with_column(alternative: Alternative, column: Str, sheet: Sheet) -> Alternative {
  var moved = Alternative { column, entry: Entry { ..alternative.entry, values: [] } }
  if not can_ask(moved, sheet) { moved.entry.operator = :one_of }
  moved
}
