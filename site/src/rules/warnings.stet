// What could make a total differ from the one in the original report, for the page and the memo.
import ./amounts
import ./columns { Column }
import ./dates
import ./fitting
import ./setups { Setup }
import ./sheets { Sheet }
import ./wording

pub const unfinished_filter =
  "A filter under Definitions is unfinished, so these totals don't apply it."

pub const unfinished_threshold =
  "A threshold under Definitions is unfinished, so these totals don't apply it."

// The warnings on the columns that either report uses.
pub fn on_cells(setup: Setup, sheet: Sheet) -> List<Text> {
  used = setup.used_columns()
  sheet.columns.flat_map(column => if used.has(column.name) {
    on_column(column) + on_doubt(column)
  } else {
    []
  })
}

fn on_doubt(column: Column) -> List<Text> {
  row = column.doubtful_row else return []

  // A number has no separators here, since they're what is in doubt.
  (choice, reading) = match (column.date(row), column.amount(row)) {
    (some(date), _) => ("order of day and month", dates.show(date))
    (_, some(amount)) => ("decimal mark", amounts.show(amount).replace(",", ""))
    else => panic("a cell that's in doubt has been read")
  }

  ["The {choice} in {column.name} is in doubt. “{column.cells[row]}” was read as {reading}."]
}

pub fn on_column(column: Column) -> List<Text> {
  var found = List<Text>()
  if column.unreadable > 0 {
    effect = if column.kind == :date {
      "A row without a date is in no period."
    } else {
      "A row without a number adds nothing to a sum, and fails any comparison."
    }

    found.push("{column.unreadable.with_noun("cell")} in {column.name} couldn't be read. {effect}")
  }

  if column.is_rounded {
    found.push("The numbers in {column.name} were rounded to four decimal places.")
  }

  if column.currencies.size > 1 {
    signs = wording.list(column.currencies, "and")
    found.push(
      "The column {column.name} mixes {signs}. Its numbers are added and compared as they stand."
    )
  }

  found
}

// Names each column that another table lacks, with the clause that needs it.
pub fn on_lacking(setup: Setup, sheet: Sheet) -> Text? {
  var needs = List<Text>()
  for clause in setup.clauses() {
    // The period reads the date columns, which are named once.
    if clause == :period { continue }
    names = fitting.lacking(setup.columns_in(clause).filter(name => name != ""), sheet)
    if not names.is_empty() {
      needs.push("{wording.list(names, "and")}, for “{wording.title(setup, clause)}”")
    }
  }

  if needs.is_empty() { none } else { "This table lacks {needs.join("; ")}." }
}
