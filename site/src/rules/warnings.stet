// What could make a total differ from the one in the original report. Each public function has the
// warnings for one place.
import ./amounts
import ./columns { Column }
import ./dates
import ./fitting
import ./pairs { Side }
import ./setups { Clause, Setup }
import ./sheets { Sheet }
import ./wording

// `unfinished` has the clauses that it's about, if it's about ones that are half filled in.
pub data Warning { words: Text, unfinished: List<(Side, Clause)> = [] }

pub fn Warning.is_of_unfinished(self) -> Bool { not @unfinished.is_empty() }

// These go under the totals, and at the end of the copied walk.
pub fn for_totals(setup: Setup, sheet: Sheet) -> List<Warning> {
  var found = List<Warning>()
  for (noun, unfinished) in [
    ("filter", setup.unfinished_filters()),
    ("threshold", setup.unfinished_thresholds()),
  ] {
    words = "A {noun} under Definitions is unfinished, so these totals don't apply it."
    if not unfinished.is_empty() { found.push(Warning { words, unfinished }) }
  }

  used = setup.used_columns()
  for column in sheet.columns {
    if not used.has(column.name) { continue }
    for words in flaws_in(column) + doubt_in(column) { found.push(Warning { words }) }
  }

  found
}

// The Table tab adds the flaws of the columns that aren't in use. No total rests on how those were
// read, so it says nothing of doubt.
pub fn for_table_tab(setup: Setup, sheet: Sheet) -> List<Text> {
  used = setup.used_columns()
  sheet.columns.flat_map(column => if used.has(column.name) { [] } else { flaws_in(column) })
}

// The paste dialog names each column that the new table lacks, with the clause that needs it.
pub fn for_paste(setup: Setup, sheet: Sheet) -> Text? {
  var needs = List<Text>()
  for clause in setup.clauses() {
    // The period reads the date columns, which are named once.
    if clause == :period { continue }
    names = fitting.lacking(setup.columns_in(clause).filter(name => name != ""), sheet)
    if not names.is_empty() {
      needs.push("{wording.list(names, "and")}, for “{wording.title(setup, clause)}”")
    }
  }

  if needs.is_empty() { none } else { "This table lacks {needs.join("; ")}." }
}

fn flaws_in(column: Column) -> List<Text> {
  var found = List<Text>()
  if column.unreadable > 0 {
    effect = if column.kind == :date {
      "A row without a date is in no period."
    } else {
      "A row without a number adds nothing to a sum, and fails any comparison."
    }

    found.push("{column.unreadable.with_noun("cell")} in {column.name} couldn't be read. {effect}")
  }

  if column.is_rounded {
    found.push("The numbers in {column.name} were rounded to four decimal places.")
  }

  if column.currencies.size > 1 {
    signs = wording.list(column.currencies, "and")
    found.push(
      "The column {column.name} mixes {signs}. Its numbers are added and compared as they stand."
    )
  }

  found
}

fn doubt_in(column: Column) -> List<Text> {
  row = column.doubtful_row else return []

  // A number has no separators here, since they're what is in doubt.
  (choice, reading) = match (column.date(row), column.amount(row)) {
    (some(date), _) => ("order of day and month", dates.show(date))
    (_, some(amount)) => ("decimal mark", amounts.show_ungrouped(amount))
    else => panic("a cell that's in doubt has been read")
  }

  ["The {choice} in {column.name} is in doubt. “{column.cells[row]}” was read as {reading}."]
}
