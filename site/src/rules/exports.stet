// What the analyst takes away: the copied walk, and the download of every row.
import csv
import ./amounts { Amount }
import ./comparisons { Comparison }
import ./figures { Figures }
import ./ledger { Outcome, Reach }
import ./marks
import ./pairs { Side }
import ./row_text
import ./setups { Setup }
import ./sheets { Sheet }
import ./walks { Step }
import ./warnings
import ./wording { Names }

pub fn equation(shown: Figures) -> Text {
  var text = shown.show(shown.start)
  for step in shown.steps {
    sign = if step.change < 0 { "−" } else { "+" }
    text.add(" {sign} {shown.show(step.change.abs())}")
  }

  "{text} = {shown.show(shown.end)}"
}

pub fn copied_walk(
  comparison: Comparison,
  outcomes: [Outcome],
  setup: Setup,
  names: Names,
  sheet: Sheet,
  shown: Figures,
) -> Text {
  walk = comparison.walk
  (start, end) = (shown.show(shown.start), shown.show(shown.end))
  var lines: List<Text> = [
    "{names.title()}: {names.of(:left)} reports {start}, and {names.of(:right)} reports {end}.",
  ]
  if shown.note(walk) is some(note) { lines.push(note) }
  for at, clause in comparison.differences {
    change = shown.show_change(shown.steps[at].change)
    lines.push("\n{at + 1}. {wording.title(setup, clause)}: {change} ({parts_of(walk.steps[at])})")
    for side in Side.all {
      lines.push("   {names.of(side)}: {wording.phrase(setup, clause, side)}")
    }

    if others_affected(ledger.reach(comparison, outcomes, at)) is some(rows) {
      lines.push("   This difference also affects {rows}.")
    }
  }

  lines.push("\n{equation(shown)}")
  if walk.shares.any(share => share.depends_on_order) {
    lines.push(
      "A row that depends on order is affected by several differences. It's counted once, at one step, but how much of its amount each difference explains depends on the order of the steps."
    )
  }

  canceled = outcomes.count(outcome => outcome == :cancels_out)
  if canceled > 0 {
    lines.push("{row_text.canceled(canceled)} {row_text.canceling_explained}")
  }

  ending = warning_lines(setup, names, sheet)
  if not ending.is_empty() { lines.push("\n{ending.join("\n")}") }

  lines.join("\n")
}

// Unfinished clauses come last. Each is named, since the reader can't look under Definitions.
fn warning_lines(setup: Setup, names: Names, sheet: Sheet) -> List<Text> {
  var lines = List<Text>()
  for warning in warnings.for_totals(setup, sheet).sorted_by(found => found.is_of_unfinished()) {
    lines.push("Warning: {warning.words}")
    for (side, clause) in warning.unfinished {
      lines.push("   {names.of(side)}: {wording.title(setup, clause)}")
    }
  }

  lines
}

fn others_affected(reach: Reach) -> Text? {
  var counts = List<Text>()
  if reach.counted_elsewhere > 0 {
    counts.push("{reach.counted_elsewhere.with_noun("row")} counted at another step")
  }

  if reach.canceled > 0 {
    counts.push("{reach.canceled.with_noun("row that cancels", "rows that cancel")} out")
  }

  if counts.is_empty() { none } else { counts.join(", and ") }
}

fn parts_of(step: Step) -> Text {
  parts = step.parts.filter(part => part.rows > 0)
  if parts.is_empty() { return "no rows move" }
  parts.map(part => "{part.rows.with_commas()} {marks.label(part.kind)}").join("; ")
}

// Each row has what it adds to each total, so that a spreadsheet can check the sums.
pub fn rows_file(comparison: Comparison, setup: Setup, names: Names, sheet: Sheet) -> Text {
  (left, right) = (names.of(:left), names.of(:right))
  var out = csv.Writer.for_people(',')
  out.write_row(
    ["Row", "Adds to {left}", "Adds to {right}", "Change", "In the walk", "Overlap", left, right]
      + sheet.names()
  )
  for row, share in comparison.walk.shares {
    out.write_cell("{row + 1}")
    for amount in [share.left, share.right, share.change()] { out.write_cell(plain(amount)) }
    out.write_cell(row_text.outcome(ledger.outcome(comparison, row), row, comparison))
    out.write_cell(row_text.overlap(row, comparison))
    for side in Side.all {
      out.write_cell(row_text.standing(row, side, comparison, setup))
    }

    for column in sheet.columns { out.write_cell(column.cells[row]) }
    out.end_row()
  }

  // Excel needs the mark to read the file as UTF-8.
  "\u{feff}{out.take_text()}"
}

fn plain(amount: Amount) -> Text { amounts.show_ungrouped(amount).replace("−", "-") }
