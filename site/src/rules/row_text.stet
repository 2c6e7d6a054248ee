// The ledger in words, for the page, the memo and the download.
import ./comparisons { Comparison }
import ./ledger { Outcome }
import ./marks
import ./pairs { Side }
import ./setups { Clause, Setup }
import ./wording

pub const canceling_explained = "Depending on the order, one difference would bring such a row in and another would take it out. It's in both totals or in neither, so no step counts it."

pub fn canceled(rows: Int) -> Text { "{rows.with_noun("row cancels", "rows cancel")} out." }

pub fn standing(row: Size, side: Side, comparison: Comparison, setup: Setup) -> Text {
  found = ledger.standing(comparison, row, side)
  if comparison.runs.on(side).report.misses.get(row) is some(miss)
      and setup.applied_threshold(side) is some(threshold) {
    words = "Left out by threshold: {wording.miss(miss, threshold)}"

    // It may stand for a value that also has a row in another group.
    :counted_through(other) = found else return words
    return "{words}. Its value is counted through row {other + 1}"
  }

  match found {
    :counted => "Counted"
    :counted_through(other) => "Counted, through row {other + 1}"
    :repeat_of(other) => "Repeat of row {other + 1}"
    :nothing_to_count => "Nothing to count"
    :left_out(clauses) =>
      "Left out by {wording.list(clauses.map(clause => refuser(clause, setup)), "and")}"
  }
}

fn refuser(clause: Clause, setup: Setup) -> Text {
  if clause is :filter(id) and setup.filter(id) is some(filter) { filter.column } else { "date" }
}

pub fn outcome(found: Outcome, row: Size, comparison: Comparison) -> Text {
  match found {
    :moves(step, kind) => "Step {step + 1}: {marks.label(kind)}"
    :follows(step, carrier) => "Step {step + 1}: goes with row {carrier + 1}"
    :cancels_out => if comparison.walk.shares[row].left == 0 {
      "Cancels out: in neither total"
    } else {
      "Cancels out: in both totals"
    }
    :stays => "No change"
  }
}

// Names the steps that share a row. It's empty if there's only one.
pub fn overlap(row: Size, comparison: Comparison) -> Text {
  steps = comparison.causes[row]
  if steps.size < 2 { return "" }
  "Affected by steps {wording.list(steps.map(step => "{step + 1}"), "and")}"
}
