// The ledger in words, for the page, the copied walk and the download.
import ./comparisons { Comparison }
import ./ledger { Outcome }
import ./marks
import ./pairs { Side }
import ./setups { Setup }
import ./verdicts { Refusal }
import ./wording

pub const canceling_explained = "Depending on the order, one difference would bring such a row in and another would take it out. It's in both totals or in neither, so no step counts it."

pub fn canceled(rows: Int) -> Text { "{rows.with_noun("row cancels", "rows cancel")} out." }

pub fn standing(row: Size, side: Side, comparison: Comparison, setup: Setup) -> Text {
  match ledger.standing(comparison, row, side) {
    :counted => "Counted"
    :counted_through(other) => "Counted, through row {other + 1}"
    :repeat_of(other) => "Repeat of row {other + 1}"
    :nothing_to_count => "Nothing to count"
    :left_out(refusals) =>
      "Left out by {wording.list(refusals.map(refusal => refuser(refusal, setup)), "and")}"
    :missed(miss, counted_through) => {
      threshold = setup.applied_threshold(side) else panic("only a threshold can be missed")
      words = "Left out by threshold: {wording.miss(miss, threshold)}"
      other = counted_through else return words
      "{words}. Its value is counted through row {other + 1}"
    }
  }
}

fn refuser(refusal: Refusal, setup: Setup) -> Text {
  match refusal {
    :filter(id) => setup.filter(id)?.column else panic("the comparison was made from this setup")
    :period => "date"
  }
}

pub fn outcome(found: Outcome, row: Size, comparison: Comparison) -> Text {
  match found {
    :moves(step, kind) => "Step {step + 1}: {marks.label(kind)}"
    :follows(step, carrier) => "Step {step + 1}: goes with row {carrier + 1}"
    :cancels_out => if comparison.walk.shares[row].left == 0 {
      "Cancels out: in neither total"
    } else {
      "Cancels out: in both totals"
    }
    :stays => "No change"
  }
}

// Names the steps that share a row. It's empty if there's only one.
pub fn overlap(row: Size, comparison: Comparison) -> Text {
  steps = comparison.causes[row]
  if steps.size < 2 { return "" }
  "Affected by steps {wording.list(steps.map(step => "{step + 1}"), "and")}"
}
