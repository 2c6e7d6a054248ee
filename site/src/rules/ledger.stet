// An account of every row: what each report makes of it, and what becomes of it in the walk.
import ./comparisons { Comparison }
import ./pairs { Side }
import ./setups { Clause }
import ./thresholds { Miss }
import ./verdicts { Refusal }
import ./walks { Kind }

// What one report makes of a row. The other rows named here belong to the same unit.
pub type Standing =
  | counted
  | counted_through(row: Size)
  | repeat_of(row: Size)
  | nothing_to_count
  | left_out(by: List<Refusal>)
  // It passes the filters and the period, but its group misses the threshold. It may still stand
  // for a value that's counted through a row of another group.
  | missed(miss: Miss, counted_through: Size?)

pub fn standing(comparison: Comparison, row: Size, side: Side) -> Standing {
  run = comparison.runs.on(side)
  is_added = adds_to(comparison, row, side)
  if run.report.kept[row] {
    if is_added { return :counted }
    return if run.carrier_of(row) is some(carrier) {
      :repeat_of(carrier)
    } else {
      :nothing_to_count
    }
  }

  through = if is_added {
    some(run.report.first_kept_with(row) else panic("its unit is counted"))
  } else {
    none
  }

  if run.report.misses.get(row) is some(miss) { return :missed(miss, through) }
  if through is some(other) { return :counted_through(other) }
  :left_out(comparison.verdicts.refusals(row, side))
}

fn adds_to(comparison: Comparison, row: Size, side: Side) -> Bool {
  share = comparison.walk.shares[row]
  (if side == :left { share.left } else { share.right }) != 0
}

pub type Outcome =
  | moves(step: Size, kind: Kind)
  // Another row of a customer who's gained or lost. It goes with her, and adds nothing more.
  | follows(step: Size, carrier: Size)
  // Several differences affect the row, but both reports end up treating it alike.
  | cancels_out
  | stays

pub fn outcome(comparison: Comparison, row: Size) -> Outcome {
  share = comparison.walk.shares[row]
  if share.step is some(step) { return :moves(step, share.kind()) }
  for side in Side.all {
    if standing(comparison, row, side) is :repeat_of(carrier)
        and comparison.walk.shares[carrier].step is some(step)
        and not adds_to(comparison, carrier, side.other())
        and not comparison.runs.on(side.other()).report.kept[row] {
      return :follows(step, carrier)
    }
  }

  if comparison.causes[row].size > 1 { :cancels_out } else { :stays }
}

// The rows that a step's difference affects, though that step doesn't count them.
pub data Reach { counted_elsewhere: Int = 0, canceled: Int = 0 }

pub fn reach(comparison: Comparison, outcomes: [Outcome], step: Size) -> Reach {
  var found = Reach {}
  for row, causes in comparison.causes {
    if not causes.has(step) { continue }
    match outcomes[row] {
      :moves(other, _) if other != step => found.counted_elsewhere += 1
      :cancels_out => found.canceled += 1
      else => {}
    }
  }

  found
}

pub type Selection = moved | step(Clause) | order_dependent | canceled_out | all

pub fn select(comparison: Comparison, outcomes: [Outcome], selection: Selection) -> List<Size> {
  var rows = List<Size>()
  for row, found in outcomes {
    if is_selected(found, selection, comparison.differences) { rows.push(row) }
  }

  rows
}

fn is_selected(found: Outcome, selection: Selection, differences: [Clause]) -> Bool {
  match (selection, found) {
    (:all, _) => true
    (:moved, :moves(_, _) | :follows(_, _)) => true
    (:step(clause), :moves(step, _) | :follows(step, _)) => differences[step] == clause
    (:order_dependent, :moves(_, kind)) => kind.depends_on_order
    (:canceled_out, :cancels_out) => true
    else => false
  }
}
