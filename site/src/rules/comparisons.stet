// Runs both definitions over the sheet, and gives each row that changes to one step of the walk.
//
// A mix takes each difference from one side or the other. The work goes in this order:
//
// 1. `Verdicts` records what each filter and period says of each row. Under a threshold that isn't
//    enough, so a `Census` lists the rows that each mix keeps. A `Judge` holds the two.
// 2. The judge makes a `Run` of each side: its `Report`, and a carrier for each thing that it
//    counts. A carrier is README.md's "row that stands for" a customer.
// 3. The judge finds each row's `Share`, with its step, and its causes.
// 4. A `Walk` adds up the shares.
//
// `Dispute` and `Trial` never run, and are only for the claims. A dispute says slowly and plainly
// which rows a mix keeps, so it's what the verdicts and the census are proved against. A trial adds
// the carriers, and says what each row adds, so it's what the shares are proved against.
import ./definitions { Definition }
import ./judges { Judge, is_account_of, moves, trial_of }
import ./meanings
import ./mixes { Dispute, Trial }
import ./pairs { Pair, Side }
import ./runs { Run }
import ./setups { Clause, Setup }
import ./sheets { Sheet }
import ./verdicts { Verdicts }
import ./walks { Share, Walk }
import ./ways

part proofs/comparisons

pub type Comparison {
  // Step n of the walk changes difference n from the left side's wording to the right's.
  pub readonly differences: List<Clause>,
  pub readonly walk: Walk,
  // For each row, the steps that have a say in what it adds.
  pub readonly causes: List<List<Size>>,
  pub readonly runs: Pair<Run>,
  pub readonly verdicts: Verdicts,
}

// Whether this row, or one that counts as the same, passes and is in a group that meets any
// threshold.
spec fn has_earned_place(row: Int, definition: Definition, sheet: Sheet) -> Bool {
  opaque
  any other in 0..sheet.row_count {
    meanings.count_as_one(other, row, definition.counting, sheet)
      and meanings.passes_all(other, definition, sheet)
      and if definition.threshold is some(threshold) {
        meanings.group_meets(other, threshold, meanings.passing(definition, sheet), sheet)
      }
  }
}

// The setup has to have been fitted to the sheet.
pub fn Comparison.new(setup: Setup, sheet: Sheet) -> Comparison {
  require setup.can_be_walked()

  // The walk's ends are the totals that each definition gives by itself.
  claim result.walk.start == meanings.total(setup.definition(:left), sheet)
  claim result.walk.end == meanings.total(setup.definition(:right), sheet)
  claim result.differences == setup.differences()
  claim result.walk.steps.size == result.differences.size

  spec trial = trial_of(Dispute { setup, differences: result.differences, sheet }, result.runs)
  claim result.walk.shares.size == sheet.row_count and result.causes.size == sheet.row_count

  // Each row has what it adds to the two totals, and the step that settles it.
  claim every row, share in result.walk.shares {
    share.left == trial.adds_after(row, 0)
      and share.right == trial.adds_after(row, result.differences.size)
  }

  claim every row, share in result.walk.shares { trial.is_step_of(row, share.step) }

  // A row is marked just if it moves, and several differences affect it.
  claim every row, share in result.walk.shares {
    share.depends_on_order == (moves(share) and trial.is_affected_by_several(row))
  }

  // Every row names just the differences that affect it, whether it moves or not.
  claim every row, causes in result.causes { trial.are_causes_of(row, causes) }

  // Nobody is told that one difference is to blame for a row when another could be.
  claim every row, share in result.walk.shares {
    if moves(share) and not share.depends_on_order { trial.is_only_cause(row, share.step) }
  }

  // Nothing is in a total unless it has a row that passes, in a group that meets any threshold.
  claim every row, share in result.walk.shares {
    (share.left == 0 or has_earned_place(row, setup.definition(:left), sheet))
      and (share.right == 0 or has_earned_place(row, setup.definition(:right), sheet))
  }

  // One row stands for each customer, so she's never counted twice, or missed.
  claim trial.has_one_row_for_each(:left) and trial.has_one_row_for_each(:right)

  // If the two count alike and both count her, she isn't shown as lost or as gained.
  claim every row, share in result.walk.shares {
    if setup.counting.left == setup.counting.right and trial.dispute.is_in_both(row) {
      share.step is none
    }
  }

  differences = setup.differences()
  judge = Judge(setup, sheet, differences)
  runs = judge.run_both(setup, sheet)
  (shares, causes) = judge.explain_rows(runs)

  // These steps never run. They get the last few claims from the account of each row.
  proof judges.one_row_for_each(judge, runs, :left)
  proof judges.one_row_for_each(judge, runs, :right)
  prove every row, share in shares {
    if moves(share) and not share.depends_on_order {
      trial_of(judge.dispute, runs).is_only_cause(row, share.step)
    }
  } by {
    step_is_a_cause(row, share, causes[row], trial_of(judge.dispute, runs))
  }

  prove every row, share in shares {
    (share.left == 0 or has_earned_place(row, setup.definition(:left), sheet))
      and (share.right == 0 or has_earned_place(row, setup.definition(:right), sheet))
  } by {
    ends_are_earned(trial_of(judge.dispute, runs), row)
  }

  Comparison {
    walk: Walk(shares, differences.size),
    differences,
    causes,
    runs,
    verdicts: judge.verdicts,
  }
}
