// Runs both definitions over the sheet, and gives each row that changes to one step of the walk.
import ./amounts { Amount }
import ./censuses { Census }
import ./counting { Unit }
import ./definitions { Definition }
import ./meanings
import ./mixes { Dispute, Trial }
import ./pairs { Pair, Side }
import ./reports { Report }
import ./setups { Clause, Setup }
import ./sheets { Sheet }
import ./verdicts { Verdicts }
import ./walks { Share, Walk }
import ./ways { Mix, Place, Presence, Way }

part proofs/comparisons

pub data Run { report: Report, carriers: List<Size> }

pub type Comparison {
  // Step n of the walk changes difference n from the left side's wording to the right's.
  pub readonly differences: List<Clause>,
  pub readonly walk: Walk,
  // For each row, the steps that have a say in what it adds.
  pub readonly causes: List<List<Size>>,
  pub readonly runs: Pair<Run>,
  pub readonly verdicts: Verdicts,
}

spec fn trial_of(dispute: Dispute, runs: Pair<Run>) -> Trial {
  Trial { dispute, left: runs.left.carriers, right: runs.right.carriers }
}

spec fn moves(share: Share) -> Bool { share.left != share.right }

spec fn has_earned_place(row: Int, definition: Definition, sheet: Sheet) -> Bool {
  opaque
  any other in 0..sheet.row_count {
    meanings.count_as_one(other, row, definition.counting, sheet)
      and meanings.passes_all(other, definition, sheet)
      and if definition.threshold is some(threshold) {
        meanings.group_meets(other, threshold, meanings.passing(definition, sheet), sheet)
      }
  }
}

// The setup has to have been fitted to the sheet.
pub fn Comparison.new(setup: Setup, sheet: Sheet) -> Comparison {
  require setup.can_be_walked()

  // The walk's ends are the totals that each definition gives by itself.
  claim result.walk.start == meanings.total(setup.definition(:left), sheet)
  claim result.walk.end == meanings.total(setup.definition(:right), sheet)
  claim result.differences == setup.differences()
  claim result.walk.steps.size == result.differences.size

  spec trial = trial_of(Dispute { setup, differences: result.differences, sheet }, result.runs)
  claim result.walk.shares.size == sheet.row_count and result.causes.size == sheet.row_count

  // Each row has what it adds to the two totals, and the step that settles it.
  claim every row, share in result.walk.shares {
    share.left == trial.adds_after(row, 0)
      and share.right == trial.adds_after(row, result.differences.size)
  }

  claim every row, share in result.walk.shares { trial.is_step_of(row, share.step) }

  // A row is marked just if it moves, and several differences affect it.
  claim every row, share in result.walk.shares {
    share.depends_on_order == (moves(share) and trial.is_affected_by_several(row))
  }

  // Every row names just the differences that affect it, whether it moves or not.
  claim every row, causes in result.causes { trial.are_causes_of(row, causes) }

  // Nobody is told that one difference is to blame for a row when another could be.
  claim every row, share in result.walk.shares {
    if moves(share) and not share.depends_on_order { trial.is_only_cause(row, share.step) }
  }

  // Nothing is in a total unless it has a row that passes, in a group that meets any threshold.
  claim every row, share in result.walk.shares {
    (share.left == 0 or has_earned_place(row, setup.definition(:left), sheet))
      and (share.right == 0 or has_earned_place(row, setup.definition(:right), sheet))
  }

  // One row stands for each customer, so she's never counted twice, or missed.
  claim trial.has_one_row_for_each(:left) and trial.has_one_row_for_each(:right)

  // If the two count alike and both count her, she isn't shown as lost or as gained.
  claim every row, share in result.walk.shares {
    if setup.counting.left == setup.counting.right and trial.dispute.is_in_both(row) {
      share.step is none
    }
  }

  differences = setup.differences()
  found = Verdicts(setup, sheet, differences)
  judge = Judge {
    census: if setup.has_threshold() { Census(setup, sheet, differences, found) } else { none },
    verdicts: found,
    step_count: Place(differences.size),
    counting_place: verdicts.place_of(:counting, differences),
    dispute: proof_only(Dispute { setup, differences, sheet }),
  }

  runs = judge.run_both(setup, sheet)
  left = runs.left.report.shares(runs.left.carriers)
  right = runs.right.report.shares(runs.right.carriers)
  prove every row in 0..sheet.row_count {
    left[row] == trial_of(judge.dispute, runs).adds_after(Size(row), 0)
      and right[row] == trial_of(judge.dispute, runs).adds_after(Size(row), differences.size)
  } by {
    ends_are_shares(judge, runs, Size(row))
  }

  (shares, causes) = judge.trace(left, right, runs)
  proof one_row_for_each(judge, runs, :left)
  proof one_row_for_each(judge, runs, :right)
  prove every row, share in shares {
    if moves(share) and not share.depends_on_order {
      trial_of(judge.dispute, runs).is_only_cause(row, share.step)
    }
  } by {
    step_is_a_cause(row, share, causes[row], trial_of(judge.dispute, runs))
  }

  prove every row, share in shares {
    (share.left == 0 or has_earned_place(row, setup.definition(:left), sheet))
      and (share.right == 0 or has_earned_place(row, setup.definition(:right), sheet))
  } by {
    ends_are_earned(trial_of(judge.dispute, runs), row)
  }

  Comparison {
    walk: Walk(shares, differences.size),
    differences,
    causes,
    runs,
    verdicts: judge.verdicts,
  }
}

// The row that stands for this row's unit, if it has a unit.
pub fn Run.carrier_of(self, row: Size) -> Size? { @carriers[try @report.unit_of(row)] }

// The rows that this one stands for, itself among them. There are none unless it's a carrier.
fn Run.carried_by(self, row: Size) -> [Size] {
  unit = @report.unit_of(row) else return []
  if @carriers[unit] == row { @report.units[unit].rows } else { [] }
}

// What the row adds by this way of counting, when the other clauses let it in.
fn Run.worth_of(self, row: Size) -> Amount {
  unit = @report.unit_of(row) else return 0
  if @carriers[unit] == row { @report.units[unit].worth } else { 0 }
}

type Judge {
  verdicts: Verdicts,
  // Without a threshold, the verdicts say all that there is to know.
  census: Census?,
  step_count: Place,
  counting_place: Place?,
  dispute: ProofOnly<Dispute>,
}
  claim @step_count == @dispute.differences.size
    and @dispute.setup.differs_just_in(@dispute.differences)
  claim @counting_place == mixes.place_in(@dispute.differences, :counting)
  claim every row in 0..@dispute.sheet.row_count {
    every mix: Mix { @verdicts.keeps(row, mix) == @dispute.passes(row, mix) }
  }
  claim (@census is not none) == @dispute.setup.has_threshold()
  claim if @census is some(census) { census.is_of(@dispute) }
  claim if @counting_place is some(place) { not @verdicts.has_place(place) }

fn Judge.run_both(self, setup: Setup, sheet: Sheet) -> Pair<Run> {
  proved require identical(setup, @dispute.setup) and identical(sheet, @dispute.sheet)
  claim @has_run(result)
  claim result.left.report.total() == meanings.total(setup.definition(:left), sheet)
  claim result.right.report.total() == meanings.total(setup.definition(:right), sheet)

  left = Report(setup.definition(:left), sheet)
  right = Report(setup.definition(:right), sheet)
  prove every row in 0..sheet.row_count {
    left.kept[row] == @dispute.keeps(row, ways.stop(0))
      and right.kept[row] == @dispute.keeps(row, ways.stop(@step_count))
  } by {
    mixes.ends_are_the_definitions(@dispute, row)
  }

  (on_left, on_right) = reports.choose_carriers(left, right, sheet.rows_by_cells, row => {
    Side.all.sum(side => @verdicts.refusals(row, side).size)
      + Int(left.misses.has(row))
      + Int(right.misses.has(row))
  })

  Pair {
    left: Run { report: left, carriers: on_left },
    right: Run { report: right, carriers: on_right },
  }
}

fn Judge.trace(
  self,
  left: [Amount],
  right: [Amount],
  runs: Pair<Run>,
) -> (List<Share>, List<List<Size>>) {
  proved require @has_run(runs) and left.size == right.size == @dispute.sheet.row_count
  spec trial = trial_of(@dispute, runs)
  proved require every row in 0..left.size {
    left[row] == trial.adds_after(Size(row), 0)
      and right[row] == trial.adds_after(Size(row), @step_count)
  }

  claim result.0.size == left.size and result.1.size == left.size
  claim every row, share in result.0 { is_account_of(row, share, result.1[row], trial) }
  claim every share in result.0 { share.is_placed(@step_count) }
  claim result.0.sum(share => share.left) == left.sum()
  claim result.0.sum(share => share.right) == right.sum()

  var shares = List<Share>(), all_causes = List<List<Size>>()
  for row in 0..left.size {
    invariant shares.size == row and all_causes.size == row

    (share, causes) = @explain(row, left[row], right[row], runs)
    shares.push(share)
    all_causes.push(causes)
  }

  (shares, all_causes)
}

// Returns the row's share and its causes.
fn Judge.explain(
  self,
  row: Size,
  left: Amount,
  right: Amount,
  runs: Pair<Run>,
) -> (Share, List<Size>) {
  spec trial = trial_of(@dispute, runs)
  proved require @has_run(runs) and row < @dispute.sheet.row_count
  proved require left == trial.adds_after(row, 0) and right == trial.adds_after(row, @step_count)
  claim result.0.left == left and result.0.right == right and result.0.is_placed(@step_count)
  claim is_account_of(row, result.0, result.1, trial)

  found = if @census is some(census) {
    @mixes_that_count(row, runs, census)
  } else {
    @ways_to_count(row, runs)
  }

  var causes = ways.causes(found, @step_count)

  // The ways only say whether a row counts. If any mix counts it, how much for matters too.
  is_revalued = runs.left.worth_of(row) != runs.right.worth_of(row) and ways.ever_counts(found)
  proof worth_is_stake(self, runs, row, :left)
  proof worth_is_stake(self, runs, row, :right)
  prove every step in 0..@step_count {
    trial.is_affected(row, step)
      == (ways.can_change(found, Place(step)) or (is_revalued and @counting_place == step))
  } by {
    affects_by_ways(trial, found, row, Place(step))
  }

  if is_revalued and not causes.has(@counting_step()) {
    causes.push(@counting_step())
    causes.sort()
  }

  is_recounted = left != right and left != 0 and right != 0
  step = if is_recounted { some(@counting_step()) } else { ways.settling_step(found, @step_count) }
  prove trial.are_causes_of(row, causes)
  prove if left != right { (causes.size > 1) == trial.is_affected_by_several(row) } by {
    several_causes(row, causes, trial)
  }

  (Share { left, right, step, depends_on_order: step is not none and causes.size > 1 }, causes)
}

fn Judge.counting_step(self) -> Size {
  @counting_place else panic("only the way of counting changes what a row is worth")
}

// A row counts if it carries a unit, and any row of that unit is kept.
fn Judge.mixes_that_count(self, row: Size, runs: Pair<Run>, census: Census) -> Presence {
  proved require census.is_of(@dispute)
  proved require @has_run(runs) and row < @dispute.sheet.row_count
  claim describes(result, trial_of(@dispute, runs), row)

  (left, right) = (runs.left.carried_by(row), runs.right.carried_by(row))
  prove every mix: Mix {
    (trial_of(@dispute, runs).adds(row, mix) != 0) == keeps_any(
      @dispute,
      if ways.side_in(mix, @counting_place) == :left { left } else { right },
      mix,
    )
  } by {
    counts_by_its_members(self, runs, row, mix)
  }

  prove every mix: Mix {
    ways.side_in(mix & census.last, @counting_place) == ways.side_in(mix, @counting_place)
  } by {
    mixes.spare_bits_are_ignored(@dispute, row, mix, census.last)
  }

  if left.is_empty() and right.is_empty() { return :described([]) }
  answers = List.filled_by(Int(census.last) + 1, at => {
    members = if ways.side_taken(Mix(at), @counting_place) == :left { left } else { right }
    census.keeps_any(members, Mix(at))
  })

  :listed(answers, census.last)
}

// The same, where there's no threshold, and so no need to try every mix.
fn Judge.ways_to_count(self, row: Size, runs: Pair<Run>) -> Presence {
  proved require @census is none and @has_run(runs) and row < @dispute.sheet.row_count
  claim describes(result, trial_of(@dispute, runs), row)

  var found = Set<Way>()
  @add_ways_on(:left, edit found, row, runs)
  @add_ways_on(:right, edit found, row, runs)
  proof sides_cover_mixes(self, runs, row)
  :described(found.keys())
}

fn Judge.add_ways_on(self, side: Side, edit found: Set<Way>, row: Size, runs: Pair<Run>) {
  proved require @census is none and @has_run(runs) and row < @dispute.sheet.row_count
  claim every mix: Mix {
    ways.counts(found.keys(), mix)
      == (ways.counts((old found).keys(), mix) or @counts_on(side, runs, row, mix))
  }

  run = runs.on(side)
  proof worth_is_stake(self, runs, row, side)
  unit = run.report.unit_of(row) else return
  if run.carriers[unit] != row { return }
  given = Way {}.taking(@counting_place, side)
  members = run.report.units[unit].rows
  for at, member in members {
    invariant every mix: Mix {
      ways.counts(found.keys(), mix)
        == (ways.counts((old found).keys(), mix)
          or (given.fits(mix) and keeps_any(@dispute, members[..at], mix)))
    }

    @verdicts.add_ways(edit found, member, given)
  }

  prove every mix: Mix {
    keeps_any(@dispute, members, mix) == @dispute.keeps_its_like(row, mix, side)
  } by {
    unit_is_its_like(@dispute, run.report.units, side, unit, row, mix)
  }
}
