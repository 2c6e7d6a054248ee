// Decides, for each row, which differences affect it and which step of the walk it goes to.
import ./amounts { Amount }
import ./censuses { Census }
import ./counting { Unit }
import ./definitions { Definition }
import ./meanings
import ./mixes { Dispute, Trial }
import ./pairs { Pair, Side }
import ./reports { Report }
import ./runs { Run }
import ./setups { Clause, Setup }
import ./sheets { Sheet }
import ./verdicts { Verdicts }
import ./walks { Share }
import ./ways { Mix, Place, Presence, Way }

part proofs/judges

// It can tell whether any mix of the two definitions keeps a row.
pub type Judge {
  pub readonly verdicts: Verdicts,
  // Without a threshold, the verdicts say all that there is to know.
  census: Census?,
  step_count: Place,
  // Where the way of counting is in the walk, if the two sides differ in it.
  counting_place: Place?,
  // What it was made from, which only the claims read.
  pub readonly dispute: ProofOnly<Dispute>,
}
  claim @step_count == @dispute.differences.size
    and @dispute.setup.differs_just_in(@dispute.differences)
  claim @counting_place == mixes.place_in(@dispute.differences, :counting)
  claim every row in 0..@dispute.sheet.row_count {
    every mix: Mix { @verdicts.keeps(row, mix) == @dispute.passes(row, mix) }
  }
  claim (@census is not none) == @dispute.setup.has_threshold()
  claim if @census is some(census) { census.is_of(@dispute) }
  claim if @counting_place is some(place) { not @verdicts.has_place(place) }

pub fn Judge.new(setup: Setup, sheet: Sheet, differences: [Clause]) -> Judge {
  proved require setup.differs_just_in(differences)
  claim identical(result.dispute.setup, setup) and identical(result.dispute.sheet, sheet)
  claim result.dispute.differences == differences

  found = Verdicts(setup, sheet, differences)
  Judge {
    census: if setup.has_threshold() { Census(setup, sheet, differences, found) } else { none },
    verdicts: found,
    step_count: Place(differences.size),
    counting_place: verdicts.place_of(:counting, differences),
    dispute: proof_only(Dispute { setup, differences, sheet }),
  }
}

// Runs each side's definition, and picks the carriers.
pub fn Judge.run_both(self, setup: Setup, sheet: Sheet) -> Pair<Run> {
  proved require identical(setup, @dispute.setup) and identical(sheet, @dispute.sheet)
  claim @has_run(result)
  claim result.left.report.total() == meanings.total(setup.definition(:left), sheet)
  claim result.right.report.total() == meanings.total(setup.definition(:right), sheet)

  left = Report(setup.definition(:left), sheet)
  right = Report(setup.definition(:right), sheet)
  prove every row in 0..sheet.row_count {
    left.kept[row] == @dispute.keeps(row, ways.stop(0))
      and right.kept[row] == @dispute.keeps(row, ways.stop(@step_count))
  } by {
    mixes.ends_are_the_definitions(@dispute, row)
  }

  (on_left, on_right) = reports.choose_carriers(left, right, sheet.rows_by_cells, row => {
    Side.all.sum(side => @verdicts.refusals(row, side).size)
      + Int(left.misses.has(row))
      + Int(right.misses.has(row))
  })

  Pair {
    left: Run { report: left, carriers: on_left },
    right: Run { report: right, carriers: on_right },
  }
}

// Returns each row's share, and each row's causes.
pub fn Judge.explain_rows(self, runs: Pair<Run>) -> (List<Share>, List<List<Size>>) {
  spec trial = trial_of(@dispute, runs)
  proved require @has_run(runs)
  claim result.0.size == result.1.size == @dispute.sheet.row_count
  claim every row, share in result.0 { is_account_of(row, share, result.1[row], trial) }
  claim every share in result.0 { share.is_placed(@step_count) }
  claim result.0.sum(share => share.left) == runs.left.report.total()
  claim result.0.sum(share => share.right) == runs.right.report.total()

  left = runs.left.report.shares(runs.left.carriers)
  right = runs.right.report.shares(runs.right.carriers)
  prove every row in 0..left.size {
    left[row] == trial_of(@dispute, runs).adds_after(Size(row), 0)
      and right[row] == trial_of(@dispute, runs).adds_after(Size(row), @step_count)
  } by {
    ends_are_shares(self, runs, Size(row))
  }

  var shares = List<Share>(), all_causes = List<List<Size>>()
  for row in 0..left.size {
    invariant shares.size == row and all_causes.size == row

    (share, causes) = @explain(row, left[row], right[row], runs)
    shares.push(share)
    all_causes.push(causes)
  }

  (shares, all_causes)
}

// Returns the row's share and its causes. `left` and `right` are what it adds to the two totals.
fn Judge.explain(
  self,
  row: Size,
  left: Amount,
  right: Amount,
  runs: Pair<Run>,
) -> (Share, List<Size>) {
  spec trial = trial_of(@dispute, runs)
  proved require @has_run(runs) and row < @dispute.sheet.row_count
  proved require left == trial.adds_after(row, 0) and right == trial.adds_after(row, @step_count)
  claim result.0.left == left and result.0.right == right and result.0.is_placed(@step_count)
  claim is_account_of(row, result.0, result.1, trial)

  found = if @census is some(census) {
    @presence_with_threshold(row, runs, census)
  } else {
    @presence_without_threshold(row, runs)
  }

  var causes = ways.causes(found, @step_count)

  // The ways only say whether a row counts. If any mix counts it, how much for matters too.
  is_revalued = runs.left.worth_of(row) != runs.right.worth_of(row) and ways.ever_counts(found)
  proof worth_is_stake(self, runs, row, :left)
  proof worth_is_stake(self, runs, row, :right)
  prove every step in 0..@step_count {
    trial.is_affected(row, step)
      == (ways.can_change(found, Place(step)) or (is_revalued and @counting_place == step))
  } by {
    affects_by_ways(trial, found, row, Place(step))
  }

  if is_revalued and not causes.has(@counting_step()) {
    causes.push(@counting_step())
    causes.sort()
  }

  is_recounted = left != right and left != 0 and right != 0
  step = if is_recounted { some(@counting_step()) } else { ways.settling_step(found, @step_count) }
  prove trial.are_causes_of(row, causes)
  prove if left != right { (causes.size > 1) == trial.is_affected_by_several(row) } by {
    several_causes(row, causes, trial)
  }

  (Share { left, right, step, depends_on_order: step is not none and causes.size > 1 }, causes)
}

fn Judge.counting_step(self) -> Size {
  @counting_place else panic("only the way of counting changes what a row is worth")
}

// The mixes that count a row, found by asking the census about each. A row counts if it carries a
// unit, and any row of that unit is kept.
fn Judge.presence_with_threshold(self, row: Size, runs: Pair<Run>, census: Census) -> Presence {
  proved require census.is_of(@dispute)
  proved require @has_run(runs) and row < @dispute.sheet.row_count
  claim describes(result, trial_of(@dispute, runs), row)

  (left, right) = (runs.left.carried_by(row), runs.right.carried_by(row))
  prove every mix: Mix {
    (trial_of(@dispute, runs).adds(row, mix) != 0) == keeps_any(
      @dispute,
      if ways.side_in(mix, @counting_place) == :left { left } else { right },
      mix,
    )
  } by {
    counts_by_its_members(self, runs, row, mix)
  }

  prove every mix: Mix {
    ways.side_in(mix & census.last, @counting_place) == ways.side_in(mix, @counting_place)
  } by {
    mixes.spare_bits_are_ignored(@dispute, row, mix, census.last)
  }

  if left.is_empty() and right.is_empty() { return :described([]) }
  answers = List.filled_by(Int(census.last) + 1, at => {
    members = if ways.side_taken(Mix(at), @counting_place) == :left { left } else { right }
    census.keeps_any(members, Mix(at))
  })

  :listed(answers, census.last)
}

// With no threshold, the verdicts describe those mixes, and there's no need to try each one.
fn Judge.presence_without_threshold(self, row: Size, runs: Pair<Run>) -> Presence {
  proved require @census is none and @has_run(runs) and row < @dispute.sheet.row_count
  claim describes(result, trial_of(@dispute, runs), row)

  var found = Set<Way>()
  @add_ways_on(:left, edit found, row, runs)
  @add_ways_on(:right, edit found, row, runs)
  proof sides_cover_mixes(self, runs, row)
  :described(found.keys())
}

// Adds the ways for the row to count by one side's way of counting.
fn Judge.add_ways_on(self, side: Side, edit found: Set<Way>, row: Size, runs: Pair<Run>) {
  proved require @census is none and @has_run(runs) and row < @dispute.sheet.row_count
  claim every mix: Mix {
    ways.counts(found.keys(), mix)
      == (ways.counts((old found).keys(), mix) or @counts_on(side, runs, row, mix))
  }

  run = runs.on(side)
  proof worth_is_stake(self, runs, row, side)
  unit = run.report.unit_of(row) else return
  if run.carriers[unit] != row { return }
  given = Way {}.taking(@counting_place, side)
  members = run.report.units[unit].rows
  for at, member in members {
    invariant every mix: Mix {
      ways.counts(found.keys(), mix)
        == (ways.counts((old found).keys(), mix)
          or (given.fits(mix) and keeps_any(@dispute, members[..at], mix)))
    }

    @verdicts.add_ways(edit found, member, given)
  }

  prove every mix: Mix {
    keeps_any(@dispute, members, mix) == @dispute.keeps_its_like(row, mix, side)
  } by {
    unit_is_its_like(@dispute, run.report.units, side, unit, row, mix)
  }
}
