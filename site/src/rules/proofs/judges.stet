part of judges

pub spec fn trial_of(dispute: Dispute, runs: Pair<Run>) -> Trial {
  Trial { dispute, left: runs.left.carriers, right: runs.right.carriers }
}

pub spec fn moves(share: Share) -> Bool { share.left != share.right }

// All that Comparison.new claims of one row.
pub spec fn is_account_of(row: Size, share: Share, causes: [Size], trial: Trial) -> Bool {
  share.left == trial.adds_after(row, 0)
    and share.right == trial.adds_after(row, trial.dispute.differences.size)
    and trial.is_step_of(row, share.step)
    and share.depends_on_order == (moves(share) and trial.is_affected_by_several(row))
    and trial.are_causes_of(row, causes)
}

pub spec fn Judge.has_run(self, runs: Pair<Run>) -> Bool {
  runs.left.is_of(@dispute, :left, ways.stop(0))
    and runs.right.is_of(@dispute, :right, ways.stop(@step_count))
    and if @counting_place is none { runs.left.carriers == runs.right.carriers }
}

spec fn describes(found: Presence, trial: Trial, row: Size) -> Bool {
  every mix: Mix { found.has(mix) == (trial.adds(row, mix) != 0) }
}

spec fn keeps_any(dispute: Dispute, rows: [Size], mix: Mix) -> Bool {
  any row in rows { dispute.keeps(row, mix) }
}

spec fn Judge.counts_on(self, side: Side, runs: Pair<Run>, row: Size, mix: Mix) -> Bool {
  (@counting_place is none or ways.side_in(mix, @counting_place) == side)
    and trial_of(@dispute, runs).stake(row, side) != 0
    and @dispute.keeps_its_like(row, mix, side)
}

proof fn unit_is_its_like(
  dispute: Dispute,
  units: [Unit],
  side: Side,
  at: Size,
  row: Size,
  mix: Mix,
) {
  require counting.are_units_of(units, dispute.setup.counting.on(side), dispute.sheet)
  require at < units.size and units[at].rows.has(row)
  claim keeps_any(dispute, units[at].rows, mix) == dispute.keeps_its_like(row, mix, side)
}

proof fn worth_is_stake(judge: Judge, runs: Pair<Run>, row: Size, side: Side) {
  require judge.has_run(runs) and row < judge.dispute.sheet.row_count

  spec run = runs.on(side)
  spec stake = trial_of(judge.dispute, runs).stake(row, side)
  claim stake == run.worth_of(row)
  claim (stake != 0) == (run.carrier_of(row) == row)
}

proof fn counts_by_its_members(judge: Judge, runs: Pair<Run>, row: Size, mix: Mix) {
  spec side = ways.side_in(mix, judge.counting_place)
  spec run = runs.on(side)

  require judge.has_run(runs) and row < judge.dispute.sheet.row_count

  claim (trial_of(judge.dispute, runs).adds(row, mix) != 0)
    == keeps_any(judge.dispute, run.carried_by(row), mix)

  worth_is_stake(judge, runs, row, side)
  if run.report.unit_of(row) is some(at) {
    unit_is_its_like(judge.dispute, run.report.units, side, at, row, mix)
  }
}

proof fn sides_cover_mixes(judge: Judge, runs: Pair<Run>, row: Size) {
  require judge.has_run(runs)
  claim every mix: Mix {
    (judge.counts_on(:left, runs, row, mix) or judge.counts_on(:right, runs, row, mix))
      == (trial_of(judge.dispute, runs).adds(row, mix) != 0)
  }
}

proof fn ends_are_shares(judge: Judge, runs: Pair<Run>, row: Size) {
  require judge.has_run(runs) and row < judge.dispute.sheet.row_count

  spec trial = trial_of(judge.dispute, runs)
  claim runs.left.report.carried(runs.left.carriers, row) == trial.adds_after(row, 0)
  claim runs.right.report.carried(runs.right.carriers, row)
    == trial.adds_after(row, judge.step_count)

  end_is_share(judge, runs, row, :left, ways.stop(0))
  end_is_share(judge, runs, row, :right, ways.stop(judge.step_count))
}

proof fn end_is_share(judge: Judge, runs: Pair<Run>, row: Size, side: Side, mix: Mix) {
  spec run = runs.on(side)

  require judge.has_run(runs) and row < judge.dispute.sheet.row_count
  require run.is_of(judge.dispute, side, mix)

  claim run.report.carried(run.carriers, row)
    == if judge.dispute.keeps_its_like(row, mix, side) {
      trial_of(judge.dispute, runs).stake(row, side)
    } else {
      0
    }

  worth_is_stake(judge, runs, row, side)
  if run.report.unit_of(row) is some(at) {
    unit_is_its_like(judge.dispute, run.report.units, side, at, row, mix)
  }
}

// The ways say whether a row counts. Only the way of counting can also change how much it adds.
proof fn affects_by_ways(trial: Trial, found: Presence, row: Size, place: Place) {
  require describes(found, trial, row)

  spec is_counting = mixes.place_in(trial.dispute.differences, :counting) == place
  claim trial.is_affected(row, place)
    == (ways.can_change(found, place)
      or (is_counting
        and trial.stake(row, :left) != trial.stake(row, :right)
        and any mix: Mix { found.has(mix) }))

  prove every mix: Mix {
    (trial.dispute.side(:counting, mix) != trial.dispute.side(:counting, ways.flipped(mix, place)))
      == is_counting
  }
}

proof fn several_causes(row: Size, causes: [Size], trial: Trial) {
  require trial.dispute.differences.size < 31 and trial.are_causes_of(row, causes)
  claim (causes.size > 1) == trial.is_affected_by_several(row)

  if causes.size > 1 {
    prove trial.is_affected(row, causes[0])
      and trial.is_affected(row, causes[1])
      and causes[0] != causes[1]
  }
}

pub proof fn one_row_for_each(judge: Judge, runs: Pair<Run>, side: Side) {
  require judge.has_run(runs)
  claim trial_of(judge.dispute, runs).has_one_row_for_each(side)

  run = runs.on(side)
  (way, sheet) = (judge.dispute.setup.counting.on(side), judge.dispute.sheet)
  prove every row in 0..sheet.row_count {
    if run.report.unit_of(Size(row)) is some(at) {
      meanings.count_as_one(run.carriers[at], row, way, sheet)
    } else {
      meanings.worth(row, way, sheet) == 0
    }
  }

  prove every at, one in run.carriers {
    every other_at, other in run.carriers {
      meanings.count_as_one(one, other, way, sheet) == (at == other_at)
    }
  }
}
