part of comparisons

proof fn ends_are_earned(trial: Trial, row: Size) {
  spec dispute = trial.dispute

  require dispute.differences.size < 31 and dispute.setup.differs_just_in(dispute.differences)

  claim trial.adds_after(row, 0) == 0
    or has_earned_place(row, dispute.setup.definition(:left), dispute.sheet)
  claim trial.adds_after(row, dispute.differences.size) == 0
    or has_earned_place(row, dispute.setup.definition(:right), dispute.sheet)

  prove every other in 0..dispute.sheet.row_count {
    dispute.keeps(other, ways.stop(0))
        == meanings.is_kept(other, dispute.setup.definition(:left), dispute.sheet)
      and dispute.keeps(other, ways.stop(ways.Place(dispute.differences.size)))
        == meanings.is_kept(other, dispute.setup.definition(:right), dispute.sheet)
  } by {
    mixes.ends_are_the_definitions(dispute, other)
  }
}

proof fn step_is_a_cause(row: Size, share: Share, causes: [Size], trial: Trial) {
  require trial.dispute.differences.size < 31 and is_account_of(row, share, causes, trial)
  require moves(share) and not share.depends_on_order
  claim trial.is_only_cause(row, share.step)

  step = share.step else return
  if share.left != 0 and share.right != 0 {
    // Only the way of counting can give a row two amounts.
    prove trial.stake(row, :left) != trial.stake(row, :right)
  } else {
    prove ways.stop(ways.Place(step + 1))
      == ways.flipped(ways.stop(ways.Place(step)), ways.Place(step))
    prove trial.adds_after(row, step) != trial.adds_after(row, step + 1)
  }

  prove trial.is_affected(row, step)
}
