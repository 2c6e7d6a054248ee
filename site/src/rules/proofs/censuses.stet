part of censuses

spec fn is_gauge_for(gauge: Gauge?, setup: Setup, side: Side, sheet: Sheet) -> Bool {
  found = gauge else return setup.applied_threshold(side) is none
  setup.applied_threshold(side) == found.threshold and identical(found.sheet, sheet)
}

spec fn are_kept_in(kept: [Bool], dispute: Dispute, mix: Mix) -> Bool {
  kept.size == dispute.sheet.row_count
    and every row, is_kept in kept { is_kept == dispute.keeps(row, mix) }
}

proof fn every_mix_is_listed(census: Census, dispute: Dispute) {
  require dispute.differences.size < 31
    and census.last == ways.stop(Place(dispute.differences.size))
  require census.kept_by_mix.size == Int(census.last) + 1
  require every at, kept in census.kept_by_mix { are_kept_in(kept, dispute, Mix(at)) }
  claim census.is_of(dispute)

  prove every row in 0..dispute.sheet.row_count {
    every mix: Mix { census.keeps(row, mix) == dispute.keeps(row, mix) }
  } by {
    mixes.spare_bits_are_ignored(dispute, row, mix, census.last)
  }
}
