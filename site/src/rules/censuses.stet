// The rows that each mix keeps. Under a threshold, that turns on every other row of a row's group,
// and a sum can rise or fall as rows are let in. So each mix is run, and none is guessed.
import ./mixes { Dispute }
import ./pairs { Pair, Side }
import ./setups { Clause, Setup }
import ./sheets { Sheet }
import ./thresholds { Gauge }
import ./verdicts { Verdicts, place_of }
import ./ways { Mix, Place }

part proofs/censuses

pub type Census {
  // The mix that takes every difference from the right.
  pub readonly last: Mix,
  kept_by_mix: List<List<Bool>>,
}

pub spec fn Census.keeps(self, row: Int, mix: Mix) -> Bool {
  @kept_by_mix.get(mix & @last) is some(kept) and kept.get(row) == true
}

pub spec fn Census.is_of(self, dispute: Dispute) -> Bool {
  Place.of(dispute.differences.size) is some(step_count)
    and @last == ways.stop(step_count)
    and every row in 0..dispute.sheet.row_count {
      every mix: Mix { @keeps(row, mix) == dispute.keeps(row, mix) }
    }
}

pub fn Census.new(setup: Setup, sheet: Sheet, differences: [Clause], verdicts: Verdicts) -> Census {
  spec dispute = Dispute { setup, differences, sheet }
  proved require verdicts.row_count == sheet.row_count
  proved require every row in 0..sheet.row_count {
    every mix: Mix { verdicts.keeps(row, mix) == dispute.passes(row, mix) }
  }

  claim result.is_of(dispute)

  gauges = Pair { left: gauge_for(setup, :left, sheet), right: gauge_for(setup, :right, sheet) }
  place = place_of(:threshold, differences)
  last = (u32(1) << Place(differences.size)) - 1
  var kept_by_mix = List<List<Bool>>()
  for at in 0..Int(last) + 1 {
    invariant kept_by_mix.size == at

    // Each mix so far has just the rows that it keeps.
    invariant every done, kept in kept_by_mix { are_kept_in(kept, dispute, Mix(done)) }

    mix = Mix(at)
    kept_by_mix.push(
      kept_in(mix, verdicts, gauges.on(ways.side_taken(mix, place)), proof_only(dispute))
    )
  }

  census = Census { last, kept_by_mix }
  proof every_mix_is_listed(census, dispute)
  census
}

fn gauge_for(setup: Setup, side: Side, sheet: Sheet) -> Gauge? {
  claim is_gauge_for(result, setup, side, sheet)

  Gauge(try setup.applied_threshold(side), sheet)
}

fn kept_in(mix: Mix, verdicts: Verdicts, gauge: Gauge?, dispute: ProofOnly<Dispute>) -> List<Bool> {
  proved require verdicts.row_count == dispute.sheet.row_count
  proved require every row in 0..verdicts.row_count {
    verdicts.keeps(row, mix) == dispute.passes(row, mix)
  }

  proved require is_gauge_for(gauge, dispute.setup, dispute.side(:threshold, mix), dispute.sheet)
  claim are_kept_in(result, dispute, mix)

  passing = verdicts.passing(mix)
  if gauge is some(found) { found.keeps(passing) } else { passing }
}

pub fn Census.keeps_any(self, rows: [Size], mix: Mix) -> Bool {
  claim result == any row in rows { @keeps(row, mix) }

  kept = @kept_by_mix[mix & @last]
  rows.any(row => kept[row])
}
