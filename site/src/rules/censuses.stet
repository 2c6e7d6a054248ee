// The rows that each mix keeps. Under a threshold, that turns on every other row of a row's group,
// and a sum can rise or fall as rows are let in. So each mix is run, and none is guessed.
import ./mixes { Dispute }
import ./pairs { Pair }
import ./setups { Clause, Setup }
import ./sheets { Sheet }
import ./thresholds { Gauge }
import ./verdicts { Verdicts, place_of }
import ./ways { Mix, Place }

pub type Census {
  // The mix that takes every difference from the right.
  pub readonly last: Mix,
  kept_by_mix: List<List<Bool>>,
}

pub spec fn Census.keeps(self, row: Int, mix: Mix) -> Bool {
  @kept_by_mix.get(mix & @last) is some(kept) and kept.get(row) == true
}

pub fn Census.new(setup: Setup, sheet: Sheet, differences: [Clause], verdicts: Verdicts) -> Census {
  spec dispute = Dispute { setup, differences, sheet }
  claim every row in 0..sheet.row_count {
    every mix: Mix { result.keeps(row, mix) == dispute.keeps(row, mix) }
  }

  gauges = Pair {
    left: setup.applied_threshold(:left).map(threshold => Gauge(threshold, sheet)),
    right: setup.applied_threshold(:right).map(threshold => Gauge(threshold, sheet)),
  }

  place = place_of(:threshold, differences)
  last = (u32(1) << Place(differences.size)) - 1
  kept_by_mix = List.filled_by(Int(last) + 1, at => {
    passing = verdicts.passing(Mix(at))
    if gauges.on(ways.side_in(Mix(at), place)) is some(gauge) {
      gauge.keeps(passing)
    } else {
      passing
    }
  })

  Census { last, kept_by_mix }
}

pub fn Census.keeps_any(self, rows: [Size], mix: Mix) -> Bool {
  claim result == any row in rows { @keeps(row, mix) }

  kept = @kept_by_mix[mix & @last]
  rows.any(row => kept[row])
}
