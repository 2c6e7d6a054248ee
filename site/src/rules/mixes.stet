// What becomes of a row when each difference is taken from one side or the other. Like
// meanings.stet, this is only for the claims, and calls none of the code that they judge.
import ./amounts { Amount }
import ./meanings
import ./pairs { Pair, Side }
import ./setups { Clause, Setup }
import ./sheets { Sheet }
import ./ways { Mix, Place }

pub spec fn place_in(differences: [Clause], clause: Clause) -> Place? {
  Place.of(try differences.find(clause))
}

// The two definitions, the order of their differences, and the table that they're run on.
pub spec data Dispute { setup: Setup, differences: List<Clause>, sheet: Sheet }

pub spec fn Dispute.side(self, clause: Clause, mix: Mix) -> Side {
  ways.side_in(mix, place_in(@differences, clause))
}

// Whether a row passes the filters and the period of a mix.
pub spec fn Dispute.passes(self, row: Int, mix: Mix) -> Bool {
  opaque
  date = meanings.cell_at(@sheet, @setup.date_column.on(@side(:date_column, mix)), row)
  meanings.is_within(date, @setup.period.on(@side(:period, mix)))
    and every filter in @setup.filters {
      meanings.passes(row, filter.requirement(@side(:filter(filter.id), mix)), @sheet)
    }
}

pub spec fn Dispute.passing(self, mix: Mix) -> [Bool] {
  range_list(0, @sheet.row_count).map(row => @passes(row, mix))
}

// Each mix measures the groups afresh, over the rows that pass in it.
pub spec fn Dispute.keeps(self, row: Int, mix: Mix) -> Bool {
  opaque
  @passes(row, mix)
    and if @setup.applied_threshold(@side(:threshold, mix)) is some(threshold) {
      meanings.group_meets(row, threshold, @passing(mix), @sheet)
    }
}

// Whether a mix keeps this row, or another that one side's way of counting takes for the same
// thing.
pub spec fn Dispute.keeps_its_like(self, row: Int, mix: Mix, side: Side) -> Bool {
  opaque
  any other in 0..@sheet.row_count {
    @keeps(other, mix) and meanings.count_as_one(other, row, @setup.counting.on(side), @sheet)
  }
}

pub spec fn Dispute.is_in_both(self, row: Int) -> Bool {
  @keeps_its_like(row, ways.stop(0), :left)
    and @keeps_its_like(row, ways.stop(Place.of(@differences.size) else 0), :right)
}

// A dispute, with the rows that stand for what each side counts.
pub spec data Trial { dispute: Dispute, left: List<Size>, right: List<Size> }

pub spec fn Trial.has_one_row_for_each(self, side: Side) -> Bool {
  carriers = if side == :left { @left } else { @right }
  (counting, sheet) = (@dispute.setup.counting.on(side), @dispute.sheet)
  (every row in 0..sheet.row_count {
    meanings.worth(row, counting, sheet) == 0 or any carrier in carriers {
      carrier < sheet.row_count and meanings.count_as_one(carrier, row, counting, sheet)
    }
  })
    and every one in carriers {
      every other in carriers {
        meanings.count_as_one(one, other, counting, sheet) == (one == other)
      }
    }
}

// What a row adds by one side's way of counting, when it counts at all.
pub spec fn Trial.stake(self, row: Size, side: Side) -> Amount {
  opaque
  carriers = if side == :left { @left } else { @right }
  if carriers.has(row) {
    meanings.worth(row, @dispute.setup.counting.on(side), @dispute.sheet)
  } else {
    0
  }
}

pub spec fn Trial.adds(self, row: Size, mix: Mix) -> Amount {
  side = @dispute.side(:counting, mix)
  if @dispute.keeps_its_like(row, mix, side) { @stake(row, side) } else { 0 }
}

pub spec fn Trial.adds_after(self, row: Size, steps_taken: Int) -> Amount {
  @adds(row, ways.stop(Place.of(steps_taken) else 0))
}

// A row that's in both totals goes to the way of counting. One that's gained or lost goes to the
// last step that changes whether it counts.
pub spec fn Trial.is_step_of(self, row: Size, step: Size?) -> Bool {
  step_count = @dispute.differences.size
  (left, right) = (@adds_after(row, 0), @adds_after(row, step_count))
  at = step else return left == right
  if left == right or at >= step_count { return false }
  if left != 0 and right != 0 { return @dispute.differences.find(:counting) == at }
  (@adds_after(row, at) == 0) != (right == 0)
    and every later in at + 1..=step_count { (@adds_after(row, later) == 0) == (right == 0) }
}

// Whether there's any mix in which this difference alone changes what the row adds.
pub spec fn Trial.is_affected(self, row: Size, step: Int) -> Bool {
  opaque
  Place.of(step) is some(place)
    and any mix: Mix { @adds(row, mix) != @adds(row, ways.flipped(mix, place)) }
}

pub spec fn Trial.is_affected_by_several(self, row: Size) -> Bool {
  any step in 0..@dispute.differences.size {
    any earlier in 0..step { @is_affected(row, step) and @is_affected(row, earlier) }
  }
}

// The walk starts and ends with the rows that the two definitions keep.
pub proof fn ends_are_the_definitions(dispute: Dispute, row: Int) {
  require dispute.differences.size < 31 and dispute.setup.differs_just_in(dispute.differences)
  claim dispute.keeps(row, ways.stop(0))
    == meanings.is_kept(row, dispute.setup.definition(:left), dispute.sheet)
  claim dispute.keeps(row, ways.stop(Place(dispute.differences.size)))
    == meanings.is_kept(row, dispute.setup.definition(:right), dispute.sheet)

  // The first stop has taken no difference from the right, and the last has taken them all.
  prove every clause: Clause { dispute.side(clause, ways.stop(0)) == :left }
  prove every clause: Clause {
    (dispute.side(clause, ways.stop(Place(dispute.differences.size))) == :right)
      == dispute.differences.has(clause)
  }

  // Each end takes every difference from one side.
  one_sided_mix(dispute, row, ways.stop(0), :left)
  one_sided_mix(dispute, row, ways.stop(Place(dispute.differences.size)), :right)
}

spec fn Dispute.takes_only(self, side: Side, mix: Mix) -> Bool {
  @setup.differs_just_in(@differences)
    and every clause in @differences { @side(clause, mix) == side }
}

proof fn one_sided_mix(dispute: Dispute, row: Int, mix: Mix, side: Side) {
  require dispute.takes_only(side, mix)
  claim dispute.keeps(row, mix)
    == meanings.is_kept(row, dispute.setup.definition(side), dispute.sheet)

  definition = dispute.setup.definition(side)
  one_sided_passes(dispute, row, mix, side)

  // A threshold looks at the other rows too.
  prove every other in 0..dispute.sheet.row_count {
    dispute.passes(other, mix) == meanings.passes_all(other, definition, dispute.sheet)
  } by {
    one_sided_passes(dispute, other, mix, side)
  }

  // The same rows pass, so each group has the same measure.
  prove dispute.passing(mix) == meanings.passing(definition, dispute.sheet)
}

proof fn one_sided_passes(dispute: Dispute, row: Int, mix: Mix, side: Side) {
  require dispute.takes_only(side, mix)
  claim dispute.passes(row, mix)
    == meanings.passes_all(row, dispute.setup.definition(side), dispute.sheet)

  prove every filter in dispute.setup.filters {
    meanings.passes(row, filter.requirement(dispute.side(:filter(filter.id), mix)), dispute.sheet)
      == meanings.passes(row, filter.requirement(side), dispute.sheet)
  }
}

pub proof fn spare_bits_are_ignored(dispute: Dispute, row: Int, mix: Mix, last: Mix) {
  require dispute.differences.size < 31 and last == ways.stop(Place(dispute.differences.size))
  claim dispute.keeps(row, mix & last) == dispute.keeps(row, mix)
  claim every clause: Clause {
    dispute.side(clause, mix & last) == dispute.side(clause, mix)
  }

  prove every clause: Clause {
    dispute.side(clause, mix & last) == dispute.side(clause, mix)
  }

  prove every other in 0..dispute.sheet.row_count {
    dispute.passes(other, mix & last) == dispute.passes(other, mix)
  }

  prove dispute.passing(mix & last) == dispute.passing(mix)
}

pub spec fn Trial.is_only_cause(self, row: Size, cause: Size?) -> Bool {
  every step in 0..@dispute.differences.size { @is_affected(row, step) == (cause == step) }
}

// Whether these are the differences that affect the row, once each.
pub spec fn Trial.are_causes_of(self, row: Size, causes: [Size]) -> Bool {
  step_count = @dispute.differences.size
  (every step in causes { step < step_count })
    and (every step in 0..step_count { causes.has(Size(step)) == @is_affected(row, step) })
    and every later in 0..causes.size {
      every earlier in 0..later { causes[earlier] != causes[later] }
    }
}
