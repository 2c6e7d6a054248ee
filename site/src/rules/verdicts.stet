// What each filter and period of each side says of each row.
import ./filters { Filter }
import ./meanings
import ./mixes { Dispute, place_in }
import ./pairs { Pair, Side }
import ./setups { Clause, Setup }
import ./sheets { Sheet }
import ./ways { Mix, Place, Way }

part proofs/verdicts

data FilterVerdict { id: Int, place: Place?, keeps: Pair<List<Bool>> }

// A date column and a period only judge a row together, so there's a verdict for each pairing.
data DateVerdict { column_side: Side, period_side: Side, keeps: List<Bool> }

pub type Verdicts {
  pub readonly row_count: Size,
  filters: List<FilterVerdict>,
  dates: List<DateVerdict>,
  column_place: Place?,
  period_place: Place?,
}
  claim every filter in @filters {
    filter.keeps.left.size == filter.keeps.right.size == @row_count
  }
  claim every date in @dates { date.keeps.size == @row_count }
  claim have_own_places(@filters, @column_place, @period_place)
  // A clause that has no place is the same on both sides.
  claim every filter in @filters {
    filter.place is not none or filter.keeps.left == filter.keeps.right
  }
  claim are_all_pairings(@dates, @column_place, @period_place)

pub spec fn Verdicts.keeps(self, row: Int, mix: Mix) -> Bool {
  opaque
  all_keep(@filters, row, mix) and @dates_keep(row, mix)
}

pub spec fn Verdicts.has_place(self, place: Place) -> Bool {
  @column_place == place
    or @period_place == place
    or any filter in @filters { filter.place == place }
}

pub fn Verdicts.new(setup: Setup, sheet: Sheet, differences: [Clause]) -> Verdicts {
  proved require setup.differs_just_in(differences)
  claim every row in 0..sheet.row_count {
    every mix: Mix {
      result.keeps(row, mix) == Dispute { setup, differences, sheet }.passes(row, mix)
    }
  }

  claim if place_in(differences, :counting) is some(place) { not result.has_place(place) }

  filters = setup.filters.map(filter => filter_verdict(filter, sheet, differences))
  dates: List<DateVerdict> = [
    date_verdict(setup, sheet, :left, :left),
    date_verdict(setup, sheet, :left, :right),
    date_verdict(setup, sheet, :right, :left),
    date_verdict(setup, sheet, :right, :right),
  ]

  verdicts = Verdicts {
    row_count: sheet.row_count,
    filters,
    dates,
    column_place: place_of(:date_column, differences),
    period_place: place_of(:period, differences),
  }

  prove every row in 0..sheet.row_count {
    every mix: Mix {
      verdicts.keeps(row, mix) == Dispute { setup, differences, sheet }.passes(row, mix)
    }
  } by {
    verdicts_agree(verdicts, setup, sheet, differences, row, mix)
  }

  verdicts
}

fn filter_verdict(filter: Filter, sheet: Sheet, differences: [Clause]) -> FilterVerdict {
  claim result.is_on(filter, sheet, differences)

  FilterVerdict {
    id: filter.id,
    place: place_of(:filter(filter.id), differences),
    keeps: Pair {
      left: filter.requirement(:left).keeps(sheet),
      right: filter.requirement(:right).keeps(sheet),
    },
  }
}

fn date_verdict(setup: Setup, sheet: Sheet, column_side: Side, period_side: Side) -> DateVerdict {
  claim result.column_side == column_side and result.period_side == period_side
  claim result.is_on(setup, sheet)

  keeps = setup.period.on(period_side).keeps(sheet, setup.date_column.on(column_side))
  DateVerdict { column_side, period_side, keeps }
}

pub fn place_of(clause: Clause, differences: [Clause]) -> Place? {
  claim result == place_in(differences, clause) and (result is none) == not differences.has(clause)

  Place(try differences.find(clause))
}

// Says of each row whether it passes the filters and the period of one mix.
pub fn Verdicts.passing(self, mix: Mix) -> List<Bool> {
  claim result.size == @row_count
  claim every row, passes in result { passes == @keeps(row, mix) }

  pairing = 2 * Int(ways.side_taken(mix, @column_place)) + Int(ways.side_taken(mix, @period_place))
  var passing = copy @dates[pairing].keeps
  for filter in @filters {
    for row, is_met in filter.keeps.on(ways.side_taken(mix, filter.place)) {
      if not is_met { passing[row] = false }
    }
  }

  passing
}

// Adds the ways for a mix to keep this row, each of them on top of `given`.
pub fn Verdicts.add_ways(self, edit found: Set<Way>, row: Size, given: Way) {
  proved require every place: Place {
    if @has_place(place) { given.is_open_at(place) }
  }

  claim every mix: Mix {
    ways.counts(found.keys(), mix)
      == (ways.counts((old found).keys(), mix) or (given.fits(mix) and @keeps(row, mix)))
  }

  var way = copy given
  for at, filter in @filters {
    invariant every mix: Mix {
      way.fits(mix) == (given.fits(mix) and all_keep(@filters[..at], row, mix))
    }

    invariant way.is_open_at(@column_place) and way.is_open_at(@period_place)
    invariant every later in at..@filters.size { way.is_open_at(@filters[later].place) }

    match (filter.keeps.left[row], filter.keeps.right[row]) {
      (true, true) => {}
      (true, false) => way = way.taking(filter.place, :left)
      (false, true) => way = way.taking(filter.place, :right)
      (false, false) => return
    }
  }

  if @dates.all(date => date.keeps[row]) {
    found.add(way)
    return
  }

  for at, date in @dates {
    invariant every mix: Mix {
      ways.counts(found.keys(), mix)
        == (ways.counts((old found).keys(), mix)
          or (way.fits(mix) and any done in @dates[..at] { @lets_in(done, row, mix) }))
    }

    if not date.keeps[row] { continue }
    found.add(way.taking(@column_place, date.column_side).taking(@period_place, date.period_side))
  }
}

// A clause that judges a row by its own cells. A threshold judges its group, and gives a Miss.
pub type Refusal = filter(id: Int) | period

// The clauses by which one side leaves this row out, before any threshold.
pub fn Verdicts.refusals(self, row: Size, side: Side) -> List<Refusal> {
  var found = List<Refusal>()
  for filter in @filters {
    if not filter.keeps.on(side)[row] { found.push(:filter(filter.id)) }
  }

  for date in @dates {
    if date.column_side == side and date.period_side == side and not date.keeps[row] {
      found.push(:period)
    }
  }

  found
}
