// What each clause of each side says of each row.
import ./pairs { Pair, Side }
import ./setups { Clause, Setup }
import ./sheets { Sheet }
import ./ways { Place, Way }

data FilterVerdict { clause: Clause, place: Place?, keeps: Pair<List<Bool>> }

// A date column and a period only judge a row together, so there's a verdict for each pairing.
data DateVerdict { column_side: Side, period_side: Side, keeps: List<Bool> }

pub type Verdicts {
  filters: List<FilterVerdict>,
  dates: List<DateVerdict>,
  column_place: Place?,
  period_place: Place?,
}

pub fn Verdicts.new(setup: Setup, sheet: Sheet, differences: [Clause]) -> Verdicts {
  filters = setup.filters.map(filter => FilterVerdict {
    clause: :filter(filter.id),
    place: place_of(:filter(filter.id), differences),
    keeps: Pair {
      left: filter.requirement(:left).keeps(sheet),
      right: filter.requirement(:right).keeps(sheet),
    },
  })

  var dates = List<DateVerdict>()
  for column_side in Side.all {
    for period_side in Side.all {
      keeps = setup.period.on(period_side).keeps(sheet, setup.date_column.on(column_side))
      dates.push(DateVerdict { column_side, period_side, keeps })
    }
  }

  Verdicts {
    filters,
    dates,
    column_place: place_of(:date_column, differences),
    period_place: place_of(:period, differences),
  }
}

pub fn place_of(clause: Clause, differences: [Clause]) -> Place? {
  Place(try differences.find(clause))
}

// Adds the ways for a mix to keep this row, each of them on top of `given`.
pub fn Verdicts.add_ways(self, edit found: Set<Way>, row: Size, given: Way) {
  var way = copy given
  for filter in @filters {
    match (filter.keeps.left[row], filter.keeps.right[row]) {
      (true, true) => {}
      (true, false) => way = way.taking(filter.place, :left)
      (false, true) => way = way.taking(filter.place, :right)
      (false, false) => return
    }
  }

  if @dates.all(date => date.keeps[row]) {
    found.add(way)
    return
  }

  for date in @dates {
    if not date.keeps[row] { continue }
    found.add(way.taking(@column_place, date.column_side).taking(@period_place, date.period_side))
  }
}

// The clauses by which one side leaves this row out.
pub fn Verdicts.refusals(self, row: Size, side: Side) -> List<Clause> {
  var found =
    @filters.filter_map(filter => if filter.keeps.on(side)[row] { none } else { filter.clause })
  for date in @dates {
    if date.column_side == side and date.period_side == side and not date.keeps[row] {
      found.push(:period)
    }
  }

  found
}
