part of verdicts

spec fn are_apart(one: Place?, other: Place?) -> Bool { one is none or one != other }

spec fn have_own_places(filters: [FilterVerdict], column: Place?, period: Place?) -> Bool {
  are_apart(column, period) and every later, filter in filters {
    are_apart(filter.place, column)
      and are_apart(filter.place, period)
      and every earlier in 0..later { are_apart(filter.place, filters[earlier].place) }
  }
}

spec fn are_all_pairings(dates: [DateVerdict], column: Place?, period: Place?) -> Bool {
  dates.size == 4
    and dates[0].column_side == :left
    and dates[0].period_side == :left
    and dates[1].column_side == :left
    and dates[1].period_side == :right
    and dates[2].column_side == :right
    and dates[2].period_side == :left
    and dates[3].column_side == :right
    and dates[3].period_side == :right
    and (if column is none {
      dates[0].keeps == dates[2].keeps and dates[1].keeps == dates[3].keeps
    })
    and (if period is none {
      dates[0].keeps == dates[1].keeps and dates[2].keeps == dates[3].keeps
    })
}

spec fn FilterVerdict.is_on(self, filter: Filter, sheet: Sheet, differences: [Clause]) -> Bool {
  @place == place_in(differences, :filter(filter.id))
    and (@place is none) == not differences.has(:filter(filter.id))
    and @keeps.left.size == sheet.row_count
    and @keeps.right.size == sheet.row_count
    and every row in 0..sheet.row_count {
      @keeps.left[row] == meanings.passes(row, filter.requirement(:left), sheet)
        and @keeps.right[row] == meanings.passes(row, filter.requirement(:right), sheet)
    }
}

spec fn DateVerdict.is_on(self, setup: Setup, sheet: Sheet) -> Bool {
  @keeps.size == sheet.row_count and every row, is_kept in @keeps {
    is_kept == meanings.is_within(
      meanings.cell_at(sheet, setup.date_column.on(@column_side), row),
      setup.period.on(@period_side),
    )
  }
}

spec fn FilterVerdict.lets_in(self, row: Int, mix: Mix) -> Bool {
  @keeps.on(ways.side_in(mix, @place)).get(row) == true
}

spec fn all_keep(filters: [FilterVerdict], row: Int, mix: Mix) -> Bool {
  every filter in filters { filter.lets_in(row, mix) }
}

spec fn Verdicts.lets_in(self, date: DateVerdict, row: Int, mix: Mix) -> Bool {
  date.keeps.get(row) == true
    and (@column_place is none or ways.side_in(mix, @column_place) == date.column_side)
    and (@period_place is none or ways.side_in(mix, @period_place) == date.period_side)
}

spec fn Verdicts.dates_keep(self, row: Int, mix: Mix) -> Bool {
  at = 2 * Int(ways.side_in(mix, @column_place) == :right)
    + Int(ways.side_in(mix, @period_place) == :right)
  @dates[at].keeps.get(row) == true
}

proof fn verdicts_agree(
  verdicts: Verdicts,
  setup: Setup,
  sheet: Sheet,
  differences: [Clause],
  row: Int,
  mix: Mix,
) {
  require 0 <= row < sheet.row_count and verdicts.filters.size == setup.filters.size
  require every at, verdict in verdicts.filters {
    verdict.is_on(setup.filters[at], sheet, differences)
  }

  require every date in verdicts.dates { date.is_on(setup, sheet) }
  require verdicts.column_place == place_in(differences, :date_column)
  require verdicts.period_place == place_in(differences, :period)
  claim verdicts.keeps(row, mix) == Dispute { setup, differences, sheet }.passes(row, mix)

  dispute = Dispute { setup, differences, sheet }
  prove every at, filter in setup.filters {
    verdicts.filters[at].lets_in(row, mix)
      == meanings.passes(row, filter.requirement(dispute.side(:filter(filter.id), mix)), sheet)
  }
}
