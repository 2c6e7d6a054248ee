// What becomes of a row when each difference is taken from one side or the other. Like
// meanings.stet, this is only for the claims, and calls none of the code that they judge.
import ./meanings
import ./pairs { Side }
import ./setups { Clause, Setup }
import ./sheets { Sheet }
import ./ways { Mix, Place }

pub spec fn place_in(differences: [Clause], clause: Clause) -> Place? {
  Place.of(try differences.find(clause))
}

// The two definitions, the order of their differences, and the table that they're run on.
pub spec data Dispute { setup: Setup, differences: List<Clause>, sheet: Sheet }

pub spec fn Dispute.side(self, clause: Clause, mix: Mix) -> Side {
  ways.side_in(mix, place_in(@differences, clause))
}

pub spec fn Dispute.keeps(self, row: Int, mix: Mix) -> Bool {
  opaque
  date = meanings.cell_at(@sheet, @setup.date_column.on(@side(:date_column, mix)), row)
  meanings.is_within(date, @setup.period.on(@side(:period, mix)))
    and every filter in @setup.filters {
      meanings.passes(row, filter.requirement(@side(:filter(filter.id), mix)), @sheet)
    }
}
