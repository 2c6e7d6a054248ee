// One side's report, with the rows that were picked to carry what it counts.
import ./amounts { Amount }
import ./counting
import ./mixes { Dispute }
import ./pairs { Side }
import ./reports { Report }
import ./ways { Mix }

// A report is made from its own definition alone, but its carriers depend on the other report too.
// There's one for each unit, and it's what README.md calls the row that stands for a customer.
pub data Run { report: Report, carriers: List<Size> }

// Whether it keeps the rows that this mix does, and counts them as this side does.
pub spec fn Run.is_of(self, dispute: Dispute, side: Side, mix: Mix) -> Bool {
  counting.are_units_of(@report.units, dispute.setup.counting.on(side), dispute.sheet)
    and @report.is_carried_by(@carriers)
    and @report.kept.size == dispute.sheet.row_count
    and every row, is_kept in @report.kept { is_kept == dispute.keeps(row, mix) }
}

// The row that stands for this row's unit, if it has a unit.
pub fn Run.carrier_of(self, row: Size) -> Size? { @carriers[try @report.unit_of(row)] }

// The rows that this one stands for, itself among them. There are none unless it's a carrier.
pub fn Run.carried_by(self, row: Size) -> [Size] {
  unit = @report.unit_of(row) else return []
  if @carriers[unit] == row { @report.units[unit].rows } else { [] }
}

// What the row adds by this way of counting, when the other clauses let it in.
pub fn Run.worth_of(self, row: Size) -> Amount {
  unit = @report.unit_of(row) else return 0
  if @carriers[unit] == row { @report.units[unit].worth } else { 0 }
}
