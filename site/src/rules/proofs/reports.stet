part of reports

spec fn Report.is_partly_carried_by(self, carriers: [Size?]) -> Bool {
  carriers.size == @units.size and every at, carrier in carriers {
    if carrier is some(row) { row < @unit_at.size and @unit_at[row] == at }
  }
}

spec fn Report.is_filled_in(self, at: Int, was: Size?, now: Size?) -> Bool {
  if was is none { (now is not none) == (@is_counted.get(at) == true) } else { now == was }
}

spec fn are_paired(left: Report, right: Report, on_left: [Size?], on_right: [Size?]) -> Bool {
  left.is_partly_carried_by(on_left)
    and right.is_partly_carried_by(on_right)
    and if left.units == right.units { on_left == on_right }
}

// If the two count alike, both count the row's unit, and so many keep the row, it has a carrier.
spec fn is_paired(left: Report, right: Report, carriers: [Size?], row: Int, keepers: Int) -> Bool {
  some(some(at)) = left.unit_at.get(row) else return true
  if left.units == right.units
      and left.is_counted[at]
      and right.is_counted[at]
      and Int(left.kept[row]) + Int(right.kept.get(row) == true) == keepers {
    carriers.get(at) is some(some(_))
  }
}

proof fn all_are_paired(left: Report, right: Report, rows: [Size], carriers: [Size?]) {
  require left.units == right.units and carriers.size == left.units.size
  require sheets.lists_every_row(rows, left.kept.size)
  require every row in rows {
    is_paired(left, right, carriers, row, 2) and is_paired(left, right, carriers, row, 1)
  }

  claim every at, carrier in carriers {
    if left.is_counted[at] and right.is_counted[at] { carrier is not none }
  }

  prove every at, carrier in carriers {
    if left.is_counted[at] and right.is_counted[at] { carrier is not none }
  } by {
    if left.units[at].rows.first_where(row => left.kept[row]) is some(row) {
      prove rows.has(row) and left.unit_at[row] == at
    }
  }
}
