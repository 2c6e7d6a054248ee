part of thresholds

spec fn are_groups(groups: [Size?], count: Size, threshold: Threshold, sheet: Sheet) -> Bool {
  (every row, group in groups {
    (group is none) == (meanings.cell_at(sheet, threshold.column, row).text == "")
      and if group is some(at) { at < count }
  })
    and every row, group in groups {
      every other, other_group in groups {
        meanings.share_group(row, other, threshold, sheet)
          == (group is not none and group == other_group)
      }
    }
}

spec fn are_items(items: [Size], groups: [Size?], measure: Counting, sheet: Sheet) -> Bool {
  items.size == groups.size and every row, item in items {
    item < items.size and every other, other_item in items {
      if meanings.worth(other, measure, sheet) != 0 {
        (item == other_item)
          == (groups[row] == groups[other] and meanings.count_as_one(row, other, measure, sheet))
      }
    }
  }
}

// Each group has its measure over the rows that are done.
spec fn Gauge.are_measures(self, measures: [Amount], passing: [Bool], done: Int) -> Bool {
  measures.size == @group_count and every member, group in @groups {
    if group is some(at) {
      measures.get(at) == range_list(0, done)
        .sum(other => meanings.adds_to_group(other, member, @threshold, passing, @sheet))
    }
  }
}

spec fn Gauge.are_seen(self, is_seen: [Bool], passing: [Bool], done: Int) -> Bool {
  done <= passing.size
    and passing.size == is_seen.size == @items.size
    and every item, seen in is_seen {
      seen == any row in 0..done {
        passing[row] and @groups[row] is not none and @items[row] == item
      }
    }
}

proof fn adds_to_own_group(gauge: Gauge, is_seen: [Bool], passing: [Bool], row: Size) {
  require row < passing.size and gauge.are_seen(is_seen, passing, row)
  claim every member, group in gauge.groups {
    meanings.adds_to_group(row, member, gauge.threshold, passing, gauge.sheet)
      == if passing[row]
          and group is not none
          and gauge.groups[row] == group
          and not is_seen[gauge.items[row]] {
            gauge.worths[row]
          } else {
            0
          }
  }
}
