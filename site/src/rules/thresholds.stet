// What a report asks of each group of rows: first as it's entered, and then as it's applied.
import ./amounts { Amount }
import ./conditions
import ./counting { Counting }
import ./meanings
import ./sheets { Sheet }

part proofs/thresholds

pub table Bound | label: Str {
  at_least      | "at least"
  more_than     | "more than"
  at_most       | "at most"
  less_than     | "less than"
}

// A threshold's fields, in which the limit may be half typed.
pub data ThresholdEntry {
  column: Text,
  ignores_case: Bool = false,
  measure: Counting = Counting {},
  bound: Bound = :at_least,
  number: Text = "",
}

// Rows are grouped by the column, and each group is measured as a whole table would be counted.
pub data Threshold {
  column: Text,
  ignores_case: Bool,
  measure: Counting,
  bound: Bound,
  limit: Amount,
}

pub fn ThresholdEntry.finished(self) -> Threshold? {
  limit = try conditions.read_limit(@number)
  Threshold {
    column: @column,
    ignores_case: @ignores_case,
    measure: @measure,
    bound: @bound,
    limit,
  }
}

pub fn ThresholdEntry.columns(self) -> List<Text> {
  if @measure.method == :rows { [@column] } else { [@column, @measure.column] }
}

fn Threshold.is_met_by(self, measure: Amount) -> Bool {
  match @bound {
    :at_least => measure >= @limit
    :more_than => measure > @limit
    :at_most => measure <= @limit
    :less_than => measure < @limit
  }
}

// Why a threshold leaves a row out.
pub type Miss = no_group | measured(Amount)

// A threshold with the sheet's rows already grouped, so that it's quick to apply in every mix.
pub type Gauge {
  pub readonly threshold: Threshold,
  pub readonly sheet: ProofOnly<Sheet>,
  group_count: Size,
  groups: List<Size?>,
  // Rows have the same item if they're in one group, and its measure takes them for one thing.
  items: List<Size>,
  worths: List<Amount>,
}
  claim @groups.size == @items.size == @worths.size == @sheet.row_count
  claim are_groups(@groups, @group_count, @threshold, @sheet)
  claim every row, worth in @worths { worth == meanings.worth(row, @threshold.measure, @sheet) }
  claim are_items(@items, @groups, @threshold.measure, @sheet)

pub fn Gauge.new(threshold: Threshold, sheet: Sheet) -> Gauge {
  claim result.threshold == threshold and identical(result.sheet, sheet)

  method: counting.Method = if threshold.ignores_case { :distinct_any_case } else { :distinct }
  grouping = Counting { method, column: threshold.column }
  grouped = grouping.units(sheet)
  measured = threshold.measure.units(sheet)
  groups = counting.positions(grouped, sheet.row_count)
  things = counting.positions(measured, sheet.row_count)
  proof counting.positions_tell_apart(grouped, groups, grouping, sheet)
  proof counting.positions_tell_apart(measured, things, threshold.measure, sheet)
  Gauge {
    threshold,
    sheet: proof_only(sheet),
    group_count: grouped.size,
    items: first_alike(List.filled_by(sheet.row_count, row => (groups[row], things[row]))),
    worths: things.map(thing => if thing is some(at) { measured[at].worth } else { 0 }),
    groups,
  }
}

// For each key, the position of the first that's equal to it.
fn first_alike(keys: [(Size?, Size?)]) -> List<Size> {
  claim result.size == keys.size
  claim every at, first in result { keys.find(keys[at]) == first }

  var firsts = Map<(Size?, Size?), Size>(), found = List<Size>()
  for at, key in keys {
    invariant found.size == at
    invariant every known, first in firsts { keys.find(known) == first }
    invariant every done, first in found {
      firsts.has(keys[done]) and keys.find(keys[done]) == first
    }

    found.push(firsts.get_or_insert(key, at))
  }

  found
}

// The measure of each group, over the rows that pass.
fn Gauge.measures(self, passing: [Bool]) -> List<Amount> {
  proved require passing.size == @sheet.row_count
  claim @are_measures(result, passing, passing.size)

  var measures = List<Amount>.filled(@group_count, 0), is_seen = List.filled(@items.size, false)
  for row, passes in passing {
    invariant @are_measures(measures, passing, row)
    invariant @are_seen(is_seen, passing, row)

    proof adds_to_own_group(self, is_seen, passing, row)
    if passes and @groups[row] is some(group) and not is_seen[@items[row]] {
      is_seen[@items[row]] = true
      measures[group] += @worths[row]
    }
  }

  measures
}

// Of the rows that pass the filters and the period, says which are in a group that meets the limit.
pub fn Gauge.keeps(self, passing: [Bool]) -> List<Bool> {
  proved require passing.size == @sheet.row_count
  claim result.size == passing.size
  claim every row, is_kept in result {
    is_kept == (passing[row] and meanings.group_meets(row, @threshold, passing, @sheet))
  }

  // No group is split, with one of its passing rows kept and another left out.
  claim every row, is_kept in result {
    every other, passes in passing {
      if is_kept and passes and meanings.share_group(row, other, @threshold, @sheet) {
        result[other]
      }
    }
  }

  is_met = @measures(passing).map(measure => @threshold.is_met_by(measure))
  List.filled_by(
    passing.size,
    row => passing[row] and @groups[row] is some(group) and is_met[group],
  )
}

// The rows that pass, but that the threshold leaves out.
pub fn Gauge.misses(self, passing: [Bool]) -> Map<Size, Miss> {
  proved require passing.size == @sheet.row_count

  measures = @measures(passing)
  var found = Map<Size, Miss>()
  for row, is_kept in @keeps(passing) {
    if is_kept or not passing[row] { continue }
    found[row] = if @groups[row] is some(group) { :measured(measures[group]) } else { :no_group }
  }

  found
}
