// The two definitions side by side, clause by clause.
import json { Json }
import ./counting { Counting }
import ./definitions { Definition, Period }
import ./filters { Alternatives, Filter }
import ./pairs { Pair, Side, both }
import ./thresholds { Threshold, ThresholdEntry }

// A mix is a u32 with a bit for each difference, and these and the four other clauses have to fit.
pub const max_filters = 24

// With a threshold every mix has to be run, so each further difference doubles the work.
pub const max_steps_with_threshold = 10

pub type Clause = filter(id: Int) | date_column | period | threshold | counting

pub type Filters = List<Filter> where it.size <= max_filters and have_own_ids(it)

fn have_own_ids(filters: [Filter]) -> Bool {
  every later in 0..filters.size {
    every earlier in 0..later { filters[earlier].id != filters[later].id }
  }
}

pub data Setup {
  filters: Filters = [],
  date_column: Pair<Text> = Pair { left: "", right: "" },
  period: Pair<Period> = both(Period {}),
  threshold: Pair<ThresholdEntry?> = Pair { left: none, right: none },
  counting: Pair<Counting> = both(Counting {}),
  // The order of the walk's steps. Clauses that aren't listed come after those that are.
  order: List<Clause> = [],
}

pub Setup is Json { is_saved = true }

pub fn Setup.clauses(self) -> List<Clause> {
  @filters.map(filter => Clause.filter(filter.id))
    + [Clause.date_column, :period, :threshold, :counting]
}

pub fn Setup.filter(self, id: Int) -> read Filter? {
  claim every filter in @filters {
    if filter.id == id { result == filter }
  }

  @filters.first_where(filter => filter.id == id)
}

// A threshold that's unfinished isn't applied.
pub fn Setup.applied_threshold(self, side: Side) -> Threshold? {
  (try @threshold.on(side)).finished()
}

pub fn Setup.has_threshold(self) -> Bool {
  @applied_threshold(:left) is not none or @applied_threshold(:right) is not none
}

pub fn Setup.adds_amounts(self) -> Bool { Side.all.any(side => @counting.on(side).method == :sum) }

// The columns that either side reads in a clause.
pub fn Setup.columns_in(self, clause: Clause) -> List<Text> {
  match clause {
    :filter(id) => (@filter(id) else return []).columns()
    :date_column | :period => [@date_column.left, @date_column.right]
    :threshold => Side.all.flat_map(side => @threshold.on(side)?.columns() else [])
    :counting => [@counting.left.column, @counting.right.column]
  }
}

pub fn Setup.used_columns(self) -> List<Text> { @clauses().flat_map(clause => @columns_in(clause)) }

pub fn Setup.differs(self, clause: Clause) -> Bool {
  match clause {
    :filter(id) => @filter(id) is some(filter) and filter.differs()
    :date_column => @date_column.left != @date_column.right
    :period => @period.left != @period.right
    :threshold => @applied_threshold(:left) != @applied_threshold(:right)
    :counting => @counting.left != @counting.right
  }
}

// A filter that's half filled lets through rows that it may be meant to stop.
pub fn Setup.unfinished_filters(self) -> List<(Side, Clause)> {
  Side.all.flat_map(side => {
    unfinished = @filters.filter(filter => filter.finished(side) is none)
    unfinished.map(filter => (side, Clause.filter(filter.id)))
  })
}

pub fn Setup.unfinished_thresholds(self) -> List<(Side, Clause)> {
  sides = Side.all.filter(side => @threshold.on(side) is some(entry) and entry.finished() is none)
  sides.map(side => (side, Clause.threshold))
}

pub spec fn Setup.differs_just_in(self, found: [Clause]) -> Bool {
  (every filter in @filters { found.has(:filter(filter.id)) == filter.differs() })
    and found.has(:date_column) == (@date_column.left != @date_column.right)
    and found.has(:period) == (@period.left != @period.right)
    and found.has(:threshold) == (@applied_threshold(:left) != @applied_threshold(:right))
    and found.has(:counting) == (@counting.left != @counting.right)
}

// The clauses that differ, in the order that the walk takes them.
pub fn Setup.differences(self) -> List<Clause> {
  claim is_permutation(result, @clauses().filter(clause => @differs(clause)))
  claim @differs_just_in(result)

  var found = @clauses().filter(clause => @differs(clause))
  found.sort_by(clause => @rank(clause))
  found
}

// A threshold that has no place yet ties with the way of counting, and so comes just before it.
fn Setup.rank(self, clause: Clause) -> Size {
  is_unplaced = clause == :threshold and not @order.has(clause)
  @order.find(if is_unplaced { Clause.counting } else { clause }) else @order.size
}

pub fn Setup.can_be_walked(self) -> Bool {
  not @has_threshold() or @differences().size <= max_steps_with_threshold
}

// The definition that takes each clause from the side that `side_of` names.
pub fn Setup.mixed(self, side_of: fn(Clause) -> Side) -> Definition {
  Definition {
    requirements: @filters.map(filter => filter.requirement(side_of(:filter(filter.id)))),
    date_column: @date_column.on(side_of(:date_column)),
    period: @period.on(side_of(:period)),
    threshold: @applied_threshold(side_of(:threshold)),
    counting: @counting.on(side_of(:counting)),
  }
}

pub fn Setup.definition(self, side: Side) -> Definition {
  claim result.requirements.size == @filters.size
  claim every at, filter in @filters { result.requirements[at] == filter.requirement(side) }
  claim result.date_column == @date_column.on(side)
    and result.period == @period.on(side)
    and result.threshold == @applied_threshold(side)
    and result.counting == @counting.on(side)

  @mixed(_ => side)
}

pub spec fn Setup.is_worded_as(self, other: Setup) -> Bool {
  @filters.size == other.filters.size
    and (every at, filter in @filters {
      filter.id == other.filters[at].id
        and filter.column == other.filters[at].column
        and filter.alternatives.is_worded_as(other.filters[at].alternatives)
    })
    and @date_column.is_worded_as(other.date_column)
    and @period.is_worded_as(other.period)
    and @threshold.is_worded_as(other.threshold)
    and @counting.is_worded_as(other.counting)
}

// Nobody is held to a wording that has changed since they agreed.
pub spec fn Setup.keeps_faith_with(self, earlier: Setup) -> Bool {
  (every filter in @filters {
    filter.alternatives.agreed is none or earlier.filters.has(filter)
  })
    and (@date_column.agreed is none or @date_column == earlier.date_column)
    and (@period.agreed is none or @period == earlier.period)
    and (@threshold.agreed is none or @threshold == earlier.threshold)
    and (@counting.agreed is none or @counting == earlier.counting)
}

pub fn Setup.add_filter(edit self, column: Str) {
  claim @keeps_faith_with(old self)

  if @filters.size == max_filters { return }
  id = (@filters.map(filter => filter.id).max() else 0) + 1
  @filters.push(Filter(id, column))
}

pub fn Setup.remove_filter(edit self, id: Int) {
  claim @keeps_faith_with(old self)

  @filters.retain(filter => filter.id != id)
  @order.retain(clause => clause != :filter(id))
}

pub fn Setup.set_alternatives(edit self, id: Int, side: Side, take alternatives: Alternatives) {
  claim @keeps_faith_with(old self)

  at = @filters.find_where(filter => filter.id == id) else return
  @filters[at].alternatives.set(side, alternatives)
}

// Gives the other side this side's wording of a clause.
pub fn Setup.copy_across(edit self, clause: Clause, from: Side) {
  claim @keeps_faith_with(old self)

  to = from.other()
  match clause {
    :filter(id) => @set_alternatives(id, to, (@filter(id) else return).alternatives.on(from))
    :date_column => @date_column.set(to, @date_column.on(from))
    :period => @period.set(to, @period.on(from))
    :threshold => @threshold.set(to, @threshold.on(from))
    :counting => @counting.set(to, @counting.on(from))
  }
}
