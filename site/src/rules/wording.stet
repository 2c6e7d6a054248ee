// Clauses in plain words.
import json { Json }
import ./amounts { Amount }
import ./counting { Counting }
import ./dates
import ./definitions { Criterion, Period, Requirement }
import ./pairs { Side }
import ./setups { Clause, Setup }
import ./thresholds { Miss, Threshold }

// What the figure and the two reports are called, as they were typed.
pub data Names { figure: Text = "", left: Text = "", right: Text = "" }
pub Names is Json

// The sides are told apart by name, so two that are blank or alike get a letter each.
pub fn Names.of(self, side: Side) -> Text {
  name = @given(side)
  if name == @given(side.other()) { "{name} {letter(side)}" } else { name }
}

fn Names.given(self, side: Side) -> Text {
  typed = if side == :left { @left.trim() } else { @right.trim() }
  if typed.is_empty() { "Report {letter(side)}" } else { typed }
}

pub proof fn sides_have_own_names(names: Names) {
  claim names.of(:left) != names.of(:right) and letter(:left) != letter(:right)
}

pub fn letter(side: Side) -> Str {
  if side == :left { "A" } else { "B" }
}

pub fn Names.title(self) -> Text {
  if @figure.is_blank() { "The figure" } else { @figure.trim() }
}

pub fn title(setup: Setup, clause: Clause) -> Text {
  match clause {
    :filter(id) => filter_title(setup, id)
    :date_column => "Date column"
    :period => "Period"
    :threshold => "Threshold"
    :counting => "Way of counting"
  }
}

// A column may have several filters, as for a range, and each needs a title of its own.
fn filter_title(setup: Setup, id: Int) -> Text {
  column = setup.filter(id)?.column else return "Filter"
  earlier = setup.filters.count(other => other.column == column and other.id < id)
  if earlier == 0 { "Filter on {column}" } else { "Filter {earlier + 1} on {column}" }
}

// What one side says in a clause.
pub fn phrase(setup: Setup, clause: Clause, side: Side) -> Text {
  match clause {
    :filter(id) => requirement((setup.filter(id) else return "").requirement(side))
    :date_column => "dated by {setup.date_column.on(side)}"
    :period => period(setup.period.on(side))
    :threshold => threshold(setup.applied_threshold(side) else return "no threshold")
    :counting => measure(setup.counting.on(side))
  }
}

// "Either" marks where the alternatives begin. Each names its column, and has a comma before its
// "or", so that it can't be taken for one more value in a list.
pub fn requirement(required: Requirement) -> Text {
  words = required.any_of.map(criterion).join(", or ")
  if required.any_of.size > 1 { "either {words}" } else { words }
}

fn criterion(required: Criterion) -> Text {
  demand: Text = match required.condition {
    :anything => "can be anything"
    :one_of(values) => "is {list(values.map(quoted), "or")}"
    :none_of([value]) => "is not {quoted(value)}"
    :none_of(values) => "is neither {values.map(quoted).join(" nor ")}"
    :contains(search) => "contains {quoted(search.typed)}, in any case"
    :lacks(search) => "doesn't contain {quoted(search.typed)}, in any case"
    :at_least(limit) => "is at least {amounts.show(limit)}"
    :more_than(limit) => "is more than {amounts.show(limit)}"
    :at_most(limit) => "is at most {amounts.show(limit)}"
    :less_than(limit) => "is less than {amounts.show(limit)}"
    :on_or_after(date) => "is on or after {dates.show(date)}"
    :on_or_before(date) => "is on or before {dates.show(date)}"
  }

  "{required.column} {demand}"
}

pub fn period(span: Period) -> Text {
  match (span.from, span.to) {
    (some(from), some(to)) => "from {dates.show(from)} through {dates.show(to)}"
    (some(from), none) => "on or after {dates.show(from)}"
    (none, some(to)) => "on or before {dates.show(to)}"
    (none, none) => "at any time"
  }
}

pub fn threshold(asked: Threshold) -> Text {
  "the row's {group_with(asked, "{asked.bound.label} ", asked.limit)}"
}

pub fn miss(found: Miss, asked: Threshold) -> Text {
  match found {
    :no_group => "it has no group, since {asked.column} is blank"
    :measured(amount) => "its {group_with(asked, "", amount)}"
  }
}

// As in "customer has at least 2 rows".
fn group_with(asked: Threshold, qualifier: Str, amount: Amount) -> Text {
  (figure, column) = ("{qualifier}{amounts.show(amount)}", asked.measure.column)
  plural = if amount == 1 { "" } else { "s" }
  measured = match asked.measure.method {
    :rows => "{figure} row{plural}"
    :distinct => "{figure} different {column} value{plural}"
    :distinct_any_case => "{figure} different {column} value{plural} in any case"
    :sum => "a sum of {figure} in {column}"
  }

  "{asked.column}{if asked.ignores_case { ", ignoring case," } else { "" }} has {measured}"
}

pub fn measure(way: Counting) -> Text {
  match way.method {
    :rows => "the number of rows"
    :distinct => "the number of different {way.column} values"
    :distinct_any_case => "the number of different {way.column} values, ignoring case"
    :sum => "the sum of {way.column}"
  }
}

fn quoted(value: Text) -> Text {
  if value.is_empty() { "blank" } else { "“{value}”" }
}

// Joins items as a sentence would, as in "a, b or c".
pub fn list(items: [Text], last_joint: Str) -> Text {
  last = items.last() else return ""
  if items.size == 1 { last } else { "{items[..items.size - 1].join(", ")} {last_joint} {last}" }
}
