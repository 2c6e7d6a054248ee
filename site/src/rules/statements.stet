// The agreed definition in plain words, with a gap for each clause that's still to be chosen.
import ./agreements
import ./counting { Counting }
import ./definitions { Definition, Period, Requirement }
import ./filters { Filter }
import ./setups { Setup }
import ./thresholds { Threshold }
import ./wording { Names }

pub type Statement {
  // What the words describe, and so what to total. It's none while they have gaps.
  pub readonly agreed: Definition?,
  pub readonly opening: Text,
  pub readonly conditions: List<Text>,
  pub readonly notes: List<Text>,
}

const gap = "[to be agreed]"

pub fn Statement.new(setup: Setup, names: Names) -> Statement {
  claim result.agreed == agreements.definition(setup)
  claim if result.agreed is some(agreed) { result.describes(agreed, names) }

  agreed = agreements.definition(setup) else return draft(setup, names)
  var conditions = agreed.requirements.filter(needs_mention)
      .map(required => wording.requirement(required))
    + date_lines(agreed.date_column, agreed.period)
  if agreed.threshold is some(threshold) {
    conditions.push(threshold_line(threshold, conditions.size))
  }

  Statement {
    agreed,
    opening: opening(names, agreed.counting, conditions),
    conditions,
    notes: threshold_notes(agreed.threshold) + notes_on(agreed.counting),
  }
}

// It has the words for the way of counting, for each clause that can leave a row out, and no
// others.
spec fn Statement.describes(self, agreed: Definition, names: Names) -> Bool {
  filters = agreed.requirements.filter(required => {
    every criterion in required.any_of { criterion.condition != :anything }
  })

  has_period = agreed.period.from is not none or agreed.period.to is not none
  above = filters.size + Int(has_period)
  measured = if above > 0 {
    "just the rows that meet the conditions above"
  } else {
    "the whole table"
  }

  scope = if above > 0 or agreed.threshold is not none {
    "taking only the rows where:"
  } else {
    "in the whole table."
  }

  @opening == "{names.title()} means {wording.measure(agreed.counting)}, {scope}"
    and @conditions.size == above + Int(agreed.threshold is not none)
    and (every at, required in filters { @conditions[at] == wording.requirement(required) })
    and (if has_period {
      @conditions[filters.size]
        == "the date in {agreed.date_column} is {wording.period(agreed.period)}"
    })
    and (if agreed.threshold is some(threshold) {
      @conditions[above] == "{wording.threshold(threshold)}, measured over {measured}"
    })
    and @notes == threshold_notes(agreed.threshold) + notes_on(agreed.counting)
}

fn draft(setup: Setup, names: Names) -> Statement {
  claim result.agreed is none

  column = agreements.settled(setup, :date_column).map(side => setup.date_column.on(side))
  period = agreements.settled(setup, :period).map(side => setup.period.on(side))
  counting = agreements.settled(setup, :counting).map(side => setup.counting.on(side))
  var conditions = setup.filters.filter_map(filter => draft_line(setup, filter))
    + date_lines(column else gap, period)
  threshold_side = agreements.settled(setup, :threshold)
  threshold = if threshold_side is some(side) { setup.applied_threshold(side) } else { none }
  if threshold is some(asked) { conditions.push(threshold_line(asked, conditions.size)) }
  if threshold_side is none { conditions.push("the threshold is {gap}") }
  Statement {
    agreed: none,
    opening: opening(names, counting, conditions),
    conditions,
    notes: threshold_notes(threshold) + (counting.map(way => notes_on(way)) else []),
  }
}

fn draft_line(setup: Setup, filter: Filter) -> Text? {
  side = agreements.settled(setup, :filter(filter.id)) else return "{filter.column} is {gap}"
  required = filter.requirement(side)
  if needs_mention(required) { wording.requirement(required) } else { none }
}

fn opening(names: Names, counting: Counting?, conditions: [Text]) -> Text {
  measure = counting.map(way => wording.measure(way)) else gap
  scope = if conditions.is_empty() { "in the whole table." } else { "taking only the rows where:" }
  "{names.title()} means {measure}, {scope}"
}

// A filter that lets every row through needs no mention.
fn needs_mention(required: Requirement) -> Bool { not required.allows_anything() }

// With no limit on the period, it doesn't matter which column has the date.
fn date_lines(column: Str, period: Period?) -> List<Text> {
  if period is some(span) and span.is_open() { return [] }
  ["the date in {column} is {period.map(span => wording.period(span)) else gap}"]
}

fn threshold_line(threshold: Threshold, lines_above: Size) -> Text {
  scope = if lines_above == 0 {
    "the whole table"
  } else {
    "just the rows that meet the conditions above"
  }

  "{wording.threshold(threshold)}, measured over {scope}"
}

fn threshold_notes(threshold: Threshold?) -> List<Text> {
  asked = threshold else return []
  (group, column) = (asked.column, asked.measure.column)
  on_measure: Text = match asked.measure.method {
    :rows => ""
    :distinct | :distinct_any_case => " A blank {column} isn't a value."
    :sum => " Any {group} with no numbers in {column} has a sum of 0."
  }

  ["A row with a blank {group} is left out.{on_measure}"]
}

fn notes_on(way: Counting) -> List<Text> {
  match way.method {
    :rows => []
    :distinct | :distinct_any_case => [
      "Each {way.column} counts once, however many of those rows it's in. A blank doesn't count.",
    ]
    :sum => ["A row with no number in {way.column} adds nothing."]
  }
}

// The conditions are punctuated as one sentence, so that nobody takes them for alternatives.
pub fn Statement.lines(self) -> List<Text> {
  List.filled_by(@conditions.size, at => {
    ending = match @conditions.size - at {
      1 => "."
      2 => "; and"
      else => ";"
    }

    "{@conditions[at]}{ending}"
  })
}

pub fn Statement.text(self) -> Text {
  ([@opening] + @lines().map(line => "- {line}") + @notes).join("\n")
}
