// The agreed definition in plain words, with a gap for each clause that's still to be chosen.
import ./agreements
import ./counting { Counting }
import ./setups { Clause, Setup }
import ./wording { Names }

pub data Statement { opening: Text, conditions: List<Text>, notes: List<Text> }

const gap = "[to be agreed]"

pub fn Statement.new(setup: Setup, names: Names) -> Statement {
  conditions = setup.filters.filter_map(filter => filter_line(setup, filter.id)) + date_lines(setup)
  counting = agreements.settled(setup, :counting).map(side => setup.counting.on(side))
  measure = counting.map(way => wording.measure(way)) else gap
  scope = if conditions.is_empty() { "in the whole table." } else { "taking only the rows where:" }
  Statement {
    opening: "{names.title()} means {measure}, {scope}",
    conditions,
    notes: counting.map(way => notes_on(way)) else [],
  }
}

// A filter that lets every row through needs no mention.
fn filter_line(setup: Setup, id: Int) -> Text? {
  filter = try setup.filter(id)
  side = agreements.settled(setup, :filter(id)) else return "{filter.column} is {gap}"
  required = filter.requirement(side)
  if required.condition == :anything { none } else { wording.requirement(required) }
}

// With no limit on the period, it doesn't matter which column has the date.
fn date_lines(setup: Setup) -> List<Text> {
  period = agreements.settled(setup, :period).map(side => setup.period.on(side))
  if period is some(span) and span.is_open() { return [] }
  column = agreements.settled(setup, :date_column).map(side => setup.date_column.on(side)) else gap
  ["the date in {column} is {period.map(span => wording.period(span)) else gap}"]
}

fn notes_on(way: Counting) -> List<Text> {
  match way.method {
    :rows => []
    :distinct | :distinct_any_case => [
      "Each {way.column} counts once, however many of those rows it's in. A blank doesn't count.",
    ]
    :sum => ["A row with no number in {way.column} adds nothing."]
  }
}

// The conditions are punctuated as one sentence, so that nobody takes them for alternatives.
pub fn Statement.lines(self) -> List<Text> {
  List.filled_by(@conditions.size, at => {
    ending = match @conditions.size - at {
      1 => "."
      2 => "; and"
      else => ";"
    }

    "{@conditions[at]}{ending}"
  })
}

pub fn Statement.text(self) -> Text {
  ([@opening] + @lines().map(line => "- {line}") + @notes).join("\n")
}
