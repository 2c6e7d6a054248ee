import time { Date }
import ../helpers { customers, setup_counting, set_filter }
import ./conditions { Entry, Operator }
import ./filters { Alternative }
import ./model { Field, Row, World }
import ./pairs { Side }
import ./sheets { Sheet }

const names = Names { figure: "Buyers" }

fn all_from(side: Side) -> Setup {
  var setup = setup_counting(customers, Counting {})
  for clause in setup.differences() { agreements.choose(edit setup, clause, side) }
  setup
}

test "a clause that isn't chosen leaves a gap, and one that both sides share doesn't" {
  expect Statement(setup_counting(customers, Counting {}), names).text() == """
    Buyers means [to be agreed], taking only the rows where:
    - plan is [to be agreed];
    - region is [to be agreed]; and
    - the date in [to be agreed] is from 1 January 2026 through 31 January 2026.
    """
}

test "a filter that lets everything through isn't mentioned" {
  expect Statement(all_from(:left), names).text() == """
    Buyers means the number of different customer values, taking only the rows where:
    - plan is “paid”; and
    - the date in paid is from 1 January 2026 through 31 January 2026.
    Each customer counts once, however many of those rows it's in. A blank doesn't count.
    """
}

test "a definition with no conditions is one sentence" {
  expect Statement(Setup {}, names).text() == "Buyers means the number of rows, in the whole table."
}

test "choosing one side throughout gives that side's total" {
  sheet = Sheet.read(helpers.orders)
  expect agreements.definition(all_from(:left))?.total(sheet) == 3
  expect agreements.definition(all_from(:right))?.total(sheet) == 5
}

test "rewording a clause reopens it, and no other" {
  var setup = all_from(:left)
  set_filter(edit setup, 1, :left, Entry { operator: :one_of, values: ["trial"] })
  expect agreements.open_clauses(setup) == [setups.Clause.filter(1)]
  expect agreements.definition(setup) is none
}

test "a draft has the lines that are settled just as they'll be agreed" {
  var setup = all_from(:right)
  agreements.choose(edit setup, :filter(1), none)
  (so_far, agreed) = (Statement(setup, names), Statement(all_from(:right), names))
  expect so_far.agreed is none and so_far.opening == agreed.opening
  expect so_far.conditions == ["plan is [to be agreed]"] + agreed.conditions[1..]
}

test "whoever follows the agreed words gets the agreed total" (world: World, sides: [Side; 7]) {
  var setup = world.setup()
  for at, clause in model.clauses { agreements.choose(edit setup, clause, sides[at]) }
  statement = Statement(setup, names)
  expected = world.total(world.mix(sides))
  expect statement.agreed?.total(world.sheet()).units == expected * 10_000
  expect total_by_words(statement.text(), world.rows) == expected
}

// Letters of one family differ only in case.
table Letter    | text: Str | family: Int {
  small_a       | "a"       | 0
  capital_a     | "A"       | 0
  sigma         | "σ"       | 1
  last_sigma    | "ς"       | 1
  capital_sigma | "Σ"       | 1
  micro         | "µ"       | 2
  capital_mu    | "Μ"       | 2
}

test "any text is quoted as it was typed, and the first report's stands if only the case differs" (
  left: [Letter; 2],
  right: [Letter; 2],
  is_alternative: Bool,
) {
  operator = each(Operator.contains, :lacks)
  typed = [left, right].map(letters => letters.map(letter => Text(letter.text)).join(""))
  var setup = Setup {}
  setup.add_filter("street")
  for side in Side.all {
    entry = Entry { operator, text: typed[Int(side)] }
    if is_alternative {
      ors = [Alternative { column: "street", entry }]
      set_filter(edit setup, 1, side, Entry { operator: :blank }, ors)
    } else {
      set_filter(edit setup, 1, side, entry)
    }

    expect between(wording.phrase(setup, :filter(1), side), "“", "”") == typed[Int(side)]
  }

  differs = left.map(letter => letter.family) != right.map(letter => letter.family)
  expect setup.differs(:filter(1)) == differs
  agreements.choose(edit setup, :filter(1), :right)
  expect between(Statement(setup, names).text(), "“", "”") == typed[Int(differs)]
}

// A colleague who has only the copied text and the table.
fn total_by_words(text: Str, rows: [Row]) -> Int {
  lines = text.lines()
  conditions = lines
    .filter_map(line => line.strip_prefix("- "))
    .map(line => { line.strip_suffix("; and") else line[..line.size - 1] })

  var kept: List<Row> = rows
  for words in conditions {
    if words.strip_prefix("the row's ") is some(demand) {
      scope: List<Row> = if demand.ends_with("that meet the conditions above") {
        copy kept
      } else {
        rows
      }

      kept.retain(row => group_holds(demand, row, scope))
    } else {
      kept.retain(row => holds(words, row))
    }
  }

  if text.contains("A row with a blank ") {
    kept.retain(row => cell_in(row, between(text, "A row with a blank ", " is left out")) != "")
  }

  measure = between(lines[0], "means the ", ", ")
  if measure == "number of rows" { return kept.size }
  if measure.strip_prefix("sum of ") is some(column) {
    return kept.sum(row => cell_in(row, column).to_int() else 0)
  }

  cells = kept.map(row => cell_in(row, between(measure, "number of different ", " values")))
  values =
    cells.map(cell => if lines[0].contains("ignoring case") { cell.upper_ascii() } else { cell })
  Set.of(values.filter(value => value != "")).size
}

fn group_holds(words: Str, row: Row, scope: [Row]) -> Bool {
  column = words.cut(' ').0.cut(',').0
  group = scope.filter(other => {
    (one, two) = (cell_in(row, column), cell_in(other, column))
    one == two or (words.contains("ignoring case") and one.equals_no_case_ascii(two))
  })

  match between(words, " has ", ", measured").words().list() {
    ["a", "sum", "of", one, two, limit, "in", summed] =>
      compares(group.sum(other => cell_in(other, summed).to_int() else 0), "{one} {two}", limit)
    [one, two, limit, "different", counted, ..] => {
      cells = group.map(other => cell_in(other, counted)).filter(cell => cell != "")
      values = cells.map(cell => if words.contains("any case") { cell.upper_ascii() } else { cell })
      compares(Set.of(values).size, "{one} {two}", limit)
    }
    [one, two, limit, "row" | "rows"] => compares(group.size, "{one} {two}", limit)
    else => panic("that's no measure")
  }
}

fn compares(amount: Int, relation: Str, number: Str) -> Bool {
  limit = number.to_int() else panic("the model's limits are whole")
  match relation {
    "at least" => amount >= limit
    "more than" => amount > limit
    "at most" => amount <= limit
    "less than" => amount < limit
    else => panic("that's no comparison")
  }
}

fn holds(words: Str, row: Row) -> Bool {
  if words.strip_prefix("either ") is some(joined) {
    return joined.split_text(", or ").list().any(one => holds(one, row))
  }

  (column, some(demand)) =
    (words.strip_prefix("the date in ") else words).cut(' ') else panic("it's one word")
  cell = cell_in(row, column)
  day = Date.parse(cell)
  if demand.strip_prefix("is from ")?.cut_text(" through ") is some((first, some(last))) {
    return day is some(date) and date_in(first) <= date <= date_in(last)
  }

  if demand.strip_prefix("is on or after ") is some(first) {
    return day is some(date) and date >= date_in(first)
  }

  if demand.strip_prefix("is on or before ") is some(last) {
    return day is some(date) and date <= date_in(last)
  }

  if demand.split(' ').list() is ["is", one, two, last] and last.to_int() is not none {
    return cell.to_int() is some(amount) and compares(amount, "{one} {two}", last)
  }

  if demand.ends_with(", in any case") {
    return cell.upper_ascii().contains(between(demand, "“", "”").upper_ascii())
      == demand.starts_with("contains ")
  }

  is_named = demand.contains(if cell == "" { " blank" } else { "“{cell}”" })
  is_named != (demand.starts_with("is not ") or demand.starts_with("is neither "))
}

fn cell_in(row: Row, column: Str) -> Text {
  row.cell(Field.from_name(column) else panic("the table has no such column"))
}

fn date_in(words: Str) -> Date {
  day = words.strip_suffix(" January 2026")?.to_int() else 0
  Date.of(2026, 1, day) else panic("the model has no such date")
}

fn between(text: Str, before: Str, after: Str) -> Text {
  (text.cut_text(before).1 else panic("the words are missing")).cut_text(after).0
}
