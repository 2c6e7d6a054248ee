import time { Date }
import ../helpers { set_filter }
import ./columns { Notation }
import ./conditions { Entry }
import ./counting { Counting }
import ./definitions { Period }
import ./filters { Alternative }
import ./pairs { Side }
import ./thresholds { ThresholdEntry }

table Currency | sign: Str {
  dollar       | "$"
  euro         | "€"
  pound        | "£"
  yen          | "¥"
  rupee        | "₹"
}

// The sign goes between the two parts.
table Shape | before: Str | after: Str {
  leading   | ""          | "5"
  trailing  | "1,50 "     | ""
  negative  | "-"         | "1.50"
  bracketed | "("         | "5)"
  unread    | ""          | "6 000"
}

fn mixing_in(take cells: List<Text>, notation: Notation = Notation {}) -> List<Text> {
  flaws_in(Column("net", cells, notation)).filter(warning => warning.contains(" mixes "))
}

test "a column of numbers has a warning that names its currencies, if it has two or more" (
  drawn: [(Currency?, Shape); 4],
  notation: Notation,
) {
  // The plain cells make it a column of numbers, however many of the others are unread.
  cells = drawn.map(((currency, shape)) => "{shape.before}{currency?.sign else ""}{shape.after}")
  found = mixing_in(List.filled(4, Text("7")) + cells, notation)
  used = Currency.all.filter(currency => drawn.any(((other, _)) => other == currency))
  expect found.size == Int(used.size >= 2)
  for warning in found {
    expect Currency.all.filter(currency => warning.contains(currency.sign)) == used
  }
}

test "numbers that are spaced, in lakhs, in percent or with an exponent are unread, with a warning" {
  cell = each("1 200,50", "1,20,000", "5%", "1.5E+06")
  column = Column("net", ["7", cell], Notation { has_decimal_comma: each(false, true) })
  expect column.amount(1) is none
  expect flaws_in(column)[0].starts_with("1 cell in net couldn't be read. ")
}

test "the warning is the same in any order of the rows, and text has none" {
  cells: List<Text> = ["£1", "$2", "3 €"]
  expect mixing_in(cells)[0].starts_with("The column net mixes $, € and £. ")
  expect mixing_in(cells.reversed()) == mixing_in(cells)
  expect mixing_in(["$ plan", "€ plan"]).is_empty()
}

// A cell, and how it's read with a decimal point and with a decimal comma.
table Number  | cell: Str   | usual: Str? | other: Str? {
  grouped     | "1,200"     | "1200"      | "1.2"
  pointed     | "3.450"     | "3.45"      | "3450"
  owed        | "($7,005)"  | "−7005"     | "−7.005"
  plain       | "950"       | "950"       | "950"
  cents       | "12.50"     | "12.5"      | none
  comma_cents | "12,50"     | none        | "12.5"
  millions    | "1,200,300" | "1200300"   | none
  word        | "n/a"       | none        | none
  blank       | ""          | none        | none
}

// A cell, and how it's read with the month first and with the day first.
table Day     | cell: Str      | usual: Str?     | other: Str? {
  slashed     | "03/04/2026"   | "4 March 2026"  | "3 April 2026"
  timed       | "5.4.26 10:15" | "4 May 2026"    | "5 April 2026"
  twin        | "04/04/2026"   | "4 April 2026"  | "4 April 2026"
  year_first  | "2026-03-04"   | "4 March 2026"  | "4 March 2026"
  named       | "3 Apr 2026"   | "3 April 2026"  | "3 April 2026"
  late_second | "04/13/2026"   | "13 April 2026" | none
  late_first  | "13/04/2026"   | none            | "13 April 2026"
  word        | "soon"         | none            | none
}

data Reading { cell: Text, in_force: Text?, otherwise: Text? }

fn reading(cell: Str, usual: Str?, other: Str?, is_other: Bool) -> Reading {
  ways = [usual, other].map(way => way.map(words => Text(words)))
  Reading { cell, in_force: ways[Int(is_other)], otherwise: ways[Int(not is_other)] }
}

type Use = unused | filter | alternative | measure | total

// The side reads amt and paid in that way, and nothing reads the others.
fn setup_for(use: Use, side: Side) -> Setup {
  var setup = Setup {}
  sum = Counting { method: :sum, column: "amt" }
  entries = [
    ("amt", Entry { operator: :at_least, number: "5" }),
    ("paid", Entry { operator: :on_or_after, date: Date.of(2026, 4, 1) }),
  ]
  match use {
    :unused => {}
    :filter => for at, (column, entry) in entries {
      setup.add_filter(column)
      set_filter(edit setup, at + 1, side, entry)
    }
    :alternative => {
      setup.add_filter("id")
      ors = entries.map(((column, entry)) => Alternative { column, entry })
      set_filter(edit setup, 1, side, Entry { operator: :blank }, ors)
    }
    :measure =>
      setup.threshold.set(side, ThresholdEntry { column: "paid", measure: sum, number: "5" })
    :total => {
      setup.counting.set(side, sum)
      setup.date_column.set(side, "paid")
      setup.period.set(side, Period { to: Date.of(2026, 4, 1) })
    }
  }

  setup
}

test "a column in use is warned of just if it's in doubt, in any order of the rows" (
  drawn: [(Number, Day); 3],
  notation: Notation,
  use: Use,
  side: Side,
) {
  // The plain rows settle what the columns hold, and the other columns must settle nothing.
  rows = List.filled(3, Text("a;7;2026-01-01;1,5;1.5;13/1/2026;1/13/2026"))
    + drawn.map(((number, day)) => "a;{number.cell};{day.cell};1,200;1.200;1/2/2026;1/2/2026")
  [found, reversed] = [rows, rows.reversed()].map(lines => {
    sheet = Sheet.read("id;amt;paid;w;x;y;z\n{lines.join("\n")}", notation)
    for_totals(setup_for(use, side), sheet).map(warning => warning.words)
  }) else panic("there are two orders")

  expect reversed == found

  numbers = drawn.map(((it, _)) => reading(it.cell, it.usual, it.other, notation.has_decimal_comma))
  days = drawn.map(((_, it)) => reading(it.cell, it.usual, it.other, notation.is_day_first))
  var in_doubt = 0
  for (column, cells) in [("amt", numbers), ("paid", days)] {
    read = cells.filter(cell => cell.in_force is not none)
    shifting = read.filter(cell => cell.otherwise != cell.in_force)
    if use == :unused or shifting.is_empty() or read.any(cell => cell.otherwise is none) {
      continue
    }

    in_doubt += 1
    expect shifting.any(cell => found.any(warning => {
      warning.ends_with(" {column} is in doubt. “{cell.cell}” was read as {cell.in_force else ""}.")
    }))
  }

  expect found.count(warning => warning.contains("in doubt")) == in_doubt
}
