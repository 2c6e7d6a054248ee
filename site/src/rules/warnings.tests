import ./columns { Notation }

table Currency | sign: Str {
  dollar       | "$"
  euro         | "€"
  pound        | "£"
  yen          | "¥"
  rupee        | "₹"
}

// The sign goes between the two parts.
table Shape | before: Str | after: Str {
  leading   | ""          | "5"
  trailing  | "1,50 "     | ""
  negative  | "-"         | "1.50"
  bracketed | "("         | "5)"
  unread    | ""          | "6 000"
}

fn mixing_in(take cells: List<Text>, notation: Notation = Notation {}) -> List<Text> {
  on_column(Column("net", cells, notation)).filter(warning => warning.contains(" mixes "))
}

test "a column of numbers has a warning that names its currencies, if it has two or more" (
  drawn: [(Currency?, Shape); 4],
  notation: Notation,
) {
  // The plain cells make it a column of numbers, however many of the others are unread.
  cells = drawn.map(((currency, shape)) => "{shape.before}{currency?.sign else ""}{shape.after}")
  found = mixing_in(List.filled(4, Text("7")) + cells, notation)
  used = Currency.all.filter(currency => drawn.any(((other, _)) => other == currency))
  expect found.size == Int(used.size >= 2)
  for warning in found {
    expect Currency.all.filter(currency => warning.contains(currency.sign)) == used
  }
}

test "numbers that are spaced, in lakhs, in percent or with an exponent are unread, with a warning" {
  cell = each("1 200,50", "1,20,000", "5%", "1.5E+06")
  column = Column("net", ["7", cell], Notation { has_decimal_comma: each(false, true) })
  expect column.amount(1) is none
  expect on_column(column)[0].starts_with("1 cell in net couldn't be read. ")
}

test "the warning is the same in any order of the rows, and text has none" {
  cells: List<Text> = ["£1", "$2", "3 €"]
  expect mixing_in(cells)[0].starts_with("The column net mixes $, € and £. ")
  expect mixing_in(cells.reversed()) == mixing_in(cells)
  expect mixing_in(["$ plan", "€ plan"]).is_empty()
}
