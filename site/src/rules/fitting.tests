import time { Date }
import ../helpers { set_filter }
import ./columns { Notation }
import ./filters { Filter }
import ./pairs { Pair }

const text = "id,paid,amount\na,2026-01-05,3"

// The other side asks nothing.
fn only_asked(id: Int, column: Str, side: Side, entry: Entry) -> Filter {
  var filter = Filter(id, column)
  filter.alternatives.set(side, [Alternative { column, entry }])
  filter
}

test "clauses that the table can't run are dropped, and the others are kept" {
  january = Period { to: Date.of(2026, 1, 31) }
  var setup = Setup {
    date_column: Pair { left: "paid", right: "shipped" },
    period: both(january),
    counting: Pair {
      left: Counting { method: :sum, column: "amount" },
      right: Counting { method: :sum, column: "id" },
    },
  }

  setup.add_filter("gone")
  setup.add_filter("id")
  set_filter(edit setup, 2, :left, Entry { operator: :at_least, number: "1" })
  set_filter(edit setup, 2, :right, Entry { operator: :filled })

  fit = fitted(setup, Sheet.read(text))
  expect fit.filters == [only_asked(2, "id", :right, Entry { operator: :filled })]
  expect fit.period == Pair { left: january, right: Period {} }
  expect fit.counting == Pair { left: setup.counting.left, right: Counting {} }
}

test "a filter goes whole with a column of its or, and one side goes if it can't be compared" {
  column = each("gone", "id")
  var setup = Setup {}
  setup.add_filter("paid")
  (is_blank, entry) = (Entry { operator: :blank }, Entry { operator: :at_least, number: "1" })
  set_filter(edit setup, 1, :left, is_blank)
  set_filter(edit setup, 1, :right, is_blank, [Alternative { column, entry }])

  expect fitted(setup, Sheet.read(text)).filters
    == if column == "gone" { [] } else { [only_asked(1, "paid", :left, is_blank)] }
}

test "a threshold that sums a column of text goes, and the other side's stays" {
  by_rows = ThresholdEntry { column: "id", number: "1" }
  by_sum = ThresholdEntry { ..by_rows, measure: Counting { method: :sum, column: "id" } }
  setup = Setup { threshold: Pair { left: by_rows, right: by_sum, agreed: :left } }
  expect fitted(setup, Sheet.read(text)).threshold == Pair { left: some(by_rows), right: none }
}

test "any setup can be totaled once it's fitted" (setup: Setup, side: Side) {
  sheet = Sheet.read(text)
  fit = fitted(setup, sheet)
  expect 0 <= fit.definition(side).total(sheet) <= 3
  expect fitted(fit, sheet) == fit
}

test "a setup fits a table that gains its first date column, but not one that loses it" {
  (dated, undated) = (Sheet.read(text), Sheet.read("id\na"))
  expect fits(fresh(undated), dated) and not fits(fresh(dated), undated)
  expect not fits(Setup { counting: both(Counting { method: :sum, column: "gone" }) }, dated)
}

test "changing the method picks a column that it can use" {
  sheet = Sheet.read(text)
  by_paid = Counting { method: :distinct, column: "paid" }
  expect with_method(by_paid, :distinct_any_case, sheet).column == "paid"
  expect with_method(by_paid, :sum, sheet).column == "amount"
  expect with_method(by_paid, :rows, sheet) == Counting {}
}

table Cell    | text: Str {
  day_first   | "25/1/2026"
  month_first | "1/25/2026"
  either_day  | "1/2/2026"
  point       | "1.5"
  comma       | "1,5"
  either_mark | "1.500"
  vast        | "90000000000000,5"
  word        | "n/a"
}

test "the same clauses fit a table in every notation" (cells: [Cell; 3], notation: Notation) {
  pasted = "id;x\n{cells.map(cell => "a;{cell.text}").join("\n")}"
  setup = Setup {
    date_column: both("x"),
    period: both(Period { to: Date.of(2026, 1, 31) }),
    counting: both(Counting { method: :sum, column: "x" }),
  }

  expect fitted(setup, Sheet.read(pasted, notation)) == fitted(setup, Sheet.read(pasted))
}
