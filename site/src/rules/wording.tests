import time { Date }
import ./conditions { Condition, Search }

fn worded(take condition: Condition) -> Text { requirement(Requirement("x", condition)) }

test worded {
  :anything               => "x can be anything"
  :one_of(["a"])          => "x is “a”"
  :one_of(["", "a", "b"]) => "x is blank, “a” or “b”"
  :none_of([""])          => "x is not blank"
  :none_of(["a", "b"])    => "x is neither “a” nor “b”"
  :contains(Search("a"))  => "x contains “a”, in any case"
  :lacks(Search("a"))     => "x doesn't contain “a”, in any case"
  :at_least(1000.5)       => "x is at least 1,000.5"
  :more_than(0)           => "x is more than 0"
  :at_most(2)             => "x is at most 2"
  :less_than(-2)          => "x is less than −2"
  :on_or_after(Date { year: 2026, month: 3, day: 4 }) => "x is on or after 4 March 2026"
  :on_or_before(Date { year: 2026, month: 3, day: 4 }) => "x is on or before 4 March 2026"
}

test "an or between conditions can't be taken for one between values" {
  any_of: List<Criterion> = [
    Criterion { column: "plan", condition: :one_of(["free", "paid"]) },
    Criterion { column: "seats", condition: :at_least(5) },
    Criterion { column: "ended", condition: :one_of([""]) },
  ]
  expect requirement(Requirement { any_of })
    == "either plan is “free” or “paid”, or seats is at least 5, or ended is blank"
}

test "a period says which of its ends are open" {
  (from, to) = (Date.of(2026, 1, 2), Date.of(2026, 3, 4))
  expect period(Period { from, to }) == "from 2 January 2026 through 4 March 2026"
  expect period(Period { from }) == "on or after 2 January 2026"
  expect period(Period { to }) == "on or before 4 March 2026"
  expect period(Period {}) == "at any time"
}

test "two filters on one column have different titles" {
  var setup = Setup {}
  for column in ["net", "plan", "net"] { setup.add_filter(column) }
  expect setup.clauses()[..3].map(clause => title(setup, clause))
    == ["Filter on net", "Filter on plan", "Filter 2 on net"]
}

test "the two sides never have the same name" {
  choices: List<Text> = ["", " ", "Sales", "Sales ", "Report A", "Report B"]
  for left in choices {
    for right in choices {
      expect Names { left, right }.of(:left) != Names { left, right }.of(:right)
    }
  }
}
