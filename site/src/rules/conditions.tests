import ./columns { Notation }
import ./filters { Filter }

// The cells that an entry accepts, joined by bars.
fn accepted(entry: Entry, take cells: List<Text>) -> Text {
  column = Column("c", cells, Notation {})
  var filter = Filter(1, "c")
  filter.alternatives.left[0].entry = entry
  required = filter.requirement(:left)
  var kept = List<Text>()
  for row, cell in column.cells {
    if required.any_of[0].condition.accepts(column, row) { kept.push(cell) }
  }

  kept.join("|")
}

test "values are matched exactly, and text in any case" {
  cells: List<Text> = ["paid", "Paid", "unpaid", ""]
  expect accepted(Entry { operator: :one_of, values: ["paid"] }, cells) == "paid"
  expect accepted(Entry { operator: :none_of, values: ["paid"] }, cells) == "Paid|unpaid|"
  expect accepted(Entry { operator: :contains, text: " PAID" }, cells) == "paid|Paid|unpaid"
  expect accepted(Entry { operator: :lacks, text: "un" }, cells) == "paid|Paid|"
  expect accepted(Entry { operator: :filled }, cells) == "paid|Paid|unpaid"
  expect accepted(Entry { operator: :blank }, ["a", "", ""]) == "|"
}

test "numbers are compared by value, and other cells fail" {
  cells: List<Text> = ["9", "10.00", "100", "n/a", ""]
  expect accepted(Entry { operator: :at_least, number: "10" }, cells) == "10.00|100"
  expect accepted(Entry { operator: :more_than, number: "10" }, cells) == "100"
  expect accepted(Entry { operator: :at_most, number: "10" }, cells) == "9|10.00"
  expect accepted(Entry { operator: :less_than, number: "10" }, cells) == "9"
}

test "a date's own day is included" {
  cells: List<Text> = ["1/4/2026", "1/5/2026", "1/6/2026", ""]
  date = Date.of(2026, 1, 5)
  expect accepted(Entry { operator: :on_or_after, date }, cells) == "1/5/2026|1/6/2026"
  expect accepted(Entry { operator: :on_or_before, date }, cells) == "1/4/2026|1/5/2026"
}

test "an unfinished entry filters nothing" (operator: Operator) {
  entry = Entry { operator, text: " ", number: "1,5" }
  expect (entry.finished() is none) == (operator.operand != :nothing)
  expect entry.finished() is not none or accepted(entry, ["1", "x"]) == "1|x"
}

test "the order that values were picked in is no difference" {
  first = Entry { operator: :one_of, values: ["a", "b"], text: "left over" }
  expect first.finished() == Entry { operator: :one_of, values: ["b", "a"] }.finished()
}

// A capital sigma has one small form at the end of a word, and another inside one.
test "text is found in any case, wherever in a word it ends" {
  cells: List<Text> = ["ΟΔΟΣ", "ΟΔΟΣΤΡΩΜΑ", "οδος", "οδοστρωμα", "ΔΡΟΜΟΣ"]
  text = each("ΟΔΟΣ", "οδος", "οδοσ")
  expect accepted(Entry { operator: :contains, text }, cells) == "ΟΔΟΣ|ΟΔΟΣΤΡΩΜΑ|οδος|οδοστρωμα"
  expect accepted(Entry { operator: :lacks, text }, cells) == "ΔΡΟΜΟΣ"
}
