import ../helpers { purchases }
import ./definitions { Definition }

// The numbers of the rows that are kept, run together.
fn kept_by(entry: ThresholdEntry, text: Str) -> Text {
  var numbers = ""
  for row, is_kept in Definition { threshold: entry.finished() }.keeps(Sheet.read(text)) {
    if is_kept { numbers.add("{row + 1}") }
  }

  numbers
}

fn kept(method: counting.Method, column: Str, bound: Bound, number: Str) -> Text {
  measure = Counting { method, column }
  kept_by(ThresholdEntry { column: "customer", measure, bound, number }, purchases)
}

test kept {
  :rows, "", :at_least, "2"               => "123456"
  :distinct, "order", :at_least, "2"      => "1256"
  :distinct, "amount", :at_most, "0"      => "7"
  :distinct, "status", :at_least, " 1.5 " => "1256"
  :sum, "amount", :at_least, "100"        => "1234"
  :sum, "amount", :more_than, "100"       => ""
  :sum, "amount", :less_than, "100"       => "567"
  :sum, "amount", :at_most, "100"         => "1234567"
  :sum, "amount", :at_least, ""           => "12345678"
  :sum, "amount", :at_least, "1,000"      => "12345678"
}

test "groups are matched exactly, or ignoring case" {
  twice = ThresholdEntry { column: "name", number: "2" }
  text = "name\nann\nANN\nbo\nbo\nNULL\nNULL"
  expect kept_by(twice, text) == "34"
  expect kept_by(ThresholdEntry { ..twice, ignores_case: true }, text) == "1234"
}

test "only the rows that pass are measured, and only they can miss" {
  measure = Counting { method: :sum, column: "amount" }
  threshold = Threshold {
    column: "customer",
    ignores_case: false,
    measure,
    bound: :at_least,
    limit: 100,
  }

  paid = [true, false, true, true, true, false, true, true]
  expect Gauge(threshold, Sheet.read(purchases)).misses(paid).map((row, miss) => (row + 1, miss))
    == [(1, Miss.measured(60)), (7, :measured(0)), (8, :no_group)]
}
