const orders = """
  customer,status,paid,amount
  ann,paid,2026-01-01,10.10
  Ann,paid,2026-01-31,20.20
  ann,trial,2026-02-01,0
  bo,paid,2025-12-31,-5
  ,paid,2026-01-15,100
  cy,paid,,n/a
  """

fn total_of(definition: Definition) -> Amount { definition.total(Sheet.read(orders)) }

fn total_by(method: counting.Method, column: Str) -> Amount {
  total_of(Definition { counting: Counting { method, column } })
}

test total_by {
  :rows, ""                      => 6
  :distinct, "customer"          => 4
  :distinct_any_case, "customer" => 3
  :sum, "amount"                 => 125.3
}

fn rows_within(from: Str, to: Str) -> Amount {
  period = Period { from: Date.parse(from), to: Date.parse(to) }
  total_of(Definition { date_column: "paid", period })
}

test rows_within {
  "2026-01-01", "2026-01-31" => 3
  "2026-01-01", ""           => 4
  "", "2026-01-01"           => 2
  "2026-01-31", "2026-01-01" => 0
  "", ""                     => 6
}

test "a customer counts if one row meets every requirement, and not if each row meets some" {
  is_trial = Requirement("status", :one_of(["trial"]))
  has_paid = Requirement("amount", :more_than(0))
  customers = Counting { method: :distinct, column: "customer" }
  expect total_of(Definition { requirements: [is_trial], counting: customers }) == 1
  expect total_of(Definition { requirements: [is_trial, has_paid], counting: customers }) == 0
}

// A capital sigma has one small form at the end of a word, and another inside one.
test "a Greek name is one customer in either case" {
  sheet = Sheet.read("name\nΝΙΚΟΣ.ΠΑΠΑΣ\nνικος.παπας\nΝικος.Παπας")
  any_case = Counting { method: :distinct_any_case, column: "name" }
  expect Definition { counting: any_case }.total(sheet) == 1
}
