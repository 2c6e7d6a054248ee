import ../helpers { customers, setup_counting }
import ./counting { Counting }
import ./sheets { Sheet }

fn compared(text: Str, take right: Counting) -> Comparison {
  Comparison(setup_counting(customers, right), Sheet.read(text))
}

fn outcomes_of(comparison: Comparison) -> List<Outcome> {
  List.filled_by(comparison.causes.size, row => outcome(comparison, row))
}

test "a report says why it leaves a row out, or doesn't count it again" {
  found = compared(helpers.orders, Counting {})
  expect standing(found, 0, :left) == :counted
  expect standing(found, 1, :left) == :repeat_of(0)
  expect standing(found, 4, :left) == :left_out([:filter(1), :period])
  expect standing(found, 5, :right) == :left_out([:filter(2)])
  expect standing(found, 6, :right) == :left_out([:period])
}

test "a gained customer's other rows are listed with her, and add nothing" {
  found = compared(helpers.orders, customers)
  expect outcome(found, 8) == :follows(0, 2)
  expect select(found, outcomes_of(found), :step(:filter(1))) == [2, 8]
  expect found.walk.steps[0].change() == 1
}

test "each selection has its own rows" {
  found = compared(helpers.orders, Counting {})
  expect select(found, outcomes_of(found), :moved) == [1, 2, 3, 4, 6, 8]
  expect select(found, outcomes_of(found), :step(:date_column)) == [4, 6]
  expect select(found, outcomes_of(found), :order_dependent) == [4, 8]
  expect select(found, outcomes_of(found), :canceled_out) == [5]
}

test "a customer whom each report finds on a different row is in no step" {
  found = compared(
    """
      customer,plan,region,ordered,paid
      al,paid,eu,2026-01-05,2026-01-05
      al,trial,us,2026-01-05,2026-01-05
      ,paid,us,2026-01-05,2026-01-05
      """,
    customers,
  )
  expect outcomes_of(found) == [Outcome.cancels_out, :stays, :stays]
  expect standing(found, 0, :right) == :counted_through(1)
  expect standing(found, 2, :left) == :nothing_to_count
}

test "a lost customer is shown on the row that came closest to being kept" {
  found = compared(
    """
      customer,plan,region,ordered,paid
      al,paid,eu,2025-12-05,2026-01-05
      al,paid,eu,2026-01-05,2026-01-05
      """,
    customers,
  )
  expect standing(found, 1, :right) == :left_out([:filter(2)])
  expect outcomes_of(found)
    == [Outcome.follows(1, 1), :moves(1, Kind { movement: :lost, depends_on_order: false })]
}
