import time { Date }
import ./model { World }

fn with_two_filters() -> Setup {
  var setup = Setup {}
  setup.add_filter("status")
  setup.add_filter("region")
  setup.set_entry(1, :left, Entry { operator: :filled })
  setup.set_entry(2, :right, Entry { operator: :one_of })
  setup.period.set(:right, Period { to: Date.of(2026, 1, 31) })
  setup.counting.set(:left, Counting { method: :distinct, column: "id" })
  setup
}

test "an unfinished filter is no difference" {
  expect with_two_filters().differences() == [Clause.filter(1), :period, :counting]
}

test "the differences follow the chosen order, and the rest come after" {
  setup = Setup { ..with_two_filters(), order: [:counting, :date_column, :filter(1)] }
  expect setup.differences() == [Clause.counting, :filter(1), :period]
}

test "a new filter takes neither the id of another nor the place of a removed one" {
  var setup = Setup { ..with_two_filters(), order: [:filter(2), :counting] }
  setup.remove_filter(2)
  setup.add_filter("plan")
  expect setup.order == [Clause.counting]
  setup.remove_filter(1)
  setup.add_filter("city")
  expect setup.filters.map(filter => filter.id) == [2, 3]
}

test "filters stop at the limit" {
  var setup = Setup {}
  for _ in 0..30 { setup.add_filter("status") }
  expect setup.filters.size == 24
}

test "copying a clause across gives both sides its wording, and leaves the others" (
  world: World,
  from: Side,
) {
  before = world.setup()
  clause = model.clauses[each(0..6)]
  var after = copy before
  after.copy_across(clause, from)
  expect after.definition(from) == before.definition(from)
  expect after.differences() == before.differences().filter(other => other != clause)
}
