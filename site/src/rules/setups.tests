import time { Date }
import ../helpers { set_filter }
import ./conditions { Entry }
import ./filters { Alternative }
import ./model { World }

fn with_two_filters() -> Setup {
  var setup = Setup {}
  setup.add_filter("status")
  setup.add_filter("region")
  set_filter(edit setup, 1, :left, Entry { operator: :filled })
  set_filter(edit setup, 2, :right, Entry { operator: :one_of })
  setup.period.set(:right, Period { to: Date.of(2026, 1, 31) })
  setup.counting.set(:left, Counting { method: :distinct, column: "id" })
  setup
}

test "an unfinished filter is no difference" {
  expect with_two_filters().differences() == [Clause.filter(1), :period, :counting]
}

test "the differences follow the chosen order, and the rest come after" {
  setup = Setup { ..with_two_filters(), order: [:counting, :date_column, :filter(1)] }
  expect setup.differences() == [Clause.counting, :filter(1), :period]
}

test "a threshold comes just before the way of counting, until it's given a place" {
  var setup = with_two_filters()
  setup.threshold.set(:left, ThresholdEntry { column: "id", number: "2" })
  expect setup.differences() == [Clause.filter(1), :period, :threshold, :counting]
  setup.order = [:period, :filter(1), :counting]
  expect setup.differences() == [Clause.period, :filter(1), :threshold, :counting]
  setup.order.push(:threshold)
  expect setup.differences() == setup.order
}

test "a threshold is no difference if it's unfinished, or its limit is only written another way" {
  var setup = Setup {}
  setup.threshold.set(:left, ThresholdEntry { column: "id" })
  expect setup.differences().is_empty()
  for side in Side.all {
    setup.threshold.set(side, ThresholdEntry { column: "id", number: ["2", "2.0"][Int(side)] })
  }

  expect setup.differences().is_empty()
}

test "a new filter takes neither the id of another nor the place of a removed one" {
  var setup = Setup { ..with_two_filters(), order: [:filter(2), :counting] }
  setup.remove_filter(2)
  setup.add_filter("plan")
  expect setup.order == [Clause.counting]
  setup.remove_filter(1)
  setup.add_filter("city")
  expect setup.filters.map(filter => filter.id) == [2, 3]
}

test "filters stop at the limit" {
  var setup = Setup {}
  for _ in 0..30 { setup.add_filter("status") }
  expect setup.filters.size == 24
}

test "copying a clause across gives both sides its wording, and leaves the others" (
  world: World,
  from: Side,
) {
  before = world.setup()
  clause = model.clauses[each(0..7)]
  var after = copy before
  after.copy_across(clause, from)
  expect after.definition(from) == before.definition(from)
  expect after.differences() == before.differences().filter(other => other != clause)
}

const is_blank = Alternative { column: "ended", entry: Entry { operator: :blank } }
const is_soon = Alternative { column: "ended", entry: Entry { operator: :contains, text: "soon" } }
const is_large = Alternative { column: "seats", entry: Entry { operator: :at_least, number: "5" } }

fn asking(left: [Alternative], right: [Alternative]) -> Setup {
  Setup { filters: [Filter { id: 1, column: "ended", alternatives: Pair { left, right } }] }
}

test "the same conditions are no difference when reordered or repeated, but one more is" {
  given = [is_blank, is_soon, is_large]
  expect not asking(given, [is_soon, is_large, is_blank, is_large]).differs(:filter(1))
  expect not asking([is_blank], [is_blank, is_blank]).differs(:filter(1))
  shouted = Alternative { ..is_soon, entry: Entry { ..is_soon.entry, text: "SOON" } }
  expect asking([is_soon, shouted], [shouted]).filters[0].requirement(:left).any_of.size == 1
  expect asking(given, given[..2]).differs(:filter(1))
  expect asking(given[..2], given).differs(:filter(1))
}

test "a side keeps everything if one of its conditions is unfinished, or allows anything" {
  unfinished = Alternative { column: "ended", entry: Entry { operator: :contains } }
  anything = Alternative { column: "ended", entry: Entry {} }
  left = each([unfinished, is_large], [is_blank, unfinished], [anything, is_large])
  setup = asking(left, [anything])
  expect setup.differences().is_empty()
  expect setup.unfinished_filters()
    == if left.has(unfinished) { [(Side.left, Clause.filter(1))] } else { [] }
}
