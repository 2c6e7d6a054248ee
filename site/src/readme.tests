// README.md's example, followed as a newcomer would.
import test_tabs { css }
import ./helpers { add_filter, choose, copied_walk, open_pasted, pick, totals }

with test_tabs

const readme: Str = embed "../../README.md"

test "the example in README.md gives just the walk and the definition that it shows" {
  [table, walk, definition] = readme.split_text("```text\n")
      .list()[1..]
      .map(block => { Text(block.cut_text("\n```").0) })
    else panic("it shows a table, a walk and a definition")

  tab = open_pasted(table)
  tab.type("The figure", "Active customers")
  tab.type("Report A", "Finance")
  tab.type("Report B", "Marketing")
  add_filter(tab, "plan")
  tab.type("Finance: Filter on plan", "is one of")
  pick(tab, "Finance: Filter on plan, values", "paid")
  tab.type("Finance: Date column", "paid_on")
  tab.type("Marketing: Date column", "ordered_on")
  for side in ["Finance", "Marketing"] {
    for (end, date) in [("first", "2026-01-01"), ("last", "2026-01-31")] {
      tab.type("{side}: Period, {end} day", date)
      tab.press("enter")
    }
  }

  tab.type("Finance: Way of counting", "Count different values")
  expect tab.value("Finance: Way of counting, column") == "customer"
  expect totals(tab) == "2 +2 4" and copied_walk(tab) == walk

  tab.click("Agreement")
  choose(tab, "plan can be anything")
  choose(tab, "dated by paid_on")
  choose(tab, "the number of different customer values")
  tab.click("Copy the definition")
  expect tab.texts(css(".agreed-total")) == ["3"] and tab.copied() == definition
}
