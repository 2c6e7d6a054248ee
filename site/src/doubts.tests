// Columns whose decimal mark, or order of day and month, isn't settled by their own cells.
import csv
import test_tabs { BrowserTab, css, open_tab }
import ./helpers {
  add_filter, click_example, copied_walk, downloaded, equation, hints, open_pasted, totals,
}
import ./rules/examples { Example }
import ./stages { Stage }

with test_tabs

fn open_summed(rows: [Str]) -> BrowserTab {
  tab = open_pasted("id;amt;note\n{rows.join("\n")}")
  tab.type("Report A: Way of counting", "Add up a column")
  tab.type("Report A: Way of counting, column", "amt")
  tab
}

fn open_march(rows: [Str]) -> BrowserTab {
  tab = open_pasted("paid,other\n{rows.join("\n")}")
  for (end, date) in [("first", "2026-03-01"), ("last", "2026-03-31")] {
    tab.type("Report A: Period, {end} day", date)
    tab.press("enter")
  }

  tab
}

fn expect_warnings(tab: BrowserTab, expected: [Text]) {
  for stage in Stage.all {
    tab.click(stage.label)
    expect tab.texts(css("main > .hint")) == expected
  }

  copied = copied_walk(tab)
  expect copied.lines().count(line => line.starts_with("Warning: ")) == expected.size
  expect copied.ends_with(expected.map(warning => "Warning: {warning}").join("\n"))
}

test "a decimal mark that another column decided is warned of, and so is one that's chosen" {
  rows: List<Str> = ["a;1,200;", "b;3,400;3,5", "c;950;"]
  tab = open_summed(each(rows, rows.reversed()))
  expect totals(tab) == "954.60 −951.60 3.00"
  expect_warnings(tab, ["The decimal mark in amt is in doubt. “1,200” was read as 1.2."])

  tab.click("Table")
  tab.click(css(".panel > label input"))
  expect totals(tab) == "5,550 −5,547 3"
  expect_warnings(tab, ["The decimal mark in amt is in doubt. “1,200” was read as 1200."])
}

test "an amount that only the mark in force can read settles its column" {
  tab = open_summed(["a;1,200;", "b;3,400;", "c;950;", "d;12.50;"])
  expect totals(tab) == "5,562.50 −5,558.50 4.00"
  expect_warnings(tab, [])
}

test "an order of day and month that another column decided is warned of" {
  tab = open_march(["05/04/2026,13/04/2026", "03/04/2026,"])
  expect totals(tab) == "0 +2 2"
  expect_warnings(tab, [
    "The order of day and month in paid is in doubt. “03/04/2026” was read as 3 April 2026.",
  ])
}

test "a date that only the order in force can read settles its column" {
  tab = open_march(["03/04/2026,", "05/04/2026,", "13/04/2026,"])
  expect totals(tab) == "0 +3 3"
  expect_warnings(tab, [])
}

test "no example has a warning" {
  tab = open_tab("/")
  click_example(tab, each(Example.all).figure)
  expect_warnings(tab, [])
}

const bracketed = "id;plan;amt\na;paid;(1,200)\nb;trial;300\nc;paid;n/a"
const unread = "1 cell in amt couldn't be read. A row without a number adds nothing to a sum, and fails any comparison."

test "unfinished clauses come before a column's warnings on the page, and after them in the copy" {
  tab = open_pasted(bracketed)
  tab.type("Report A: Way of counting", "Add up a column")
  add_filter(tab, "plan")
  tab.type("Report A: Filter on plan", "contains")
  tab.click("Add a threshold: Report B")

  doubt = "The decimal mark in amt is in doubt. “(1,200)” was read as −1200."
  filter = "A filter under Definitions is unfinished, so these totals don't apply it."
  threshold = "A threshold under Definitions is unfinished, so these totals don't apply it."
  expect tab.texts(css("main > .hint")) == [unread, doubt]
  tab.click("Walk")
  expect equation(tab) == "−900 + 903 = 3" and hints(tab) == [filter, threshold, unread, doubt]
  expect copied_walk(tab).cut_text("−900 + 903 = 3\n\n").1 == """
    Warning: {unread}
    Warning: {doubt}
    Warning: {filter}
       Report A: Filter on plan
    Warning: {threshold}
       Report B: Threshold
    """
  expect csv.rows(downloaded(tab), ',')[1][..4] == ["1", "-1200", "1", "1201"]
}

test "a column that isn't in use is offered the other mark, and has no warning of doubt" {
  tab = open_pasted(bracketed)
  tab.click("Table")
  expect tab.is_visible("The comma is the decimal mark, in numbers such as (1,200)")
  expect hints(tab) == [unread]
}
