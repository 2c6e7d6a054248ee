import test_tabs { css }
import ../helpers { column, open_counts, open_sums }

with test_tabs

test "each row that moves is listed once, with its step and what each report makes of it" {
  tab = open_counts()
  expect column(tab, "Row") == ["2", "3", "4", "5", "7", "9"]
  expect tab.texts(css(".verdict")) == [
    "Step 4: gained",
    "Step 1: gained",
    "Step 2: lost",
    "Step 3: gained, depends on order",
    "Step 3: lost",
    "Step 4: gained, depends on order",
  ]
  expect tab.texts(css(".overlap")) == ["Affected by steps 1 and 3", "Affected by steps 1 and 4"]
  expect column(tab, "Change") == ["+1", "+1", "−1", "+1", "−1", "+1"]
  expect column(tab, "Finance")[..4]
    == ["Repeat of row 1", "Left out by plan", "Counted", "Left out by plan and date"]
  expect column(tab, "Sales")[..3] == ["Counted", "Counted", "Left out by region"]
  expect column(tab, "customer") == ["ann", "bo", "cy", "di", "flo", "bo"]
}

test "a step's title brings up its rows" {
  tab = open_sums()
  tab.click("3. Date column")
  expect column(tab, "Row") == ["5", "7"] and column(tab, "Change") == ["+20.00", "−25.00"]
  expect tab.texts(css("#rows thead th"))[..5] == ["Row", "customer", "ordered", "paid", "Change"]
  expect column(tab, "paid") == ["", "2026-01-02"]
  expect tab.is_focused("Show")
}

test "a row that's in neither total is listed as canceling out" {
  tab = open_counts()
  tab.type("Show", "Rows that cancel out")
  expect column(tab, "Row") == ["6"]
  expect tab.texts(css(".verdict")) == ["Cancels out: in neither total"]
  expect tab.texts(css(".overlap")) == ["Affected by steps 1 and 2"]
}

test "the rows can be sorted by their change, and searched by their pasted cells" {
  tab = open_sums()
  tab.click("Change")
  expect column(tab, "Change") == ["−60.50", "−25.00", "−5.00", "+2.00", "+10.00", "+20.00"]
  tab.type("Show", "Every row")
  tab.type(css("#rows input[type=search]"), "gus")
  test_tabs.wait(1s)
  expect column(tab, "Row") == ["8"]
}

test "a row has the same pattern in the list as in the chart" {
  tab = open_counts()
  expect tab.texts(css("#rows tr:has(.stripes) > :first-child")) == ["4", "7"]
  expect tab.texts(css("#rows tr:has(.dots) > :first-child")) == ["2", "3"]
  expect tab.texts(css("#rows tr:has(.checks) > :first-child")) == ["5", "9"]
}
