// The examples' figures were worked out by a separate program, from rules/orders.csv.
import test_tabs { css, open_tab }
import ./helpers { click_example, equation, paste }

with test_tabs

test "the page opens on an example, with both totals and the gap" {
  tab = open_tab("/")
  expect tab.texts(css("h1")) == ["Active customers"]
  expect tab.texts(css(".totals dd")) == ["74", "+31", "105"]
  expect tab.is_visible("6 differences, over the same 177 rows")
}

test "the revenue example adds up money, and is still there after a reload" {
  tab = open_tab("/")
  click_example(tab, "Fourth-quarter revenue")
  tab.reload()
  expect tab.texts(css(".totals dd")) == ["9,581.45", "+1,475.55", "11,057.00"]
}

test "the loyalty example has an or in two filters, and two thresholds" {
  tab = open_tab("/")
  click_example(tab, "Loyal customers")
  expect equation(tab) == "36 + 1 + 1 − 14 = 24"
  expect tab.is_visible("either status is “paid”, or channel is “app”")
  expect tab.is_visible("the row's customer has a sum of at least 100 in net")

  // Both reports' reasons can be read without scrolling.
  tab.resize(1280, 900)
  tab.click("3. Threshold")
  panel = tab.bounding_box(css("#rows"))
  expect tab.bounding_boxes(css(".standing")).all(box => box.x + box.width < panel.x + panel.width)
}

test "a mix of the opening example's clauses has its own total" {
  tab = open_tab("/")
  tab.click("Agree on a definition")
  tab.click("All from Finance")
  tab.click(css(".phrase", text: "dated by ordered_on"))
  tab.click(css(".phrase", text: "status is “paid”, “refunded” or “trial”"))
  expect tab.texts(css(".agreed-total")) == ["100"]
}

test "the buttons lead from a pasted table to its walk" {
  tab = open_tab("/")
  expect tab.count(css(".intro")) == 1
  paste(tab, "name\nann\nann")
  expect tab.count(css(".intro")) == 0
  tab.click("Walk from one total to the other")
  expect tab.is_visible("The two definitions are the same")
  tab.click("Set up the definitions")
  tab.type("Report A: Way of counting", "Count different values")
  tab.click("Walk from one total to the other")
  expect equation(tab) == "1 + 1 = 2"
}

test "every tab fits a phone" {
  tab = open_tab("/")
  tab.resize(360, 740)
  click_example(tab, each("Fourth-quarter revenue", "Loyal customers"))
  for stage in Stage.all {
    tab.click(stage.label)
    expect not tab.overflows_horizontally(css("html"))
  }
}

test "clicking and typing at random breaks nothing" {
  set_time_limit(120s)
  tab = open_tab("/")
  click_example(tab, each("Active customers", "Loyal customers"))
  tab.click("Definitions")
  tab.run_random_steps(60)
}
