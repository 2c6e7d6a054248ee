// The examples' figures were worked out by a separate program, from rules/orders.csv.
import test_tabs { css, open_tab }

with test_tabs

test "the page opens on an example, with both totals and the gap" {
  tab = open_tab("/")
  expect tab.texts(css("h1")) == ["Active customers"]
  expect tab.texts(css(".totals dd")) == ["74", "+31", "105"]
  expect tab.is_visible("6 differences, over the same 177 rows")
}

test "the other example adds up money, and is still there after a reload" {
  tab = open_tab("/")
  tab.click("Examples")
  tab.click("Fourth-quarter revenue")
  tab.reload()
  expect tab.texts(css(".totals dd")) == ["9,581.45", "+1,475.55", "11,057.00"]
}
