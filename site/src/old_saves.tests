// What earlier releases saved still opens.
import json
import test_tabs { BrowserTab, css, open_tab }
import ./helpers { begin_paste, choose, equation, open_with, purchases, totals, with_nulls }
import ./rules/setups { Setup }

with test_tabs

// As it was saved before nulls were blanks, when the table had no column of dates either.
fn open_saved(take values: List<Text>, operator: Str = "none_of") -> BrowserTab {
  tab = open_with(Setup {}, with_nulls)
  tab.store(
    :local,
    "setup",
    json.fill(
      `{"filters":[{"id":1,"column":"customer","entries":{"left":{"operator":?,"values":?},"right":{},"agreed":"left"}}]}`,
      operator,
      values,
    ),
  )
  tab.reload()
  tab
}

test "a saved filter that picked a null has blank picked, once" {
  values: List<Text> = each(["NULL"], ["null"], [`\N`], ["NULL", "", "null"])
  tab = open_saved(values)
  expect totals(tab) == "3 +2 5" and tab.texts(css(".phrase"))[0] == "customer is not blank"
  tab.click("Definitions")
  expect tab.has_text(css(".multi-select"), "(blank)")
  expect not tab.has_text(css(".multi-select"), values[0])
}

test "a saved choice of side stands unless its filter picked a null, and so has new words" {
  (value, open) = each(("Null", 0), ("NULL", 1))
  tab = open_saved([value])
  tab.click("Agreement")
  expect tab.count(css(".draft")) == open
  tab.click("All from Finance")
  tab.reload()
  tab.click("Agreement")
  expect tab.texts(css(".agreed-total")) == [["4", "3"][open]]
}

test "a null that was left behind by another operator costs no choice, and comes back as blank" {
  tab = open_saved(["NULL"], operator: "blank")
  tab.click("Agreement")
  expect tab.texts(css(".agreed-total")) == ["2"]
  tab.click("Definitions")
  tab.type("Finance: Filter on customer", "is none of")
  expect totals(tab) == "3 +2 5" and tab.has_text(css(".multi-select"), "(blank)")
}

test "definitions that were saved with nulls are kept for a fresh export" {
  tab = open_saved(["NULL"])
  begin_paste(tab, "{with_nulls}\ncy,NULL,1")
  expect tab.is_checked("Keep the two definitions")
  tab.click("Use this table")
  expect totals(tab) == "4 +2 6"
}

test "definitions that were saved before or and thresholds open with their order and choices" {
  tab = open_with(Setup {}, purchases)
  tab.store(
    :local,
    "setup",
    `{"filters":[{"id":1,"column":"status","entries":{"left":{"operator":"one_of","values":["paid"],"text":"","number":""},"right":{"operator":"anything","values":[],"text":"","number":""},"agreed":"left"}}],"date_column":{"left":"","right":""},"period":{"left":{},"right":{}},"counting":{"left":{"method":"rows","column":""},"right":{"method":"sum","column":"amount"},"agreed":"right"},"order":["counting",{"filter":1}]}`,
  )
  tab.reload()
  expect tab.texts(css(".step .title")) == ["1. Way of counting", "2. Filter on status"]
  tab.click("Agreement")
  expect totals(tab) == "6 +784 790" and tab.texts(css(".agreed-total")) == ["780"]
}

test "a filter that was saved with its or kept apart opens with its place and its choice" {
  tab = open_tab("/")
  tab.store(
    :local,
    "table",
    `{"pasted":["id,plan,seats\na,paid,1\na,trial,9\nb,trial,2\nb,paid,3\n,paid,4",{"is_day_first":false,"has_decimal_comma":false}]}`,
  )
  tab.store(
    :local,
    "setup",
    `{"filters":[{"id":1,"column":"plan","entries":{"left":{"operator":"one_of","values":["paid"],"text":"","number":""},"right":{"operator":"one_of","values":["paid"],"text":"","number":""},"agreed":"right"},"alternatives":{"left":[],"right":[{"column":"seats","entry":{"operator":"at_least","values":[],"text":"","number":"5"}}]}}],"date_column":{"left":"","right":""},"period":{"left":{},"right":{}},"threshold":{"right":{"column":"id","ignores_case":false,"measure":{"method":"rows","column":""},"bound":"at_least","number":"2"},"agreed":"left"},"counting":{"left":{"method":"rows","column":""},"right":{"method":"rows","column":""}},"order":["threshold",{"filter":1}]}`,
  )
  tab.reload()
  expect equation(tab) == "3 − 2 + 1 = 2"
  tab.click("Agreement")
  expect tab.texts(css(".chosen .phrase"))
    == ["no threshold", "either plan is “paid”, or seats is at least 5"]
  expect tab.texts(css(".agreed-total")) == ["4"]

  // An edit saves it in today's shape, which opens too.
  choose(tab, "the row's id has at least 2 rows")
  tab.reload()
  tab.click("Agreement")
  expect totals(tab) == "3 −1 2" and tab.texts(css(".agreed-total")) == ["2"]
}
