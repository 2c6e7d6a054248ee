// Dates that are typed a key at a time, in a field that has the month, the day and then the year.
import test_tabs { BrowserTab, css, open_tab }
import time { Date }
import ./helpers { open_with, totals }
import ./rules/conditions { Entry }
import ./rules/setups { Setup }

with test_tabs

fn type_and_leave(tab: BrowserTab, field: Str, digits: Str) {
  tab.click("Definitions")
  tab.focus(field)
  for digit in digits.chars { tab.press("{digit}") }
  tab.click("The figure")
}

fn hints(tab: BrowserTab) -> List<Text> { tab.texts(css(".hint")) }

fn not_applied(in_force: Str) -> Text {
  "Not applied yet, so {in_force}. Finish the date, or clear all of it."
}

test "a day that doesn't exist leaves the period as it was, and the words name its date" {
  tab = open_tab("/")
  type_and_leave(tab, "Finance: Period, last day", "11312026")
  expect totals(tab) == "74 +31 105"
  expect hints(tab) == [not_applied("31 December 2026 is still in force")]
  tab.click("Walk")
  expect tab.texts(css(".equation")) == ["74 + 14 + 4 − 6 + 8 + 3 + 8 = 105"]
}

test "a day that exists is applied, with no such words" {
  tab = open_tab("/")
  type_and_leave(tab, "Finance: Period, last day", "11302026")
  expect totals(tab) == "53 +52 105" and hints(tab).is_empty()
}

test "a day that doesn't exist leaves a filter as it was" {
  var setup = Setup {}
  setup.add_filter("paid")
  setup.set_entry(1, :left, Entry { operator: :on_or_before, date: Date.of(2026, 12, 31) })
  tab = open_with(setup, "paid\n2026-11-02\n2026-11-20\n2026-12-20")
  type_and_leave(tab, "Finance: Filter on paid, date", "11312026")
  expect totals(tab) == "3 0 3"
  expect hints(tab) == [not_applied("31 December 2026 is still in force")]
}
