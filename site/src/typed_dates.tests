// Dates that are typed a key at a time, in a field that has the month, the day and then the year.
import test_tabs { BrowserTab, css, open_tab }
import time { Date }
import ./helpers { equation, hints, open_counts, open_with, saved_setup, set_filter, totals }
import ./rules/conditions { Entry }
import ./rules/definitions { Period }
import ./rules/filters { Alternative }
import ./rules/pairs { both }
import ./rules/setups { Setup }

with test_tabs

fn type_digits(tab: BrowserTab, field: Str, digits: Str) {
  tab.focus(field)
  for digit in digits.chars { tab.press("{digit}") }
}

fn type_and_leave(tab: BrowserTab, field: Str, digits: Str) {
  tab.click("Definitions")
  type_digits(tab, field, digits)
  tab.click("The figure")
}

fn not_applied(in_force: Str) -> Text {
  "Not applied yet, so {in_force}. Finish the date or clear all of it, and press Enter."
}

test "a day that doesn't exist leaves the period as it was, and the words name its date" {
  tab = open_tab("/")
  type_and_leave(tab, "Finance: Period, last day", "11312026")
  expect totals(tab) == "74 +31 105"
  expect hints(tab) == [not_applied("31 December 2026 is still in force")]
  tab.click("Walk")
  expect equation(tab) == "74 + 14 + 4 − 6 + 8 + 3 + 8 = 105"
}

test "a day that exists is applied, with no such words" {
  tab = open_tab("/")
  type_and_leave(tab, "Finance: Period, last day", "11302026")
  expect totals(tab) == "53 +52 105" and hints(tab).is_empty()
}

test "a day that doesn't exist leaves a filter as it was" {
  var setup = Setup {}
  setup.add_filter("paid")
  set_filter(edit setup, 1, :left, Entry { operator: :on_or_before, date: Date.of(2026, 12, 31) })
  tab = open_with(setup, "paid\n2026-11-02\n2026-11-20\n2026-12-20")
  type_and_leave(tab, "Finance: Filter on paid, date", "11312026")
  expect totals(tab) == "3 0 3"
  expect hints(tab) == [not_applied("31 December 2026 is still in force")]
}

table Field   | label: Str {
  first_day   | "Sales: Period, first day"
  last_day    | "Sales: Period, last day"
  filter      | "Sales: Filter on paid, date"
  alternative | "Sales: Filter on paid, condition 2, date"
}

// The other fields have dates of their own.
fn setup_with(field: Field, date: Date?) -> Setup {
  dates =
    Field.all.map(other => if other == field { date } else { Date.of(2026 + Int(other), 1, 9) })
  var setup = Setup { date_column: both("paid") }
  setup.period.set(:right, Period { from: dates[0], to: dates[1] })
  setup.add_filter("paid")
  ors = [Alternative { column: "paid", entry: Entry { operator: :on_or_after, date: dates[3] } }]
  set_filter(edit setup, 1, :right, Entry { operator: :on_or_before, date: dates[2] }, ors)
  setup
}

// What's typed, and the day of November 2026 that it comes to, if it comes to any date.
table Typing   | keys: Str                 | day: Int? {
  no_such_day  | "1 1 3 1 2 0 2 6"         | none
  no_leap_day  | "0 2 2 9 2 0 2 6"         | none
  month_alone  | "1 1"                     | none
  part_deleted | "1 1 2 backspace"         | none
  short_year   | "1 1 3 0 2 6"             | none
  year_cut_off | "1 1 3 0 2 0 2"           | none
  long_year    | "1 1 3 0 2 0 2 6 6"       | none
  whole        | "1 1 3 0 2 0 2 6"         | 30
  stepped      | "1 1 1 9 2 0 2 6 left up" | 20
}

test "no date that's passed through is ever in force, in any field, however the typing ends" {
  set_time_limit(5m)
  field = each(Field.all)
  (before, in_force) = each(
    (Date.of(2026, 12, 31), "31 December 2026 is still in force"),
    (none, "no date is in force"),
  )

  setup = setup_with(field, before)
  tab = open_with(setup)
  tab.click("Definitions")
  for typing in Typing.all {
    tab.focus(field.label)
    for key in typing.keys.words() {
      tab.press(key)
      expect saved_setup(tab) == setup
    }

    tab.click("The figure")
    if typing.day is some(day) {
      expect saved_setup(tab) == setup_with(field, Date.of(2026, 11, day))
      expect not hints(tab).any(hint => hint.starts_with("Not applied"))
      tab.click("Undo")
    } else {
      expect hints(tab).count(hint => hint == not_applied(in_force)) == 1
    }

    expect saved_setup(tab) == setup and tab.is_disabled("Undo")
    tab.reload()
    tab.click("Definitions")
  }
}

test "a whole date waits for Enter, and the words say so until then" {
  tab = open_tab("/")
  tab.click("Definitions")
  type_digits(tab, "Finance: Period, last day", "11302026")

  // A click on another of its parts doesn't leave the field.
  tab.point_at("Finance: Period, last day", 15.0, 15.0)
  tab.pointer_down()
  tab.pointer_up()
  expect totals(tab) == "74 +31 105"
  expect hints(tab) == [not_applied("31 December 2026 is still in force")]
  tab.press("enter")
  expect totals(tab) == "53 +52 105" and hints(tab).is_empty()
  tab.click("Undo")
  expect tab.value("Finance: Period, last day") == "2026-12-31" and hints(tab).is_empty()
}

test "a date that's picked from the calendar is applied at once" {
  tab = open_tab("/")
  tab.resize(1280, 1600)
  tab.click("Definitions")
  field = tab.bounding_box("Finance: Period, last day")
  tab.point_at("Finance: Period, last day", field.width - 20.0, field.height / 2.0)
  tab.pointer_down()
  tab.pointer_up()
  test_tabs.wait(1s)

  // The calendar takes these keys, and the field never hears them.
  for key in ["pageup", "enter"] { tab.press(key) }
  expect tab.value("Finance: Period, last day") == "2026-11-30"
  expect totals(tab) == "53 +52 105" and hints(tab).is_empty()
}

test "the click that ends the typing isn't lost, and acts on the new date" {
  (button, expected) = each(
    ("Walk from one total to the other", "53 +52 105"),
    ("Walk", "53 +52 105"),
    ("Copy A to B: Period", "53 +24 77"),
  )

  tab = open_tab("/")
  tab.resize(1280, 1600)
  tab.click("Definitions")
  type_digits(tab, "Finance: Period, last day", "11302026")
  tab.hover(button)
  tab.pointer_down()
  test_tabs.wait(100ms)
  tab.pointer_up()
  expect totals(tab) == expected
  expect tab.count(css(".equation")) == Int(button.starts_with("Walk"))
}

test "a date can be typed a digit at a time, over one that's there" {
  tab = open_counts()
  tab.click("Definitions")
  tab.focus("Sales: Period, first day")
  for key in ["backspace", "0", "1", "1", "2", "2", "0", "2", "6", "enter"] { tab.press(key) }
  expect tab.value("Sales: Period, first day") == "2026-01-12" and totals(tab) == "3 0 3"
}

test "a date that's left half typed says so in words, for as long as it isn't applied" {
  tab = open_counts()
  tab.click("Definitions")
  tab.focus("Sales: Period, first day")
  tab.press("backspace")
  tab.click("The figure")
  tab.click("Dismiss")
  expect hints(tab) == [
    "Not applied yet, so 1 January 2026 is still in force. Finish the date or clear all of it, and press Enter.",
  ]
  expect totals(tab) == "3 +2 5"

  tab.focus("Sales: Period, first day")
  for key in ["0", "1"] { tab.press(key) }
  expect hints(tab).is_empty()
}

test "a date that's cleared a part at a time opens that end of the period" {
  tab = open_counts()
  tab.click("Definitions")
  tab.focus("Sales: Period, first day")
  for key in ["backspace", "tab", "backspace", "tab", "backspace"] { tab.press(key) }
  tab.click("The figure")
  expect tab.value("Sales: Period, first day") == "" and totals(tab) == "3 +3 6"
  expect hints(tab).is_empty()
}
