import json
import test_tabs { css }
import time { Date }
import ../helpers {
  add_filter, copied_walk, customers, hints, open_counts, open_pasted, open_sums, open_with, orders,
  setup_counting, sum_of, totals, with_nulls,
}
import ../rules/counting { Counting }
import ../rules/definitions { Period }
import ../rules/pairs
import ../rules/setups { Setup }
import ../rules/sources { Source }
import ../stages { Stage }

with test_tabs

test "the table is shown as it was pasted, with what each column holds" {
  tab = open_counts()
  tab.click("Table")
  expect tab.texts(css(".kinds li"))[2..6]
    == ["region text", "ordered dates", "paid dates", "gross numbers"]
  expect tab.texts(css("tbody tr > :last-child"))
    == ["90", "50", "-4", "60.5", "20", "9", "25", "8", "1"]
  expect tab.count(css(".panel > label")) == 0
  expect not tab.has_text(css("main"), "taken as blank")
}

test "dates and numbers that could be read two ways are read as the person says" {
  var setup = Setup {}
  setup.date_column = pairs.both("paid")
  setup.period.set(:left, Period { to: Date.of(2026, 1, 31) })
  setup.counting.set(:right, sum_of("amount"))
  tab = open_with(setup, "paid;amount\n01/02/2026;1.200\n01/03/2026;5\n02/01/2026;5")
  tab.click("Table")
  expect tab.count(css(".panel > label")) == 2
  expect totals(tab) == "2.00 +9.20 11.20"
  tab.click("The day comes before the month, in dates such as 01/02/2026")
  tab.click("Definitions")
  tab.click("The comma is the decimal mark, in numbers such as 1.200")
  tab.reload()
  expect totals(tab) == "1 +1,209 1,210"
}

test "a year of two digits is from 1970 to 2069" {
  tab = open_pasted("born\n3/19/69\n3/19/70\n3/19/99")
  tab.type("Report A: Period, last day", "1999-12-31")
  tab.press("enter")
  expect totals(tab) == "2 +1 3"
}

test "a date is only read if the time after it has a colon" {
  (cell, kind) = each(("3.10.2026 10:15", "dates"), ("3.10.2026 10.15", "text"))
  tab = open_pasted("seen\n{cell}")
  tab.click("Table")
  expect tab.texts(css(".kinds li")) == ["seen {kind}"]
}

test "cells that couldn't be read are pointed out beside the walk, if a clause uses them" {
  tab = open_with(
    setup_counting(Counting {}, Counting {}),
    orders.replace("2026-01-06", "soon").replace("60.5", "n/a"),
  )
  expect hints(tab) == ["1 cell in paid couldn't be read. A row without a date is in no period."]
  tab.click("Table")
  expect tab.count(css(".hint")) == 2
}

test "a table that's forgotten leaves nothing behind" {
  tab = open_counts()
  tab.click("Table")
  tab.click("Forget this table")
  tab.click("Forget it")
  tab.reload()
  expect tab.is_visible("Paste your table")
  for key in ["table", "setup", "names"] {
    saved = tab.stored(:local, key) else ""
    expect not saved.contains("paid") and not saved.contains("Sales")
  }
}

test "if the table was too large to keep, pasting it again brings back the definitions" {
  tab = open_counts()
  tab.store(:local, "table", json.encode(Source.missing))
  expect tab.has_text(css(".no-table"), "it has your definitions")
  tab.click("Paste your table")
  tab.paste("Your table", orders)
  tab.click("Use this table")
  expect totals(tab) == "3 +2 5"
}

test "trying the other order of day and month loses no clause" {
  var setup = Setup { date_column: pairs.both("paid") }
  setup.period.set(:right, Period { from: Date.of(2026, 1, 10) })
  tab = open_with(setup, "id,paid\nann,1/25/2026\nann,1/26/2026\nbo,1/2/2026")
  tab.click("Definitions")
  day_first = css("input[type=checkbox]")
  tab.click(day_first)
  tab.type("Finance: Way of counting", "Count different values")
  tab.click(day_first)
  expect totals(tab) == "2 0 2" and tab.value("Sales: Period, first day") == "2026-01-10"
}

test "the agreed total doesn't leave out an unread amount without saying so" {
  tab = open_sums(orders.replace("60.5", "6 000"))
  tab.click("Agreement")
  tab.click("All from Finance")
  expect tab.texts(css(".agreed-total")) == ["165"]
  expect tab.has_text(css("main"), "1 cell in net couldn't be read.")
}

test "whichever tab is open, a total that skips or rounds cells has one warning of it" {
  sum_of_net = sum_of("net")
  setup = each(Setup { counting: pairs.both(sum_of_net) }, setup_counting(sum_of_net, Counting {}))
  (cell, warning) = each(("n/a", "couldn't be read"), ("0.00001", "were rounded"))
  tab = open_with(setup, orders.replace("60.5", cell))
  for stage in Stage.all {
    tab.click(stage.label)
    expect hints(tab).count(hint => hint.contains(warning)) == 1
  }
}

test "a database's NULL is a blank, and the Table tab says how many there were" {
  setup = Setup { counting: pairs.Pair { left: customers, right: Counting {} } }
  tab = open_with(setup, with_nulls)
  expect totals(tab) == "3 +2 5"
  tab.click("Table")
  expect tab.texts(css(".kinds li")) == ["customer text", "ended dates", "amount numbers"]
  expect tab.count(css(".hint")) == 0
  expect tab.is_visible("9 cells were taken as blank, since NULL, null and \\N stand for no value.")

  tab.click("Definitions")
  tab.type("Finance: Way of counting", "Add up a column")
  add_filter(tab, "ended")
  tab.type("Sales: Filter on ended", "is blank")
  expect totals(tab) == "12 −8 4"
}

test "a column that mixes currencies has a warning on every tab, and in the copied walk" {
  unread = "1 cell in amount couldn't be read. A row without a number adds nothing to a sum, and fails any comparison."
  mixed = "The column amount mixes $ and €. Its numbers are added and compared as they stand."
  cell = each("€5", "$5")
  expected: List<Text> = if cell == "€5" { [unread, mixed] } else { [unread] }
  var setup = Setup {}
  setup.counting.set(:left, sum_of("amount"))
  tab = open_with(setup, "id,amount\na,$5\nb,{cell}\nc,6 000\nd,7")
  expect totals(tab) == "17 −13 4"
  for stage in Stage.all {
    tab.click(stage.label)
    expect hints(tab) == expected
  }

  ending = expected.map(warning => "Warning: {warning}").join("\n")
  expect copied_walk(tab).ends_with("\n\n{ending}")
}

test "amounts from a web page are summed, whichever space is beside their sign" {
  space = each(" ", "\u{a0}", "\u{202f}")
  tab = open_pasted("id;amount\n" + "a;12,50 €\nb;1.200,50 €\nc;1 200,50".replace(" ", space))
  tab.click("Table")
  expect tab.texts(css(".kinds li")) == ["id text", "amount numbers"]
  tab.click("Definitions")
  tab.type("Report A: Way of counting", "Add up a column")
  expect totals(tab) == "1,213.00 −1,210.00 3.00"
  expect tab.has_text(css(".hint"), "1 cell in amount couldn't be read.")
}
