import json
import test_tabs { BrowserTab, css, open_tab }
import ../helpers {
  add_filter, begin_paste, click_example, open_counts, open_pasted, orders, paste, totals,
}
import ../rules/sources { Source }

with test_tabs

test "a pasted table replaces the example, and is still there after a reload" {
  tab = open_tab("/")
  begin_paste(tab, "name\tcity\nann\tOslo\nbo\tRome\n")
  expect tab.is_visible("Found 2 rows and 2 columns: name, city.")
  tab.click("Use this table")
  expect tab.is_visible("How each report defines it") and tab.value("The figure") == ""
  tab.reload()
  expect totals(tab) == "2 0 2"
}

test "text that isn't a table can't be used, and canceling changes nothing" {
  tab = open_counts()
  begin_paste(tab, "a,b\n1,2,3")
  expect tab.has_text(css(".found"), "Line 2 has more cells than the header")
  expect tab.is_disabled("Use this table")
  tab.click("Cancel")
  expect totals(tab) == "3 +2 5"
}

test "a fresh export of the same table keeps the definitions" {
  tab = open_counts()
  begin_paste(tab, "{orders}\nhal,paid,eu,2026-01-09,2026-01-09,1,1")
  expect tab.is_checked("Keep the two definitions")
  tab.click("Use this table")
  expect totals(tab) == "4 +1 5" and tab.value("Report B") == "Sales"
}

test "a table that lacks a column can keep the other clauses" {
  tab = open_counts()
  paste(tab, orders.replace("region", "area"), "Keep the clauses that fit this table's columns")
  expect totals(tab) == "3 +4 7"
}

test "a file can be dropped in, unless it isn't text" {
  tab = open_tab("/")
  tab.add_file("book.xlsx", "application/zip", [0x50, 0x4b, 0xff, 0xfe])
  tab.add_file("orders.csv", "text/csv", orders.bytes)
  tab.click("Paste a table")
  tab.drop_files("Your table", ["book.xlsx"])
  expect tab.has_text(css(".found"), "isn't UTF-8 text")
  tab.drop_files("Your table", ["orders.csv"])
  tab.click("Use this table")
  expect totals(tab) == "9 0 9"
}

test "an example replaces a pasted table only after asking" {
  tab = open_counts()
  for (answer, expected) in [("Cancel", "3 +2 5"), ("Open the example", "74 +31 105")] {
    click_example(tab, "Active customers")
    tab.click(answer)
    expect totals(tab) == expected
  }
}

test "a table can be used even if the browser has no room to keep it" {
  tab = open_tab("/")
  tab.set_storage_full(true)
  paste(tab, orders)
  tab.type("Report B: Way of counting", "Count different values")
  expect totals(tab) == "9 −2 7"
  expect tab.has_text(css(".hint"), "no room to keep the table")
}

test "a fresh export keeps the names and date columns, though there's no filter yet" {
  tab = open_pasted(orders)
  tab.type("Report A", "Finance")
  tab.type("Finance: Date column", "paid")
  paste(tab, orders)
  expect tab.value("Report A") == "Finance" and tab.value("Finance: Date column") == "paid"
}

type Edit = figure | name | filter | date_column | counting

fn make(edit_made: Edit, tab: BrowserTab) {
  match edit_made {
    :figure => tab.type("The figure", "Buyers")
    :name => tab.type("Report B", "Growth")
    :filter => add_filter(tab, "net")
    :date_column => tab.type(css(".side + .side select[aria-label$='Date column']"), "paid_on")
    :counting => tab.type(css(".side + .side select[aria-label$='counting']"), "Add up a column")
  }
}

test "nothing that's entered is replaced without a word, over an example or a pasted table" {
  set_time_limit(120s)
  table = "ordered_on,paid_on,net\n2026-01-05,2026-01-04,3"
  tab = open_tab("/")
  if each(false, true) { paste(tab, table) }

  tab.click("Definitions")
  make(each(Edit.all), tab)
  click_example(tab, "Active customers")
  expect tab.is_visible("Open the example?")
  tab.click("Cancel")

  begin_paste(tab, "other\n1")
  expect tab.has_text(css("dialog"), "will be removed")
  tab.click("Keep the clauses that fit this table's columns")
  expect tab.has_text(css("dialog"), "Those that don't fit will be removed")
}

test "an example that hasn't been touched is replaced with no questions" {
  tab = open_tab("/")
  begin_paste(tab, orders)
  expect tab.count(css("dialog input[type=checkbox]")) == 0
  expect not tab.has_text(css("dialog"), "will be removed")
}

test "a fresh export is read with the decimal mark that was chosen for the last one" {
  table = "id;amount\nann;1.200\nbo;5"
  tab = open_pasted(table)
  tab.type("Report B: Way of counting", "Add up a column")
  tab.click("The comma is the decimal mark, in numbers such as 1.200")
  expect totals(tab) == "2 +1,203 1,205"
  paste(tab, "{table}\ncy;1")
  expect totals(tab) == "3 +1,203 1,206"
}

// The first row reads either way. The second may point the guess at one notation or the other.
const either_way = "paid;net\n01/02/2026;1.200"
const second_rows: List<Text> = ["", "\n25/02/2026;1,5", "\n02/25/2026;1.5"]

fn notation_in(tab: BrowserTab) -> List<Bool> {
  ["The day comes before the month", "The comma is the decimal mark"].map(words => {
    tab.texts(css("label:has(:checked)")).any(label => label.starts_with(words))
  })
}

test "definitions that are kept read the same rows as they did, however that was settled" {
  set_time_limit(120s)
  table = "{either_way}{each(second_rows)}"
  tab = open_pasted(table)
  tab.type("The figure", "Revenue")
  for at in 0..each(0, 1, 2) { tab.click(css(".panel > label:nth-of-type({at + 1})")) }
  settled = notation_in(tab)

  // The table may have been too large to save, and the next export may have no telling row.
  if each(false, true) {
    tab.store(:local, "table", json.encode(Source.missing))
    tab.reload()
  }

  paste(tab, each(table, either_way))
  expect notation_in(tab) == settled
}

test "a guess gives way to a later table's cells, and a choice goes with its definitions" {
  tab = open_pasted(either_way)
  tab.type("The figure", "Revenue")
  paste(tab, "{either_way}{second_rows[1]}")
  expect notation_in(tab) == [true, true]

  tab.click("The comma is the decimal mark, in numbers such as 1.200")
  paste(tab, either_way, "Keep the two definitions")
  expect notation_in(tab) == [false, false]
}
