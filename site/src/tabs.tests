// Several tabs of one browser, which share their definitions and any table that can be saved.
import json
import test_tabs { BrowserTab, css, open_tab }
import ./helpers {
  add_filter, click_example, hints, open_counts, open_pasted, paste, pick, saved_setup, totals,
}
import ./rules/columns { Notation }
import ./rules/setups { Setup }
import ./rules/sources { Source }

with test_tabs

// A third of its rows are trials. A large one has 6 MB, which is more than a browser will save.
fn table_of(column: Str, row_count: Size, is_large: Bool = true) -> Text {
  pad = "x".repeat(if is_large { 6_000_000 / row_count } else { 1 })
  rows =
    List.filled_by(row_count, row => "{row},{if row % 3 == 0 { "trial" } else { "paid" }},{pad}")
  "id,{column},pad\n{rows.join("\n")}"
}

fn open_file(tab: BrowserTab, text: Str) {
  tab.add_file("table.csv", "text/csv", text.bytes)
  tab.click("Paste a table")
  tab.drop_files("Your table", ["table.csv"])
  tab.click("Use this table")
}

fn keep_trials(tab: BrowserTab, column: Str) {
  add_filter(tab, column)
  tab.type("Report A: Filter on {column}", "is one of")
  pick(tab, "Report A: Filter on {column}, values", "trial")
}

test "a tab whose table was replaced by one that's too large to save says so, and asks for a paste" {
  set_time_limit(5m)
  first = open_tab("/")
  open_file(first, table_of("plan", 6000))
  expect totals(first) == "6,000 0 6,000" and first.has_text(css(".hint"), "no room to keep")

  second = open_tab("/")
  open_file(second, table_of("status", 6000))
  keep_trials(second, "status")
  expect totals(first) == ""
  expect first.has_text(css(".no-table"), "Another tab has opened a table that's too large")
  expect totals(second) == "2,000 +4,000 6,000"

  // With the same table, both tabs can go on.
  open_file(first, table_of("status", 6000))
  first.type("Report B: Way of counting", "Add up a column")
  for tab in [first, second] { expect totals(tab) == "2,000 +17,995,000 17,997,000" }
}

fn why_no_table(tab: BrowserTab) -> Text { tab.texts(css(".no-table p")).join("") }

test "a tab says that another has forgotten the table, until it's reloaded" {
  first = open_pasted("id,plan\na,paid")
  second = open_tab("/")
  replace_table(second, :forgotten)
  invitation = "Paste the rows that both were run on, say how each one filters, dates and counts them, and see which difference accounts for what."
  expect why_no_table(first) == "Another tab has forgotten the table. Paste one to go on."
  expect why_no_table(second) == invitation
  first.reload()
  expect why_no_table(first) == invitation
}

test "a table that's too large is asked for again after a reload, though nothing was entered" {
  set_time_limit(2m)
  [first, second] = [open_tab("/"), open_tab("/")]
  open_file(second, table_of("plan", 300))
  expect why_no_table(first)
    == "Another tab has opened a table that's too large for this browser to keep, so this tab can't show it. Paste that table here to go on."
  for tab in [first, second] {
    tab.reload()
    expect why_no_table(tab)
      == "This browser couldn't keep your table, but it has your definitions. Paste the table again to go on."
  }
}

type Replacement = small | large | example | forgotten

fn replace_table(tab: BrowserTab, replacement: Replacement) {
  match replacement {
    :small | :large => {
      open_file(tab, table_of("status", 600, is_large: replacement == :large))
      keep_trials(tab, "status")
    }
    :example => {
      click_example(tab, "Active customers")
      if tab.is_visible("Open the example?") { tab.click("Open the example") }
    }
    :forgotten => {
      if tab.is_visible("Paste your table") { open_file(tab, table_of("status", 600)) }
      tab.click("Table")
      tab.click("Forget this table")
      tab.click("Forget it")
    }
  }
}

test "however a table goes, no other tab shows it, or changes a clause that it didn't edit" {
  set_time_limit(5m)
  first = open_tab("/")
  open_file(first, table_of("plan", 300, is_large: each(false, true)))
  first.type("Report A: Way of counting", "Count different values")
  (second, replacement) = (open_tab("/"), each(Replacement.all))
  replace_table(second, replacement)
  before = saved_setup(second)
  if replacement is :large | :forgotten {
    expect totals(first) == "" and first.is_visible("Paste your table")
    expect first.has_text(css(".no-table"), "Another tab has")
    first.reload()
    expect totals(first) == "" and saved_setup(first) == before
    return
  }

  expect totals(first) == totals(second) and hints(first).is_empty()
  expect first.is_disabled("Undo")
  first.type(css(".side + .side select[aria-label$='counting']"), "Add up a column")
  after = saved_setup(second)
  expect after.counting.right.method == :sum and after.counting.left == before.counting.left
  expect Setup { ..after, counting: before.counting } == before and totals(first) == totals(second)
}

test "a tab that has lost its table can't go on to forget another tab's definitions" {
  tab = open_counts()
  before = saved_setup(tab)
  tab.click("Table")
  tab.click("Forget this table")
  tab.store(:local, "table", json.encode(Source.unsaved(1, Notation {})))
  tab.click("Forget it")
  expect saved_setup(tab) == before and tab.has_text(css(".no-table"), "Another tab has opened")
}

test "two tabs never read one large table by different notations" {
  set_time_limit(2m)
  text = "{table_of("plan", 300)}\n1.200,paid,x"
  [first, second] = [open_tab("/"), open_tab("/")]
  open_file(first, text)
  open_file(second, text)
  second.type("Report B: Way of counting", "Add up a column")
  expect totals(first) == "301.00 +44,550.20 44,851.20"
  second.click("The comma is the decimal mark, in numbers such as 1.200")
  for tab in [first, second] { expect totals(tab) == "301 +45,749 46,050" }
}

test "a tab that had no room for an edit or a paste still follows another tab's table" {
  first = open_counts()
  first.click("Definitions")
  first.set_storage_full(true)
  if each(false, true) {
    paste(first, "id,plan\na,paid")
  } else {
    first.click("Remove Filter on plan")
  }

  first.set_storage_full(false)
  second = open_tab("/")
  paste(second, table_of("status", 600, is_large: false))
  keep_trials(second, "status")
  first.type(css(".side + .side select[aria-label$='counting']"), "Count different values")
  for tab in [first, second] { expect totals(tab) == "200 +400 600" }
}

test "Undo doesn't erase what another tab has done since" {
  tab = open_counts()
  tab.click("Definitions")
  tab.click("Remove Filter on plan")
  other = open_tab("/")
  other.click("Definitions")
  other.click("Remove Filter on region")
  expect totals(tab) == "6 +2 8" and tab.is_disabled("Undo")
}
