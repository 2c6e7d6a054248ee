// Several tabs of one browser, which share their definitions and any table that can be saved.
import test_tabs { BrowserTab, css, open_tab, role }
import ./helpers { pick, totals }

with test_tabs

// It has 6 MB, which is more than a browser will save. A third of its rows are trials.
fn large_table(column: Str) -> Text {
  pad = "x".repeat(1000)
  rows = List.filled_by(6000, row => "{row},{if row % 3 == 0 { "trial" } else { "paid" }},{pad}")
  "id,{column},pad\n{rows.join("\n")}"
}

fn open_file(tab: BrowserTab, text: Str) {
  tab.add_file("table.csv", "text/csv", text.bytes)
  tab.click("Paste a table")
  tab.drop_files("Your table", ["table.csv"])
  tab.click("Use this table")
}

fn keep_trials(tab: BrowserTab, column: Str) {
  tab.click("Add a filter")
  tab.click(role(:menuitem, column))
  tab.type("Report A: Filter on {column}", "is one of")
  pick(tab, "Report A: Filter on {column}, values", "trial")
}

test "a tab whose table was replaced by one that's too large to save says so, and asks for a paste" {
  set_time_limit(5m)
  first = open_tab("/")
  open_file(first, large_table("plan"))
  expect totals(first) == "6,000 0 6,000" and first.has_text(css(".hint"), "no room to keep")

  second = open_tab("/")
  open_file(second, large_table("status"))
  keep_trials(second, "status")
  expect totals(first) == ""
  expect first.has_text(css(".no-table"), "Another tab has opened a table that's too large")
  expect totals(second) == "2,000 +4,000 6,000"
}
