// Filters with "or", from their fields to the walk and the agreement.
import test_tabs { BrowserTab, css }
import time { Date }
import ./helpers {
  begin_paste, choose, column, copied_walk, equation, open_with, paste, pick, set_filter, totals,
}
import ./rules/conditions { Entry }
import ./rules/filters { Alternative, Filter }
import ./rules/setups { Setup }

with test_tabs

const accounts = """
  id,plan,seats,ended
  a,paid,1,
  b,paid,9,2026-12-30
  c,trial,5,2026-12-31
  d,trial,4,
  e,trial,8,
  f,paid,2,2027-02-01
  """

const is_blank = Entry { operator: :blank }
const is_late = Entry { operator: :on_or_after, date: Date.of(2026, 12, 31) }

// Sales has an "or" in each filter, and is otherwise the same as Finance.
fn open_accounts() -> BrowserTab {
  var setup = Setup { filters: [Filter(1, "ended"), Filter(2, "plan")] }
  is_paid = Entry { operator: :one_of, values: ["paid"] }
  is_large = Entry { operator: :at_least, number: "5" }
  set_filter(edit setup, 1, :left, is_blank)
  set_filter(edit setup, 1, :right, is_blank, [Alternative { column: "ended", entry: is_late }])
  set_filter(edit setup, 2, :left, is_paid)
  set_filter(edit setup, 2, :right, is_paid, [Alternative { column: "seats", entry: is_large }])
  open_with(setup, accounts)
}

test "a filter with an or is one step, and has one choice" {
  tab = open_accounts()
  expect equation(tab) == "1 + 1 + 2 = 4"
  expect tab.texts(css(".step .title")) == ["1. Filter on ended", "2. Filter on plan"]
  expect column(tab, "id") == ["c", "e", "f"]
  expect tab.texts(css(".verdict"))
    == ["Step 2: gained, depends on order", "Step 2: gained", "Step 1: gained"]
  expect copied_walk(tab).contains("   Sales: either plan is “paid”, or seats is at least 5\n")

  tab.click("Agreement")
  choose(tab, "either ended is blank, or ended is on or after 31 December 2026")
  choose(tab, "plan is “paid”")
  expect tab.texts(css(".agreed-total")) == ["2"]
  expect tab.texts(css("blockquote li"))
    == ["either ended is blank, or ended is on or after 31 December 2026; and", "plan is “paid”."]
}

test "conditions the other way round are no difference, until an unfinished one is added" {
  var setup = Setup { filters: [Filter(1, "ended")] }
  set_filter(edit setup, 1, :left, is_blank, [Alternative { column: "ended", entry: is_late }])
  set_filter(edit setup, 1, :right, is_late, [Alternative { column: "ended", entry: is_blank }])
  tab = open_with(setup, accounts)
  expect totals(tab) == "5 0 5" and tab.is_visible("The two definitions are the same")

  tab.click("Definitions")
  tab.click("Or another condition: Sales: Filter on ended")
  tab.type("Sales: Filter on ended, condition 3, column", "seats")
  tab.type("Sales: Filter on ended, condition 3", "is at least")
  expect totals(tab) == "5 +1 6" and tab.has_text(css(".hint"), "Not applied yet")
  expect copied_walk(tab)
    .ends_with("is unfinished, so these totals don't apply it.\n   Sales: Filter on ended")
  expect tab.has_text(css(".hint"), "A filter under Definitions is unfinished")
}

test "a condition is added, moved to another column, removed, and brought back by Undo" {
  tab = open_accounts()
  tab.click("Definitions")
  tab.click("Or another condition: Finance: Filter on plan")
  second = "Finance: Filter on plan, condition 2"
  expect tab.count(css("[aria-label='Finance: Filter on plan'] [value=anything]")) == 1
  expect tab.count(css("[aria-label='{second}'] [value=anything]")) == 0
  pick(tab, "{second}, values", "trial")
  expect totals(tab) == "3 +1 4"

  tab.type("{second}, column", "seats")
  tab.type(second, "is at most")
  tab.type("{second}, column", "id")
  pick(tab, "{second}, values", "d")
  expect totals(tab) == "2 +2 4"
  tab.click("Remove {second}")
  expect totals(tab) == "1 +3 4"
  tab.click("Undo")
  tab.reload()
  expect tab.is_visible("either plan is “paid”, or id is “d”")
}

test "an or is copied across with its filter, and does nothing after is anything" {
  tab = open_accounts()
  tab.click("Definitions")
  tab.click("Copy A to B: Filter on ended")
  expect totals(tab) == "1 +1 2" and tab.count(css(".alternative")) == 1
  tab.type("Sales: Filter on plan", "is anything")
  expect totals(tab) == "1 +2 3" and tab.has_text(css(".hint"), "Every row passes")
}

test "rewording a further condition clears that filter's choice alone" {
  tab = open_accounts()
  tab.click("Agreement")
  tab.click("All from Finance")
  tab.click("Definitions")
  tab.type("Sales: Filter on plan, condition 2, number", "6")
  tab.click("Agreement")
  expect tab.texts(css(".chosen .phrase")) == ["ended is blank"]
}

test "a table that lacks the column of an or says so, and costs both sides that filter" {
  tab = open_accounts()
  begin_paste(tab, accounts.replace("seats", "users"))
  expect tab.is_visible("This table lacks seats, for “Filter on plan”.")
  tab.click("Keep the clauses that fit this table's columns")
  tab.click("Use this table")
  expect totals(tab) == "3 +2 5" and not tab.texts(css(".clause h3")).has("Filter on plan")
}

test "a column that only an or reads has its warning under the totals" {
  tab = open_accounts()
  paste(tab, accounts.replace("trial,4", "trial,few"))
  expect copied_walk(tab).contains("Warning: 1 cell in seats couldn't be read.")
  expect tab.has_text(css(".hint"), "1 cell in seats couldn't be read.")
}
