// Thresholds, from their fields to the walk and the agreement.
import test_tabs { BrowserTab, css }
import ./helpers {
  add_filter, begin_paste, choose, column, copied_walk, customers, equation, hints, keep_only,
  open_pasted, open_with, paste, pick, purchases, sum_of, totals,
}
import ./rules/columns { Notation }
import ./rules/counting { Counting }
import ./rules/examples { Example }
import ./rules/pairs { Pair, both }
import ./rules/setups { Setup }
import ./rules/thresholds { ThresholdEntry }

with test_tabs

const spending = sum_of("amount")
const two_rows = ThresholdEntry { column: "customer", number: "2" }
const spent_100 = ThresholdEntry { column: "customer", measure: spending, number: "100" }

// Finance keeps the paid rows, and Sales keeps any.
fn setup_with(
  take left: ThresholdEntry?,
  take right: ThresholdEntry?,
  counting: Counting,
) -> Setup {
  var setup = Setup { threshold: Pair { left, right }, counting: both(counting) }
  keep_only(edit setup, :left, "status", "paid")
  setup
}

fn open_spenders() -> BrowserTab {
  open_with(setup_with(spent_100, spent_100, spending), purchases)
}

// The numbers of the rows that Sales counts, run together.
fn counted_rows(tab: BrowserTab) -> Text {
  tab.click("Walk")
  tab.type("Show", "Every row")
  var numbers = ""
  for at, standing in column(tab, "Sales") {
    if standing == "Counted" { numbers.add("{at + 1}") }
  }

  tab.click("Definitions")
  numbers
}

test "a threshold is set up field by field" {
  tab = open_with(Setup {}, purchases)
  tab.click("Definitions")
  tab.click("Add a threshold: Sales")
  tab.type("Sales: Threshold, limit", "2")
  expect counted_rows(tab) == "123456"
  tab.type("Sales: Threshold, measure", "the number of different values in")
  tab.type("Sales: Threshold, column", "order")
  expect counted_rows(tab) == "1256"
  tab.type("Sales: Threshold, measure", "the sum of")
  tab.type("Sales: Threshold, limit", "100")
  expect counted_rows(tab) == "1234"
  tab.type("Sales: Threshold, comparison", "is more than")
  expect counted_rows(tab) == ""
  tab.type("Sales: Threshold, comparison", "is less than")
  expect counted_rows(tab) == "567"
  tab.type("Sales: Threshold, group by", "status")
  tab.reload()
  expect counted_rows(tab) == "26"
}

test "a threshold with no limit keeps everything, and is warned of" {
  tab = open_with(setup_with(none, ThresholdEntry { column: "customer" }, Counting {}), purchases)
  warning = "A threshold under Definitions is unfinished, so these totals don't apply it."
  expect totals(tab) == "6 +2 8" and hints(tab) == [warning]
  expect copied_walk(tab).ends_with("\n\nWarning: {warning}\n   Sales: Threshold")
  tab.click("Definitions")
  expect hints(tab) == ["Not applied yet. Enter a number such as 1250.5, with no commas."]
}

test "a threshold can ignore case, be copied across, be removed, and come back with Undo" {
  tab = open_with(
    Setup { threshold: Pair { left: two_rows, right: none } },
    "customer\nann\nANN\nbo",
  )
  tab.click("Definitions")
  expect totals(tab) == "0 +3 3"
  tab.click("Finance: Threshold, ignoring case")
  tab.click("Copy A to B: Threshold")
  expect totals(tab) == "2 0 2"
  tab.click("Remove Finance: Threshold")
  expect totals(tab) == "3 −1 2"
  tab.click("Undo")
  expect totals(tab) == "2 0 2"
}

test "a threshold's limit takes a point, and says so over a table with decimal commas" {
  setup = Setup {
    threshold: Pair { left: ThresholdEntry { ..spent_100, number: "1.200" }, right: none },
  }

  tab = open_with(setup, "customer;amount\nann;1,5\nbo;1,1", Notation { has_decimal_comma: true })
  tab.click("Definitions")
  expect totals(tab) == "1 +1 2" and tab.has_text(css(".hint"), "this was read as 1.2.")
}

test "under one threshold, a filter moves rows that it never refuses" {
  tab = open_spenders()
  expect equation(tab) == "220 − 20 = 200"
  expect tab.texts(css(".lane-label")) == ["1 lost (−120)", "2 gained (+100)"]
  expect column(tab, "Row") == ["1", "2", "5"]
  expect column(tab, "Finance") == [
    "Left out by threshold: its customer has a sum of 60 in amount",
    "Left out by status",
    "Counted",
  ]
  expect column(tab, "Sales")[2] == "Left out by threshold: its customer has a sum of 90 in amount"
  tab.type("Show", "Every row")
  for side in ["Finance", "Sales"] {
    expect column(tab, side)[7] == "Left out by threshold: it has no group, since customer is blank"
  }
}

test "a threshold is one step, and moving it keeps the marks" {
  tab = open_with(setup_with(two_rows, none, customers), purchases)
  expect equation(tab) == "1 + 2 + 1 = 4"
  expect tab.texts(css("#rows tr:has(.checks) > :nth-child(2)")) == ["ann", "cy"]
  expect tab.texts(css("#rows tr:has(.dots) > :nth-child(2)")) == ["di"]
  expect copied_walk(tab).contains(
    "2. Threshold: +1 (1 gained)\n   Finance: the row's customer has at least 2 rows\n   Sales: no threshold\n"
  )

  tab.focus("Move Threshold")
  for key in ["space", "up", "space"] { tab.press(key) }
  tab.reload()
  expect equation(tab) == "1 + 3 + 0 = 4"
  expect tab.texts(css("#rows tr:has(.checks) > :nth-child(2)")) == ["ann", "cy"]
}

test "an agreed threshold is measured over the agreed filters, and rewording it clears its choice" {
  tab = open_with(setup_with(none, two_rows, customers), purchases)
  expect equation(tab) == "4 + 0 − 1 = 3"
  expect column(tab, "customer") == ["di"] and tab.texts(css(".verdict")) == ["Step 2: lost"]
  tab.click("2 rows cancel out.")
  expect column(tab, "customer") == ["ann", "cy"]

  tab.click("Agreement")
  choose(tab, "status is “paid”")
  expect tab.texts(css("blockquote li"))[1] == "the threshold is [to be agreed]."
  choose(tab, "the row's customer has at least 2 rows")
  expect tab.texts(css(".agreed-total")) == ["1"]
  tab.click("Copy the definition")
  expect tab.copied() == """
    Customers means the number of different customer values, taking only the rows where:
    - status is “paid”; and
    - the row's customer has at least 2 rows, measured over just the rows that meet the conditions above.
    A row with a blank customer is left out.
    Each customer counts once, however many of those rows it's in. A blank doesn't count.
    """

  tab.click("Definitions")
  tab.type("Sales: Threshold, limit", "3")
  tab.click("Agreement")
  expect tab.texts(css(".chosen .phrase")) == ["status is “paid”"]
}

test "a column that only a threshold reads has its warning under the totals" {
  tab = open_spenders()
  paste(tab, purchases.replace("o6,paid,", "o6,paid,6 000"))
  for side in ["Finance", "Sales"] {
    tab.type("{side}: Way of counting", "Count different values")
    tab.type("{side}: Way of counting, column", "customer")
  }

  expect copied_walk(tab).contains("Warning: 1 cell in amount couldn't be read.")
  expect totals(tab) == "2 0 2" and tab.has_text(css(".hint"), "1 cell in amount couldn't be read.")
  expect tab.texts(css("#rows tr:has(.dots) > :nth-child(2)")) == ["ann"]
  expect tab.texts(css("#rows tr:has(.stripes) > :nth-child(2)")) == ["cy"]
}

test "two thresholds are the last step of the active customers example" {
  net = ThresholdEntry { ..spent_100, measure: sum_of("net") }
  setup = Setup {
    ..Example.customers.setup(),
    threshold: Pair { left: net, right: two_rows },
    counting: both(customers),
  }

  tab = open_with(setup, examples.orders)
  expect equation(tab) == "35 + 2 + 1 − 2 + 0 − 2 − 13 = 21"
  expect tab.texts(css(".step .title"))[5] == "6. Threshold"
  labels = tab.texts(css(".steps li:last-child .lane-label"))
  for (movement, rows) in [("gained", 8), ("lost", 21)] {
    expect labels
        .filter(label => label.contains(movement))
        .filter_map(label => label.cut(' ').0.to_int())
        .sum()
      == rows
  }

  expect tab.is_visible("14 rows depend on the order of the steps.")
}

test "a row that stands for a value says so if its own group misses, and another group counts it" {
  setup = setup_with(none, two_rows, Counting { method: :distinct, column: "email" })
  tab = open_with(setup, "customer,email,status\nann,x,paid\nbo,x,trial\nbo,x,trial")
  tab.type("Show", "Every row")
  expect column(tab, "Sales")[0]
    == "Left out by threshold: its customer has 1 row. Its value is counted through row 2"
}

// Row 2 has enough seats for an "or" to let it in, and row 5 is in no group.
const seats = """
  id,plan,seats
  a,paid,1
  a,trial,9
  b,trial,2
  b,paid,3
  ,paid,4
  """

test "a row that's left out names a filter or the threshold, and an or can save its group" {
  tab = open_pasted(seats)
  add_filter(tab, "plan")
  for side in ["Report A", "Report B"] {
    tab.type("{side}: Filter on plan", "is one of")
    pick(tab, "{side}: Filter on plan, values", "paid")
  }

  tab.click("Or another condition: Report B: Filter on plan")
  second = "Report B: Filter on plan, condition 2"
  tab.type("{second}, column", "seats")
  tab.type(second, "is at least")
  tab.type("{second}, number", "5")
  tab.click("Add a threshold: Report B")
  tab.type("Report B: Threshold, limit", "2")

  tab.click("Walk")
  tab.type("Show", "Every row")
  expect equation(tab) == "3 + 1 − 2 = 2"
  expect tab.texts(css(".verdict"))[0] == "Cancels out: in both totals"
  expect column(tab, "Report B") == [
    "Counted",
    "Counted",
    "Left out by plan",
    "Left out by threshold: its id has 1 row",
    "Left out by threshold: it has no group, since id is blank",
  ]
}

test "a table that lacks a column of one threshold says so, and costs both sides theirs" {
  tab = open_with(setup_with(spent_100, two_rows, Counting {}), purchases)
  lacking = each("amount", "customer")
  begin_paste(tab, purchases.replace(lacking, "other"))
  expect tab.is_visible("This table lacks {lacking}, for “Threshold”.")
  tab.click("Keep the clauses that fit this table's columns")
  tab.click("Use this table")
  expect totals(tab) == "6 +2 8"
}

fn with_differences(count: Int) -> Setup {
  var setup = setup_with(none, two_rows, Counting {})
  for _ in 2..count { keep_only(edit setup, :left, "status", "paid") }
  setup
}

test "with a threshold and over ten differences, there are just the totals and the agreement" {
  tab = open_with(with_differences(each(11, 25)), purchases)
  expect totals(tab) == "6 0 6" and tab.is_visible("There are too many differences to walk")
  tab.click("Agree on a definition")
  tab.click("All from Finance")
  choose(tab, "the row's customer has at least 2 rows")
  expect tab.texts(css(".agreed-total")) == ["2"]
}

test "the walk comes and goes as another tab passes ten differences, or drops the threshold" {
  tab = open_with(with_differences(11), purchases)
  other = test_tabs.open_tab("/")
  other.click("Definitions")
  other.click("Remove Filter on status")
  expect tab.count(css(".step")) == 10
  other.click("Undo")
  expect tab.is_visible("There are too many differences to walk")
  other.type("Sales: Threshold, limit", "")
  other.type("Sales: Way of counting", "Add up a column")
  expect tab.count(css(".step")) == 11
}
