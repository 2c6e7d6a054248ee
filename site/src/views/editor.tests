import test_tabs { BrowserTab, css }
import time { Date }
import ../helpers {
  add_filter, customers, hints, open_counts, open_pasted, open_with, pick, set_filter,
  setup_counting, totals,
}
import ../rules/amounts
import ../rules/columns { Notation }
import ../rules/conditions { Entry, Operator }
import ../rules/pairs { Side }
import ../rules/setups { Setup }

with test_tabs

fn editing(take tab: BrowserTab) -> BrowserTab {
  tab.click("Definitions")
  tab
}

test "each side is set up clause by clause, and its total follows" {
  tab = editing(open_with(Setup {}))
  expect totals(tab) == "9 0 9"
  add_filter(tab, "plan")
  tab.type("Finance: Filter on plan", "is one of")
  pick(tab, "Finance: Filter on plan, values", "paid")
  expect totals(tab) == "4 +5 9"

  tab.type("Sales: Way of counting", "Count different values")
  expect totals(tab) == "4 +3 7"
  tab.type("Sales: Date column", "paid")
  tab.type("Sales: Period, first day", "2026-01-12")
  tab.press("tab")
  expect totals(tab) == "4 +1 5"
  tab.type("Sales: Way of counting, column", "region")
  tab.reload()
  expect totals(tab) == "4 −2 2"
}

test "each clause says in words whether it differs" {
  tab = editing(open_counts())
  expect tab.texts(css(".likeness"))
    == ["≠ Differs", "≠ Differs", "≠ Differs", "= Same", "= Same", "≠ Differs"]
  tab.click("Remove Filter on plan")
  expect tab.texts(css(".clause h3"))[0] == "Filter on region" and totals(tab) == "6 0 6"
}

test "a half-filled filter says that it isn't applied, until it's finished" {
  tab = editing(open_with(Setup {}))
  add_filter(tab, "gross")
  tab.type("Sales: Filter on gross", "is at least")
  tab.type("Sales: Filter on gross, number", "5,0")
  expect tab.has_text(css(".hint"), "Not applied yet") and totals(tab) == "9 0 9"
  tab.click("Walk")
  expect tab.has_text(css(".hint"), "is unfinished")
  tab.click("Definitions")
  tab.type("Sales: Filter on gross, number", "50")
  expect hints(tab).is_empty() and totals(tab) == "9 −6 3"
}

test "a blank can be picked as a value" {
  tab = editing(open_with(Setup {}))
  add_filter(tab, "paid")
  tab.type("Sales: Filter on paid", "is none of")
  pick(tab, "Sales: Filter on paid, values", "(blank)")
  expect totals(tab) == "9 −1 8"
}

test "a backward period is pointed out, and a cleared date opens that end" {
  tab = editing(open_counts())
  tab.type("Finance: Period, last day", "2025-01-31")
  tab.press("tab")
  expect tab.has_text(css(".hint"), "ends before it begins") and totals(tab) == "0 +5 5"
  tab.type("Finance: Period, last day", "")
  tab.press("tab")
  expect totals(tab) == "3 +2 5"
}

test "the names are used everywhere, and a blank one gets a letter" {
  tab = editing(open_counts())
  tab.type("The figure", "Buyers")
  tab.type("Report A", "")
  tab.type("Report B", "Growth")
  expect tab.texts(css("h1")) == ["Buyers"]
  expect tab.texts(css(".totals .name")) == ["Report A", "Growth"]
}

test "a table with no dates has no period to set" {
  tab = editing(open_with(Setup {}, "name\nann"))
  expect tab.texts(css(".clause h3")) == ["Threshold", "Way of counting"]
}

test "a measure offers three ways and a count four, and neither a sum if there are no numbers" {
  has_numbers = each(false, true)
  tab = open_pasted(if has_numbers { "id,seats\na,1" } else { "id,plan\na,paid" })
  tab.click("Add a threshold: Report A")
  (measure, counting) =
    ("[aria-label='Report A: Threshold, measure']", "[aria-label='Report A: Way of counting']")
  expect tab.texts(css("{measure} option"))
    == ["the number of rows", "the number of different values in", "the sum of"]
  expect tab.texts(css("{counting} option")) == [
    "Count rows",
    "Count different values",
    "Count different values, ignoring case",
    "Add up a column",
  ]
  expect tab.texts(css("{measure} :disabled, {counting} :disabled"))
    == if has_numbers { [] } else { ["the sum of", "Add up a column"] }
}

test "if the step whose rows were shown is removed, the other steps' rows are shown" {
  tab = open_counts()
  tab.click("2. Filter on region")
  tab.click("Definitions")
  tab.click("Remove Filter on region")
  tab.click("Walk")
  expect tab.texts(css("#rows tbody tr > :first-child")) == ["2", "3", "5", "6", "7", "9"]
}

test "a removed filter comes back with Undo, and goes again with Redo" {
  tab = editing(open_counts())
  expect tab.is_disabled("Undo")
  tab.click("Remove Filter on plan")
  tab.click("Undo")
  expect totals(tab) == "3 +2 5" and tab.is_disabled("Undo")
  tab.click("Redo")
  expect totals(tab) == "6 0 6"
}

test "copying each clause across closes the gap" {
  tab = editing(open_counts())
  for title in ["Filter on plan", "Filter on region", "Date column", "Way of counting"] {
    tab.click("Copy A to B: {title}")
  }

  expect totals(tab) == "3 0 3" and tab.count(css(".differs")) == 0
}

test "a column's values are offered with their numbers of rows, less those already picked" {
  tab = editing(open_counts())
  tab.click("Sales: Filter on plan, values")
  expect tab.texts(css("[role=option] .value")) == ["paid", "trial"]
  expect tab.texts(css("[role=option] small")) == ["4 rows", "4 rows"]
}

test "every field that can be left invalid has words beside it when it is" {
  var setup = setup_counting(customers, customers)
  for (column, operator) in [("gross", Operator.at_least), ("paid", :on_or_after)] {
    setup.add_filter(column)
    entry = Entry { operator, number: "5", date: Date.of(2026, 1, 1) }
    for side in Side.all { set_filter(edit setup, setup.filters.size, side, entry) }
  }

  tab = editing(open_with(setup))
  for side in ["Finance", "Sales"] {
    for field in [
      "Filter on gross, number",
      "Filter on paid, date",
      "Period, first day",
      "Period, last day",
    ] {
      tab.focus("{side}: {field}")
      for key in ["delete", "backspace"] { tab.press(key) }
      tab.click("The figure")
      expect tab.texts(css(".fields:has([aria-label='{side}: {field}']) .hint")).size == 1
      tab.reload()
      tab.click("Definitions")
    }
  }
}

test "however many values are picked, the others are still offered" {
  states = List.filled_by(52, at => "s{at}")
  picked = each(1, 49, 50, 51)
  var setup = Setup {}
  setup.add_filter("state")
  set_filter(edit setup, 1, :left, Entry { operator: :one_of, values: states[..picked] })
  tab = editing(open_with(setup, "state\n{states.join("\n")}"))
  tab.focus("Finance: Filter on state, values")
  tab.press("down")
  expect tab.texts(css("[role=option] .value")) == states[picked..min(52, picked + 50)]
}

fn beside_limit(tab: BrowserTab, side: Str) -> List<Text> {
  tab.texts(css(".fields:has([aria-label='{side}: Filter on amount, number']) .hint"))
}

test "in a table with decimal commas, a limit with a point says how it was read" {
  var setup = Setup {}
  setup.add_filter("amount")
  set_filter(edit setup, 1, :left, Entry { operator: :at_least, number: "1.200" })
  set_filter(edit setup, 1, :right, Entry { operator: :at_least, number: "1200" })
  table = "id;amount\na;1.200,00\nb;15,50"
  tab = editing(open_with(setup, table, Notation { has_decimal_comma: true }))
  expect totals(tab) == "2 −1 1"
  expect beside_limit(tab, "Finance") == [
    "The point is the decimal mark here, so this was read as 1.2. The table would write that as 1,2.",
  ]
  expect beside_limit(tab, "Sales").is_empty()

  pointed = editing(open_with(setup, "id;amount\na;1,200.00\nb;15.50"))
  expect totals(pointed) == "2 −1 1" and hints(pointed).is_empty()
}

test "a limit with a point is explained just where cells have commas, as the number that's applied" {
  set_time_limit(120s)
  has_decimal_comma = each(true, false)
  operator = each(Operator.all.filter(operator => operator.operand == :number))
  var setup = Setup {}
  setup.add_filter("amount")
  set_filter(edit setup, 1, :left, Entry { operator })
  tab = editing(open_with(setup, "id;amount\na;1", Notation { has_decimal_comma }))
  for number in [
    "1200", "1.200", " -1.234 ", ".5", "1200.", "12345.678", "1.200,50", "1.200.000", "1,5",
  ] {
    tab.type("Finance: Filter on amount, number", number)
    words = beside_limit(tab, "Finance").join(" ")
    is_explained = words.contains("The point is the decimal mark here")
    expect is_explained == (has_decimal_comma and number.has('.'))
    match Entry { operator, number }.finished() {
      none => expect words.starts_with("Not applied yet.") and not words.contains("read as")
      some(
        :at_least(limit) | :more_than(limit) | :at_most(limit) | :less_than(limit)
      ) => if is_explained {
        (as_typed, some(as_cell)) =
          words.cut_text(". The table would write that as ") else panic("it isn't said")
        expect amounts.parse(as_typed.cut_last(' ').1 else "")?.amount == limit
        expect amounts.parse(as_cell.strip_suffix(".") else "", true)?.amount == limit
      }
      else => panic("that's no comparison")
    }
  }
}
