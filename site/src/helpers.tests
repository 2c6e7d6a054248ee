// What the tests share: tables that are small enough to work out by hand, setups for them, and the
// steps that open a page, act on it and read it back.
import json
import test_tabs { BrowserTab, css, open_tab, role }
import time { Date }
import ./rules/columns { Notation }
import ./rules/conditions { Entry }
import ./rules/counting { Counting }
import ./rules/definitions { Period }
import ./rules/filters { Alternative }
import ./rules/pairs { Pair, Side, both }
import ./rules/setups { Setup }
import ./rules/sources { Source }
import ./rules/wording { Names }

pub const orders = """
  customer,plan,region,ordered,paid,gross,net
  ann,paid,us,2026-01-05,2026-01-06,100,90
  ann,paid,us,2026-01-20,2026-01-20,50,50
  bo,trial,us,2026-01-10,2026-01-10,-5,-4
  cy,paid,eu,2026-01-11,2026-01-12,70,60.5
  di,trial,us,2026-01-15,,20,20
  ed,trial,eu,2026-01-16,2026-01-16,9,9
  flo,paid,us,2025-12-30,2026-01-02,30,25
  gus,canceled,us,2026-01-17,2026-01-17,8,8
  bo,trial,us,2026-01-25,2026-01-25,2,1
  """

// Paid alone, ann has 60 and cy 120. With their refunded rows, they have 100 and 90.
pub const purchases = """
  customer,order,status,amount
  ann,o1,paid,60
  ann,o2,refunded,40
  bo,o3,paid,70
  bo,o3,paid,30
  cy,o4,paid,120
  cy,o5,refunded,-30
  di,o6,paid,
  ,o7,paid,500
  """

// As a database exports it.
pub const with_nulls = """
  customer,ended,amount
  ann,NULL,5
  NULL,NULL,7
  Null,2026-01-05,\\N
  bo,null,NULL
  NULL,NULL,NULL
  """

pub const customers = Counting { method: :distinct, column: "customer" }

pub fn sum_of(column: Str) -> Counting { Counting { method: :sum, column } }

// Has one side of a filter ask this of the filter's column, or else any of the others.
pub fn set_filter(edit setup: Setup, id: Int, side: Side, entry: Entry, ors: [Alternative] = []) {
  column = setup.filter(id)?.column else panic("there's no such filter")
  setup.set_alternatives(id, side, [Alternative { column, entry }] + ors)
}

// Finance keeps rows 1, 2, 4 and 7, which were paid in January on a paid plan. Sales keeps rows 1,
// 2, 3, 5 and 9, which were ordered in January in the US, and not canceled.
pub fn setup_counting(take left: Counting, take right: Counting) -> Setup {
  var setup = Setup {
    date_column: Pair { left: "paid", right: "ordered" },
    period: both(Period { from: Date.of(2026, 1, 1), to: Date.of(2026, 1, 31) }),
    counting: Pair { left, right },
  }

  setup.add_filter("plan")
  set_filter(edit setup, 1, :left, Entry { operator: :one_of, values: ["paid"] })
  set_filter(edit setup, 1, :right, Entry { operator: :none_of, values: ["canceled"] })
  setup.add_filter("region")
  set_filter(edit setup, 2, :right, Entry { operator: :one_of, values: ["us"] })
  setup
}

// Adds a filter in which one side keeps one value, and the other keeps everything.
pub fn keep_only(edit setup: Setup, side: Side, column: Str, value: Str) {
  setup.add_filter(column)
  set_filter(edit setup, setup.filters.size, side, Entry { operator: :one_of, values: [value] })
}

// One side keeps the paid plans, and the other keeps everything.
pub fn paid_only(side: Side, take left: Counting, take right: Counting) -> Setup {
  var setup = Setup { counting: Pair { left, right } }
  keep_only(edit setup, side, "plan", "paid")
  setup
}

// Opens the page as if this had been saved, with the reports named Finance and Sales.
pub fn open_with(setup: Setup, text: Str = orders, notation: Notation = Notation {}) -> BrowserTab {
  tab = open_tab("/")
  tab.store(:local, "table", json.encode(Source.pasted(text, notation)))
  tab.store(:local, "setup", json.encode(setup))
  tab.store(:local, "names", json.encode(Names {
    figure: "Customers",
    left: "Finance",
    right: "Sales",
  }))

  tab.reload()
  tab
}

// Finance counts 3 customers, and Sales counts 5 rows.
pub fn open_counts() -> BrowserTab { open_with(setup_counting(customers, Counting {})) }

// Finance's net is 225.50, and the gross of Sales is 167.
pub fn open_sums(text: Str = orders) -> BrowserTab {
  open_with(setup_counting(sum_of("net"), sum_of("gross")), text)
}

// Opens the page and pastes a table, with nothing set and the reports unnamed.
pub fn open_pasted(text: Str) -> BrowserTab {
  tab = open_tab("/")
  paste(tab, text)
  tab
}

// Pastes into the dialog, and leaves it open.
pub fn begin_paste(tab: BrowserTab, text: Str) {
  tab.click("Paste a table")
  tab.paste("Your table", text)
}

pub fn paste(tab: BrowserTab, text: Str, box_to_click: Str? = none) {
  begin_paste(tab, text)
  if box_to_click is some(box) { tab.click(box) }
  tab.click("Use this table")
}

// If the page then asks whether to open it, that's left for the test to answer.
pub fn click_example(tab: BrowserTab, figure: Str) {
  tab.click("Examples")
  tab.click(role(:menuitem, figure))
}

pub fn add_filter(tab: BrowserTab, column: Str) {
  tab.click("Add a filter")
  tab.click(role(:menuitem, column))
}

pub fn pick(tab: BrowserTab, field: Str, value: Str) {
  tab.type(field, value)
  tab.click(css("[role=option] .value", text: value))
  tab.press("escape")
}

pub fn choose(tab: BrowserTab, phrase: Str) { tab.click(css(".phrase", text: phrase)) }

// The left total, the gap and the right total.
pub fn totals(tab: BrowserTab) -> Text { tab.texts(css(".totals dd")).join(" ") }

pub fn equation(tab: BrowserTab) -> Text {
  [only] = tab.texts(css(".equation")) else panic("a walk has one equation")
  only
}

// Every warning that's in sight, from the top of the page down.
pub fn hints(tab: BrowserTab) -> List<Text> { tab.texts(css(".hint")) }

// One column of the list of rows.
pub fn column(tab: BrowserTab, title: Str) -> List<Text> {
  at = tab.texts(css("#rows thead th")).find(title) else panic("there's no such column")
  tab.texts(css("#rows tbody tr > :nth-child({at + 1})"))
}

pub fn copied_walk(tab: BrowserTab) -> Text {
  tab.click("Walk")
  tab.click("Copy the walk as text")
  tab.copied() else panic("nothing was copied")
}

pub fn downloaded(tab: BrowserTab) -> Text {
  tab.click("Download every row")
  (tab.downloads().last() else panic("nothing was downloaded")).text()
}

pub fn saved_setup(tab: BrowserTab) -> Setup {
  json.decode<Setup>(tab.stored(:local, "setup") else panic("nothing is saved"))
}
