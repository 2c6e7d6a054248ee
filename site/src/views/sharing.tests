import csv
import test_tabs { BrowserTab }
import ../helpers {
  click_example, copied_walk, downloaded, equation, hints, keep_only, open_counts, open_sums,
  open_with, orders, set_filter, setup_counting, sum_of,
}
import ../rules/conditions { Entry }
import ../rules/counting { Counting }
import ../rules/pairs { Side }
import ../rules/setups { Setup }

with test_tabs

test "the walk is copied as text" {
  tab = open_counts()
  expect copied_walk(tab) == """
    Customers: Finance reports 3, and Sales reports 5.

    1. Filter on plan: +1 (1 gained)
       Finance: plan is “paid”
       Sales: plan is not “canceled”
       This difference also affects 2 rows counted at another step, and 1 row that cancels out.

    2. Filter on region: −1 (1 lost)
       Finance: region can be anything
       Sales: region is “us”
       This difference also affects 1 row that cancels out.

    3. Date column: 0 (1 lost; 1 gained, depends on order)
       Finance: dated by paid
       Sales: dated by ordered

    4. Way of counting: +2 (1 gained; 1 gained, depends on order)
       Finance: the number of different customer values
       Sales: the number of rows

    3 + 1 − 1 + 0 + 2 = 5
    A row that depends on order is affected by several differences. It's counted once, at one step, but how much of its amount each difference explains depends on the order of the steps.
    1 row cancels out. Depending on the order, one difference would bring such a row in and another would take it out. It's in both totals or in neither, so no step counts it.
    """
}

test "the copied walk says which differences affect the rows that cancel out" {
  var setup = Setup {}
  keep_only(edit setup, :left, "plan", "paid")
  keep_only(edit setup, :right, "region", "us")
  tab = open_with(setup, "id,plan,region\na,paid,us\nb,trial,eu\nc,trial,eu\nd,paid,eu")
  expect copied_walk(tab) == """
    Customers: Finance reports 2, and Sales reports 1.

    1. Filter on plan: 0 (no rows move)
       Finance: plan is “paid”
       Sales: plan can be anything
       This difference also affects 2 rows that cancel out.

    2. Filter on region: −1 (1 lost)
       Finance: region can be anything
       Sales: region is “us”
       This difference also affects 2 rows that cancel out.

    2 + 0 − 1 = 1
    2 rows cancel out. Depending on the order, one difference would bring such a row in and another would take it out. It's in both totals or in neither, so no step counts it.
    """
}

test "the copied walk says that a step which moves nothing affects a row of another step" {
  var setup = Setup {}
  keep_only(edit setup, :right, "plan", "paid")
  keep_only(edit setup, :right, "region", "us")
  tab = open_with(setup, "id,plan,region\na,paid,us\nb,trial,eu")
  expect copied_walk(tab) == """
    Customers: Finance reports 2, and Sales reports 1.

    1. Filter on plan: −1 (1 lost, depends on order)
       Finance: plan can be anything
       Sales: plan is “paid”

    2. Filter on region: 0 (no rows move)
       Finance: region can be anything
       Sales: region is “us”
       This difference also affects 1 row counted at another step.

    2 − 1 + 0 = 1
    A row that depends on order is affected by several differences. It's counted once, at one step, but how much of its amount each difference explains depends on the order of the steps.
    """
}

test "the revenue example's copied walk has what else each difference affects, and no warning" {
  tab = test_tabs.open_tab("/")
  click_example(tab, "Fourth-quarter revenue")
  [_, one, two, three, four, ending] = copied_walk(tab).split_text("\n\n").list() else {
    panic("there's a heading, four steps and an ending")
  }

  also = "   This difference also affects"
  expect one.lines()[3..] == ["{also} 1 row that cancels out."]
  expect two.lines().size == 3
  expect three.lines()[3..] == ["{also} 1 row counted at another step, and 1 row that cancels out."]
  expect four.lines()[3..] == ["{also} 11 rows counted at another step."]
  expect ending.starts_with("9,581.45 + 1,622.00 − 631.80 + 107.35 + 378.00 = 11,057.00\n")
  expect ending.lines().size == 3 and ending.lines()[2].starts_with("1 row cancels out. ")
}

test "the copied walk of a sum that skipped a cell ends with the warning" {
  expect copied_walk(open_sums(orders.replace("60.5", "6 000"))).ends_with(
    "\n\nWarning: 1 cell in net couldn't be read. A row without a number adds nothing to a sum, and fails any comparison."
  )
}

test "the copied walk says whose filter is unfinished, and which" {
  var setup = setup_counting(Counting {}, Counting {})
  setup.add_filter("gross")
  set_filter(edit setup, 3, :right, Entry { operator: :at_least, number: "5,0" })
  expect copied_walk(open_with(setup)).ends_with(
    "\n\nWarning: A filter under Definitions is unfinished, so these totals don't apply it.\n   Sales: Filter on gross"
  )
}

table Flaw   | cell: Str    | spoiled: Str {
  unread_sum | "60.5"       | "6 000"
  rounded    | ",90"        | ",90.00001"
  unread_day | "2026-01-06" | "soon"
  unread_too | ",70,"       | ",n/a,"
}

test "the copied walk ends with just the warnings that the page has under its totals" {
  set_time_limit(120s)

  // There's no flaw, one of them, or all of them.
  picked = each(-1..=Flaw.all.size)
  var text: Text = orders
  for at, flaw in Flaw.all {
    if picked == at or picked == Flaw.all.size { text = text.replace(flaw.cell, flaw.spoiled) }
  }

  left = each(Counting {}, sum_of("net"))
  var setup = setup_counting(left, Counting {}), unfinished = List<Text>()
  limits = each([none, none], [some(""), some("5")], [some("5,0"), some("")])
  for side in Side.all {
    number = limits[Int(side)] else continue
    setup.add_filter(["gross", "net"][Int(side)])
    set_filter(edit setup, setup.filters.size, side, Entry { operator: :at_least, number })
    if number != "5" {
      unfinished.push(["   Finance: Filter on gross", "   Sales: Filter on net"][Int(side)])
    }
  }

  tab = open_with(setup, text)
  lines = copied_walk(tab).lines().map(line => Text(line))
  ending = lines[lines.find_where(line => line.starts_with("Warning: ")) else lines.size..]
  expect ending.filter(line => not line.starts_with(" ")).sorted()
    == hints(tab).map(hint => "Warning: {hint}").sorted()
  expect ending.filter(line => line.starts_with(" ")) == unfinished
}

test "the definition can be copied once it's agreed" {
  tab = open_counts()
  tab.click("Agreement")
  expect tab.is_disabled("Copy the definition")
  tab.click("All from Sales")
  tab.click("Copy the definition")
  expect tab.copied() == """
    Customers means the number of rows, taking only the rows where:
    - plan is not “canceled”;
    - region is “us”; and
    - the date in ordered is from 1 January 2026 through 31 January 2026.
    """
}

// The download's rows, with bars between their cells.
fn barred_rows(tab: BrowserTab) -> List<Text> {
  csv.rows(downloaded(tab), ',').map(row => row.join("|"))
}

test "the download has every row, with what it adds to each total" {
  rows = barred_rows(open_sums())
  expect rows.size == 10
  expect rows[0].starts_with(
    "Row|Adds to Finance|Adds to Sales|Change|In the walk|Overlap|Finance|Sales|customer|"
  )
  expect rows[1].starts_with("1|90|100|10|Step 4: recounted||Counted|Counted|ann|paid|us|")
  expect rows[4].starts_with(
    "4|60.5|0|-60.5|Step 2: lost, depends on order|Affected by steps 2 and 4|Counted|Left out by region|cy|paid|eu|"
  )
  expect rows[5].starts_with(
    "5|0|20|20|Step 3: gained, depends on order|Affected by steps 1 and 3|"
  )
}

test "a pasted cell can't run as a formula when the download is opened" {
  var setup = Setup {}
  setup.counting.set(:left, Counting { method: :distinct, column: "name" })
  expect barred_rows(open_with(setup, "name\n=1+1"))[1].ends_with("|'=1+1")
}

test "a filter's text is quoted as it was typed, and its case makes no difference" {
  var setup = Setup {}
  setup.add_filter("street")
  set_filter(edit setup, 1, :left, Entry { operator: :contains, text: "Οδος" })
  tab = open_with(setup, "street\nΟδος\nx")
  words = "street contains “Οδος”, in any case"
  expect equation(tab) == "1 + 1 = 2" and tab.is_visible(words)
  expect copied_walk(tab).contains("Finance: {words}\n")

  tab.click("Definitions")
  tab.type("Sales: Filter on street", "contains")
  tab.type("Sales: Filter on street, text", "ΟΔΟΣ")
  expect tab.is_visible("0 differences, over the same 2 rows")
  tab.click("Agreement")
  tab.click("Copy the definition")
  expect tab.copied() is some(definition) and definition.ends_with("\n- {words}.")
}
