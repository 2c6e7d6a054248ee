// "Show figures", from the choice to the copied walk.
import json
import random
import test_tabs { BrowserTab, css, open_tab }
import ./helpers {
  click_example, column, copied_walk, downloaded, equation, keep_only, open_with, paid_only, paste,
  sum_of, totals,
}
import ./rules/amounts { Amount }
import ./rules/setups { Setup }
import ./rules/thresholds { ThresholdEntry }

with test_tabs

const sales = """
  id,plan,region,amount
  a,paid,us,1204300.20
  b,trial,us,310120.10
  c,paid,eu,95210.10
  """

// Both add up amount, and only Finance filters.
fn paid_amounts() -> Setup { paid_only(:left, sum_of("amount"), sum_of("amount")) }

fn open_sales(shown: Str, text: Str = sales) -> BrowserTab {
  var setup = paid_amounts()
  keep_only(edit setup, :right, "region", "us")
  tab = open_with(setup, text)
  tab.type("Show figures", shown)
  tab
}

fn open_whole(paid: Str, trial: Str) -> BrowserTab {
  tab = open_with(paid_amounts(), "plan,amount\npaid,{paid}\ntrial,{trial}")
  tab.type("Show figures", "Whole numbers")
  tab
}

fn note(tab: BrowserTab) -> Text { tab.texts(css(".rounding p")).join("") }

test "the figures are exact at first, and nothing speaks of rounding" {
  tab = open_tab("/")
  expect tab.value("Show figures") == "exact"
  expect tab.texts(css(".rounding option")) == ["Exact", "Whole numbers", "Thousands", "Millions"]
  exact = open_sales("Exact")
  expect equation(exact) == "1,299,510.30 + 310,120.10 − 95,210.10 = 1,514,420.30"
  expect not exact.screen().contains("ound") and not copied_walk(exact).contains("ound")
}

test "the walk is shown in whole numbers" {
  tab = open_sales("Whole numbers")
  expect equation(tab) == "1,299,510 + 310,120 − 95,210 = 1,514,420"
  expect totals(tab) == "1,299,510 +214,910 1,514,420"
  expect note(tab) == "Figures are rounded to whole numbers."
}

test "the walk is shown and copied in thousands" {
  tab = open_sales("Thousands")
  expect equation(tab) == "1,299.5k + 310.1k − 95.2k = 1,514.4k"
  expect totals(tab) == "1,299.5k +214.9k 1,514.4k"
  expect tab.texts(css(".lane-label")) == ["1 gained (+310.1k)", "1 lost (−95.2k)"]
  expect tab.texts(css(".step .change")) == ["+310.1k", "−95.2k"]
  expect tab.texts(css(".running"))[1..] == ["1,299.5k", "1,609.6k", "1,514.4k", "1,514.4k"]
  expect note(tab) == "Figures are rounded to thousands, with one decimal."
  expect copied_walk(tab) == """
    Customers: Finance reports 1,299.5k, and Sales reports 1,514.4k.
    Figures are rounded to thousands, with one decimal.

    1. Filter on plan: +310.1k (1 gained)
       Finance: plan is “paid”
       Sales: plan can be anything

    2. Filter on region: −95.2k (1 lost)
       Finance: region can be anything
       Sales: region is “us”

    1,299.5k + 310.1k − 95.2k = 1,514.4k
    """
}

test "the walk is shown and copied in millions" {
  tab = open_sales("Millions")
  expect equation(tab) == "1.3M + 0.3M − 0.1M = 1.5M" and totals(tab) == "1.3M +0.2M 1.5M"
  lines = copied_walk(tab).lines().map(line => Text(line))
  expect lines[1] == "Figures are rounded to millions, with one decimal." and lines[1] == note(tab)
  expect lines.last() == equation(tab)
}

test "halves go away from zero" {
  expect equation(open_whole("10", "2.50")) == "10 + 3 = 13"
  expect equation(open_whole("-10", "-2.50")) == "−10 − 3 = −13"
}

test "a figure that rounds to zero has no sign" {
  tab = open_whole("10", "-0.20")
  expect equation(tab) == "10 + 0 = 10" and totals(tab) == "10 0 10"
  expect tab.texts(css(".step .change")) == ["0"]
  expect tab.texts(css(".lane-label")) == ["1 gained (0)"]
  tab.type("Show figures", "Thousands")
  expect equation(tab) == "0.0k + 0.0k = 0.0k" and totals(tab) == "0.0k 0.0k 0.0k"
}

test "where the nearest figures wouldn't add up, the change gives way and the page says so" {
  tab = open_whole("10.40", "10.40")
  expect equation(tab) == "10 + 11 = 21" and totals(tab) == "10 +11 21"
  expect tab.texts(css(".step .change")) == ["+11"]
  expect tab.texts(css(".lane-label")) == ["1 gained (+11)"]
  expect note(tab)
    == "Figures are rounded to whole numbers. So that they add up, a last digit is off by one in step 1 and the gap."
  copied = copied_walk(tab)
  expect copied.lines()[1] == note(tab).replace(" and the gap", "")
    and copied.contains("1. Filter on plan: +11 (1 gained)")
  expect copied.ends_with("\n10 + 11 = 21")
}

test "the page says that the gap is off, and the copied walk, which has no gap, doesn't" {
  tab = open_sales("Millions", "plan,region,amount\npaid,us,1200000\ntrial,us,50001\npaid,eu,2")
  rounded = "Figures are rounded to millions, with one decimal."
  expect equation(tab) == "1.2M + 0.1M + 0.0M = 1.3M"
  expect note(tab) == "{rounded} So that they add up, a last digit is off by one in the gap."
  expect copied_walk(tab).lines()[1] == rounded
}

test "counts are rounded too, but not the rows in a label" {
  tab = open_tab("/")
  labels = tab.texts(css(".lane-label"))
  tab.type("Show figures", "Whole numbers")
  expect equation(tab) == "74 + 14 + 4 − 6 + 8 + 3 + 8 = 105"
  tab.type("Show figures", "Thousands")
  expect equation(tab) == "0.1k + 0.0k + 0.0k + 0.0k + 0.0k + 0.0k + 0.0k = 0.1k"
  expect tab.texts(css(".lane-label")) == labels
}

test "the rows, the download and the other tabs stay exact" {
  tab = open_sales("Exact")
  (rows, file) = (tab.texts(css("#rows tbody tr")), downloaded(tab))
  tab.type("Show figures", each("Whole numbers", "Thousands", "Millions"))
  expect column(tab, "Change") == ["+310,120.10", "−95,210.10"]
  expect tab.texts(css("#rows tbody tr")) == rows and downloaded(tab) == file
  for stage in ["Table", "Definitions", "Agreement"] {
    tab.click(stage)
    expect totals(tab) == "1,299,510.30 +214,910.00 1,514,420.30"
    expect not tab.screen().contains("rounded")
  }

  tab.click("All from Finance")
  expect tab.texts(css(".agreed-total")) == ["1,299,510.30"]
}

test "the choice outlasts a reload and clears no agreement, until an example is opened" {
  tab = open_sales("Exact")
  tab.click("Agreement")
  tab.click("All from Finance")
  tab.click("Walk")
  tab.type("Show figures", "Millions")
  tab.reload()
  expect tab.value("Show figures") == "millions" and equation(tab) == "1.3M + 0.3M − 0.1M = 1.5M"
  tab.click("Agreement")
  expect tab.texts(css(".agreed-total")) == ["1,299,510.30"]
  click_example(tab, "Fourth-quarter revenue")
  tab.click("Open the example")
  expect tab.value("Show figures") == "exact" and totals(tab) == "9,581.45 +1,475.55 11,057.00"
}

test "a paste that keeps the definitions, or those that fit, keeps the choice" {
  tab = open_sales("Millions")
  paste(tab, "{sales}\nd,paid,us,1000000")
  tab.click("Walk")
  expect equation(tab) == "2.3M + 0.3M − 0.1M = 2.5M"
  paste(tab, sales.replace("region", "area"), "Keep the clauses that fit this table's columns")
  tab.click("Walk")
  expect equation(tab) == "1.3M + 0.3M = 1.6M"
}

test "any other paste sets it back to Exact" {
  is_over_example = each(false, true)
  tab = if is_over_example { open_tab("/") } else { open_sales("Exact") }
  tab.type("Show figures", "Millions")
  paste(tab, sales, if is_over_example { none } else { some("Keep the two definitions") })
  tab.type("Report B: Way of counting", "Add up a column")
  tab.click("Walk")
  expect tab.value("Show figures") == "exact" and totals(tab) == "3.00 +1,609,627.40 1,609,630.40"
}

test "undo ignores the choice" {
  tab = open_sales("Thousands")
  tab.click("Definitions")
  expect tab.is_disabled("Undo")
  tab.click("Remove Filter on region")
  tab.click("Walk")
  tab.type("Show figures", "Millions")
  tab.click("Definitions")
  tab.click("Undo")
  tab.click("Walk")
  expect equation(tab) == "1.3M + 0.3M − 0.1M = 1.5M"
}

test "another tab follows the choice, and can still undo its own edit" {
  tab = open_sales("Exact")
  tab.click("Definitions")
  tab.click("Remove Filter on region")
  other = open_tab("/")
  other.type("Show figures", "Millions")
  tab.click("Undo")
  tab.click("Walk")
  expect equation(tab) == "1.3M + 0.3M − 0.1M = 1.5M" and equation(other) == equation(tab)
}

test "where there's no walk, nothing is rounded" {
  var setup = Setup { counting: paid_amounts().counting }
  has_too_many = each(false, true)
  if has_too_many {
    setup.threshold.set(:right, ThresholdEntry { column: "id", number: "1" })
    for _ in 0..10 { keep_only(edit setup, :left, "plan", "paid") }
  }

  tab = open_sales("Millions")
  tab.store(:local, "setup", json.encode(setup))
  tab.reload()
  expect totals(tab)
    == if has_too_many {
      "1,299,510.30 +310,120.10 1,609,630.40"
    } else {
      "1,609,630.40 0.00 1,609,630.40"
    }

  expect tab.count(css(".blank")) == 1 and not tab.screen().contains("rounded")
}

// A figure as it's written, counted in its last digit.
fn digits(figure: Str) -> Int {
  var text = figure.replace("−", "-")
  for mark in [",", ".", "k", "M"] { text = text.replace(mark, "") }
  text.to_int() else panic("that's not a figure")
}

// It knows only what a reader of the slide would, and none of the exact amounts.
fn expect_to_add_up(tab: BrowserTab) {
  [start, gap, end] = tab.texts(css(".totals dd")) else panic("there are two totals and a gap")
  expect tab.texts(css(".total .running")) == [start, end]
  (copied, so_far) = (copied_walk(tab), tab.texts(css(".step .running")))
  var reached = digits(start), written = copy start
  for at, change in tab.texts(css(".step .change")) {
    reached += digits(change)
    expect digits(so_far[at]) == reached
    labels = tab.texts(css(".steps > :nth-child({at + 1}) .lane-label:not(.muted)"))
    expect labels.sum(label => digits((label.cut('(').1 else "").cut(')').0)) == digits(change)
    expect copied.contains("{tab.texts(css(".step .title"))[at]}: {change} (")
    written.add(
      if change.strip_prefix("−") is some(fall) {
        " − {fall}"
      } else {
        " + {change.replace("+", "")}"
      }
    )
  }

  expect reached == digits(end) and digits(start) + digits(gap) == digits(end)
  expect equation(tab) == "{written} = {end}" and copied.lines().has(equation(tab))
  expect copied.lines()[0].ends_with(" reports {start}, and Sales reports {end}.")
  expect copied.lines()[1].cut('.').0 == note(tab).cut('.').0
}

test "the figures that are shown add up, and the copied walk has the same ones" {
  set_time_limit(120s)
  var rng = random.new(u64(each(0..30))), text: Text = "plan,region,net,gross"
  scale = [1, 100, 100_000][rng.below(3)]
  for _ in 0..12 {
    (plan, region) = (["paid", "trial"][rng.below(2)], ["us", "eu"][rng.below(2)])
    net = Amount.units((rng.below(80) - 35) * scale * 1000)
    gross = if rng.below(2) == 0 { net } else { Amount.units(rng.below(40) * scale * 1000) }
    text.add("\n{plan},{region},{net},{gross}")
  }

  var setup = Setup {}
  setup.counting.set(:left, sum_of("net"))
  setup.counting.set(:right, sum_of("gross"))
  keep_only(edit setup, :left, "plan", "paid")
  keep_only(edit setup, :right, "region", "us")
  tab = open_with(setup, text)
  for shown in ["Exact", "Whole numbers", "Thousands", "Millions"] {
    tab.type("Show figures", shown)
    expect_to_add_up(tab)
  }
}
