import test_tabs { BrowserTab, css }
import time { Date }
import ../helpers {
  click_example, copied_walk, customers, downloaded, equation, keep_only, open_counts, open_with,
  paid_only, set_filter, sum_of,
}
import ../rules/conditions { Entry }
import ../rules/counting { Counting }
import ../rules/definitions { Period }
import ../rules/pairs { Pair }
import ../rules/setups { Setup }

with test_tabs

test "the notes count the rows that the order matters to, and bring them up" {
  tab = open_counts()
  tab.click("2 rows depend on the order of the steps.")
  expect tab.texts(css("#rows tbody tr > :first-child")) == ["5", "9"]
  tab.click("1 row cancels out.")
  expect tab.texts(css("#rows tbody tr > :first-child")) == ["6"]
}

test "moving a step moves just the rows that depend on the order, and keeps the gap" {
  tab = open_counts()
  tab.focus(css(".steps li:first-child button[aria-label]"))
  for key in ["space", "down", "down", "down", "space"] { tab.press(key) }
  tab.reload()
  expect tab.texts(css(".step .title"))
    == ["1. Filter on region", "2. Date column", "3. Way of counting", "4. Filter on plan"]
  expect tab.texts(css(".lane-label"))
    == ["1 lost", "1 lost", "1 gained", "1 gained", "2 gained, depends on order"]
  expect equation(tab) == "3 − 1 − 1 + 1 + 3 = 5"
}

test "a walk whose order doesn't matter says so" {
  var setup = Setup { counting: Pair { left: customers, right: Counting {} } }
  setup.date_column.set(:left, "paid")
  tab = open_with(setup)
  expect tab.texts(css(".note"))
    == ["No step depends on the order. Each would move the same rows wherever it came."]
}

const plans = "plan,net,gross\npaid,5,8\ntrial,60,100\ntrial,20,20"

fn marked_rows(tab: BrowserTab) -> List<Text> {
  tab.texts(css("#rows tr:has(.checks, .crosshatch, .grid) > :first-child"))
}

test "a gained row that the two sums value differently is marked, wherever it's shown" {
  tab = open_with(paid_only(:left, sum_of("net"), sum_of("gross")), plans)
  expect equation(tab) == "5 + 120 + 3 = 128"
  expect tab.texts(css(".lane-label"))
    == ["1 gained (+20)", "1 gained, depends on order (+100)", "1 recounted (+3)"]
  expect tab.texts(css(".verdict"))
    == ["Step 2: recounted", "Step 1: gained, depends on order", "Step 1: gained"]
  expect tab.texts(css(".overlap")) == ["Affected by steps 1 and 2"] and marked_rows(tab) == ["2"]

  expect copied_walk(tab).contains("1. Filter on plan: +120 (1 gained; 1 gained, depends on order)")
  expect downloaded(tab)
    .contains(`2,0,100,100,"Step 1: gained, depends on order",Affected by steps 1 and 2,`)
}

test "such a row stays with its filter when the steps are swapped, and stays marked" {
  setup = Setup { ..paid_only(:left, sum_of("net"), sum_of("gross")), order: [:counting] }
  tab = open_with(setup, plans)
  expect equation(tab) == "5 + 3 + 120 = 128"
  expect tab.texts(css(".verdict"))
    == ["Step 1: recounted", "Step 2: gained, depends on order", "Step 2: gained"]
  expect tab.has_text(css(".note"), "How much of its amount each difference explains depends on")
}

test "a lost row that the two sums value differently is marked" {
  tab = open_with(paid_only(:right, sum_of("net"), sum_of("gross")), plans)
  expect equation(tab) == "85 − 80 + 3 = 8"
  expect tab.texts(css(".verdict"))
    == ["Step 2: recounted", "Step 1: lost, depends on order", "Step 1: lost"]
  expect tab.texts(css(".row-change")) == ["+3", "−60", "−20"]
}

test "against a count, a row is marked unless its amount is 1" {
  setup = paid_only(:left, Counting {}, sum_of("seats"))
  tab = open_with(setup, "plan,seats\npaid,1\ntrial,1\ntrial,4")
  expect equation(tab) == "1 + 5 + 0 = 6"
  expect marked_rows(tab) == ["3"]
}

test "the revenue example marks the discounted rows that only one report has" {
  tab = test_tabs.open_tab("/")
  click_example(tab, "Fourth-quarter revenue")
  expect equation(tab) == "9,581.45 + 1,622.00 − 631.80 + 107.35 + 378.00 = 11,057.00"
  expect tab.texts(css(".note .link"))
    == ["12 rows depend on the order of the steps.", "1 row cancels out."]
}

test "a recounted row that the dates affect too is marked, wherever it's shown" {
  setup = Setup {
    date_column: Pair { left: "paid", right: "ordered" },
    period: Pair {
      left: Period { from: Date.of(2026, 2, 1) },
      right: Period { from: Date.of(2026, 1, 1) },
    },
    counting: Pair { left: sum_of("net"), right: sum_of("gross") },
  }

  // Dated by its order, row 1 is outside Finance's period.
  tab = open_with(
    setup,
    "ordered,paid,net,gross\n2026-01-30,2026-02-02,60,100\n2026-02-02,2026-02-02,5,8",
  )
  expect equation(tab) == "65 + 0 + 0 + 43 = 108"
  expect tab.texts(css(".lane-label"))
    == ["no rows move", "no rows move", "1 recounted (+3)", "1 recounted, depends on order (+40)"]
  expect tab.texts(css(".overlap")) == ["Affected by steps 1, 2 and 3"]
  expect marked_rows(tab) == ["1"]
  expect tab.texts(css(".note .link")) == ["1 row depends on the order of the steps."]
}

test "a customer who's recounted is marked if each report finds her on a different row" {
  var setup = paid_only(:left, Counting { method: :distinct, column: "id" }, sum_of("seats"))
  setup.add_filter("region")
  set_filter(edit setup, 2, :right, Entry { operator: :one_of, values: ["us"] })
  tab = open_with(setup, "id,plan,region,seats\nann,trial,us,4\nann,paid,eu,2")
  expect tab.texts(css(".verdict")) == ["Step 3: recounted, depends on order"]
  expect tab.texts(css(".overlap")) == ["Affected by steps 1, 2 and 3"]
}

test "a row that cancels out names the way of counting, if the two sums value it differently" {
  (gross, steps) = each(("100", "1, 2 and 3"), ("90", "1 and 2"))
  var setup = paid_only(:left, sum_of("net"), sum_of("gross"))
  keep_only(edit setup, :right, "region", "us")
  tab = open_with(setup, "id,plan,region,net,gross\na,paid,us,10,10\nb,trial,eu,90,{gross}")
  expect equation(tab) == "10 + 0 + 0 + 0 = 10"
  tab.click("1 row cancels out.")
  expect tab.texts(css(".overlap")) == ["Affected by steps {steps}"]
  expect downloaded(tab).contains("Affected by steps {steps}")

  also = "   This difference also affects 1 row that cancels out."
  paragraphs = copied_walk(tab).split_text("\n\n").list()
  expect paragraphs[1..4].map(words => words.ends_with(also)) == [true, true, gross == "100"]
}
