import test_tabs { css }
import ../helpers { click_example, equation, open_counts, open_sums, open_with, orders }
import ../rules/setups { Setup }

with test_tabs

test "each step shows its wordings, its rows, its change and the total so far" {
  tab = open_counts()
  expect tab.texts(css(".step .title"))
    == ["1. Filter on plan", "2. Filter on region", "3. Date column", "4. Way of counting"]
  expect tab.texts(css(".step .phrase"))[..2] == ["plan is “paid”", "plan is not “canceled”"]
  expect tab.texts(css(".lane-label")) == [
    "1 gained",
    "1 lost",
    "1 lost",
    "1 gained, depends on order",
    "1 gained",
    "1 gained, depends on order",
  ]
  expect tab.texts(css(".step .change")) == ["+1", "−1", "0", "+2"]
  expect tab.texts(css(".running"))[1..] == ["3", "4", "3", "3", "5", "5"]
  expect equation(tab) == "3 + 1 − 1 + 0 + 2 = 5"
}

test "sums show each part's amount, and a refund that's gained lowers the total" {
  tab = open_sums()
  expect tab.texts(css(".lane-label")) == [
    "2 gained, depends on order (−3.00)",
    "1 lost, depends on order (−60.50)",
    "1 lost, depends on order (−25.00)",
    "1 gained, depends on order (+20.00)",
    "1 recounted (+10.00)",
  ]
  expect equation(tab) == "225.50 − 3.00 − 60.50 − 5.00 + 10.00 = 167.00"
}

test "each bar is drawn from the total before it to the total after it" {
  tab = open_counts()
  tab.resize(1300, 900)
  totals = tab.bounding_boxes(css(".total-bar"))
  three = totals[0].x + totals[0].width
  unit = (totals[1].width - totals[0].width) / 2.0
  drawn = tab.bounding_boxes(css(".lane .bar")).map(bar => {
    ((3.0 + (bar.x - three) / unit).to_fixed(1), (bar.width / unit).to_fixed(1))
  })

  expect drawn.map(((from, width)) => "{from}+{width}")
    == ["3.0+1.0", "3.0+1.0", "2.0+1.0", "2.0+1.0", "3.0+1.0", "4.0+1.0"]

  threads = tab.bounding_boxes(css(".step .thread"))
  expect threads.map(thread => (3.0 + (thread.x - three) / unit).to_fixed(1)).join(" ")
    == "3.0 4.0 4.0 3.0 3.0 3.0 3.0 5.0"
}

test "every bar has the pattern that the legend gives its label" {
  // These two are worth the same to both reports, so they're lost and gained with no mark.
  more = "hal,paid,eu,2026-01-08,2026-01-08,7,7\nivy,trial,us,2026-01-08,2026-01-08,3,3"
  tab = open_sums("{orders}\n{more}")
  for (pattern, label) in [
    ("stripes", "lost"),
    ("crosshatch", "lost, depends on order"),
    ("rules", "recounted"),
    ("dots", "gained"),
    ("checks", "gained, depends on order"),
  ] {
    expect tab.texts(css(".legend li:has(.{pattern})")) == [label]
    labels = tab.texts(css(".lane:has(.{pattern}) .lane-label"))
    expect not labels.is_empty() and labels.all(text => text.contains(" {label} ("))
  }
}

test "a difference that moves no rows says so" {
  var setup = Setup {}
  setup.date_column.set(:left, "paid")
  tab = open_with(setup)
  expect tab.texts(css(".lane-label")) == ["no rows move"]
  expect equation(tab) == "9 + 0 = 9"
}

fn expect_room_for_labels(tab: test_tabs.BrowserTab) {
  for width in [1280, 1000] {
    tab.resize(width, 900)
    figures = tab.bounding_boxes(css(".step .change"))[0].x
    for label in tab.bounding_boxes(css(".lane-label")) {
      expect label.height < 16.0 and label.x + label.width <= figures
    }

    expect not tab.overflows_horizontally(css("html"))
  }
}

test "every label in the revenue example has a line to itself" {
  tab = test_tabs.open_tab("/")
  click_example(tab, "Fourth-quarter revenue")
  expect tab.texts(css(".lane-label")).has("8 gained, depends on order (+512.00)")
  expect_room_for_labels(tab)
}

test "a label in the millions has room too, at the far end of the chart" {
  tab = open_sums(orders.replace(",20,20", ",12345678.91,20"))
  expect tab.texts(css(".lane-label")).has("1 gained, depends on order (+12,345,678.91)")
  expect_room_for_labels(tab)
}
