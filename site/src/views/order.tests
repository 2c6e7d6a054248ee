import test_tabs { css }
import ../helpers { open_counts, open_with }
import ../rules/counting { Counting }
import ../rules/pairs { Pair }
import ../rules/setups { Setup }

with test_tabs

test "the notes count the rows that the order matters to, and bring them up" {
  tab = open_counts()
  tab.click("2 rows depend on the order of the steps.")
  expect tab.texts(css("#rows tbody tr > :first-child")) == ["5", "9"]
  tab.click("1 row cancels out.")
  expect tab.texts(css("#rows tbody tr > :first-child")) == ["6"]
}

test "moving a step moves just the rows that depend on the order, and keeps the gap" {
  tab = open_counts()
  tab.focus(css(".steps li:first-child button[aria-label]"))
  for key in ["space", "down", "down", "down", "space"] { tab.press(key) }
  tab.reload()
  expect tab.texts(css(".step .title"))
    == ["1. Filter on region", "2. Date column", "3. Way of counting", "4. Filter on plan"]
  expect tab.texts(css(".lane-label"))
    == ["1 lost", "1 lost", "1 gained", "1 gained", "2 gained, depends on order"]
  expect tab.texts(css(".equation")) == ["3 − 1 − 1 + 1 + 3 = 5"]
}

test "a walk whose order doesn't matter says so" {
  var setup = Setup { counting: Pair { left: helpers.customers, right: Counting {} } }
  setup.date_column.set(:left, "paid")
  tab = open_with(setup)
  expect tab.texts(css(".note"))
    == ["No step depends on the order. Each would move the same rows wherever it came."]
}
