import csv
import test_tabs { BrowserTab }
import ../helpers { open_counts, open_sums, open_with }
import ../rules/counting { Counting }
import ../rules/setups { Setup }

with test_tabs

test "the walk is copied as a memo" {
  tab = open_counts()
  tab.click("Copy the walk as text")
  expect tab.copied() == """
    Customers: Finance reports 3, and Sales reports 5.

    1. Filter on plan: +1 (1 gained)
       Finance: plan is “paid”
       Sales: plan is not “canceled”

    2. Filter on region: −1 (1 lost)
       Finance: region can be anything
       Sales: region is “us”

    3. Date column: 0 (1 lost; 1 gained, depends on order)
       Finance: dated by paid
       Sales: dated by ordered

    4. Way of counting: +2 (1 gained; 1 gained, depends on order)
       Finance: the number of different customer values
       Sales: the number of rows

    3 + 1 − 1 + 0 + 2 = 5
    A row that depends on order is affected by several differences. It's counted once, at one step, but how much of its amount each difference explains depends on the order of the steps.
    """
}

test "the definition can be copied once it's agreed" {
  tab = open_counts()
  tab.click("Agreement")
  expect tab.is_disabled("Copy the definition")
  tab.click("All from Sales")
  tab.click("Copy the definition")
  expect tab.copied() == """
    Customers means the number of rows, taking only the rows where:
    - plan is not “canceled”;
    - region is “us”; and
    - the date in ordered is from 1 January 2026 through 31 January 2026.
    """
}

// The downloaded file's rows, with bars between their cells.
fn downloaded(tab: BrowserTab) -> List<Text> {
  tab.click("Download every row")
  csv.rows(tab.downloads()[0].text(), ',').map(row => row.join("|"))
}

test "the download has every row, with what it adds to each total" {
  rows = downloaded(open_sums())
  expect rows.size == 10
  expect rows[0].starts_with(
    "Row|Adds to Finance|Adds to Sales|Change|In the walk|Overlap|Finance|Sales|customer|"
  )
  expect rows[1].starts_with("1|90|100|10|Step 4: recounted||Counted|Counted|ann|paid|us|")
  expect rows[4].starts_with(
    "4|60.5|0|-60.5|Step 2: lost, depends on order|Affected by steps 2 and 4|Counted|Left out by region|cy|paid|eu|"
  )
  expect rows[5].starts_with(
    "5|0|20|20|Step 3: gained, depends on order|Affected by steps 1 and 3|"
  )
}

test "a pasted cell can't run as a formula when the download is opened" {
  var setup = Setup {}
  setup.counting.set(:left, Counting { method: :distinct, column: "name" })
  expect downloaded(open_with(setup, "name\n=1+1"))[1].ends_with("|'=1+1")
}
