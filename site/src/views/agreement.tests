import test_tabs { css }
import ../helpers { choose, hints, open_counts, open_with }
import ../rules/setups { Setup }

with test_tabs

test "a side for each difference gives a definition in plain words, and its total" {
  tab = open_counts()
  tab.click("Agreement")
  expect tab.is_visible("4 differences have no side chosen yet.")
  for phrase in ["plan is not “canceled”", "region can be anything", "dated by ordered"] {
    choose(tab, phrase)
  }

  expect tab.count(css(".agreed-total")) == 0
    and tab.texts(css(".would")) == ["would give 5", "would give 7"]

  choose(tab, "the number of different customer values")
  tab.reload()
  tab.click("Agreement")
  expect tab.texts(css("blockquote li")) == [
    "plan is not “canceled”; and",
    "the date in ordered is from 1 January 2026 through 31 January 2026.",
  ]
  expect tab.texts(css(".agreed-total")) == ["5"]
  expect tab.is_visible("That's 2 above Finance, and the same as Sales.")
  expect hints(tab) == ["This mix keeps 1 row that both reports leave out."]
  expect tab.texts(css(".would"))
    == ["would give 2", "would give 3", "would give 5", "would give 7"]
}

test "a choice is shown by a radio button and a word, and all can be made or cleared at once" {
  tab = open_counts()
  tab.click("Agreement")
  tab.click("All from Finance")
  expect tab.is_visible("That's the same as Finance, and 2 below Sales.")
  expect tab.texts(css(".wording:has(:checked):has(.tag) .name")) == List.filled(4, Text("Finance"))
  tab.click("Clear the choices")
  expect tab.count(css(":checked")) == 0 and tab.is_visible("The definition so far")
}

test "a clause that's reworded after it was agreed has to be chosen again" {
  tab = open_counts()
  tab.click("Agreement")
  tab.click("All from Sales")
  tab.click("Definitions")
  tab.type("Sales: Filter on region", "is not blank")
  tab.click("Agreement")
  expect tab.is_visible("1 difference has no side chosen yet.")
}

test "two definitions that are the same are agreed already" {
  tab = open_with(Setup {})
  tab.click("Agreement")
  expect tab.is_visible("Customers means the number of rows, in the whole table.")
  expect tab.texts(css(".agreed-total")) == ["9"]
}
