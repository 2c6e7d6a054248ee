// The same rows, pasted in different orders, have to tell the same story.
import test_tabs { css }
import ./helpers { copied_walk, keep_only, open_with, totals }
import ./rules/counting { Counting }
import ./rules/examples { Example }
import ./rules/pairs { Pair }
import ./rules/setups { Setup }

with test_tabs

data Story { totals: Text, bars: List<Text>, notes: List<Text>, copied: Text }

fn story_of(setup: Setup, header: Str, rows: [Text]) -> Story {
  tab = open_with(setup, "{header}\n{rows.join("\n")}")
  story = Story {
    totals: totals(tab),
    bars: tab.texts(css(".lane-label")),
    notes: tab.texts(css(".note .link")),
    copied: copied_walk(tab),
  }

  tab.close()
  story
}

fn six_orders(a: Text, b: Text, c: Text) -> List<List<Text>> {
  [[a, b, c], [a, c, b], [b, a, c], [b, c, a], [c, a, b], [c, b, a]]
}

fn ids_against_emails() -> Setup {
  Setup {
    counting: Pair {
      left: Counting { method: :distinct, column: "id" },
      right: Counting { method: :distinct, column: "email" },
    },
  }
}

test "the same difference is blamed in every order of the rows" {
  var setup = ids_against_emails()
  keep_only(edit setup, :left, "plan", "paid")
  stories = six_orders("ann,x,paid", "ann,y,trial", "bo,y,trial")
    .map(rows => story_of(setup, "id,email,plan", rows))
  expect stories[0].totals == "1 +1 2"
  expect stories[0].copied.contains("\n1 + 0 + 1 = 2")
  for story in stories { expect story == stories[0] }
}

test "ids that share emails give the same bars in every order of the rows" {
  for rows in six_orders("a,x", "a,y", "b,x") {
    story = story_of(ids_against_emails(), "id,email", rows)
    expect story.totals == "2 0 2" and story.bars == ["1 lost", "1 gained"]
  }
}

test "the example is the same when it's reversed, or sorted by status" {
  setup = Example.customers.setup()
  lines = examples.orders.lines().map(line => Text(line))
  (header, rows) = (lines[0], lines[1..])
  given = story_of(setup, header, rows)
  expect given.totals == "74 +31 105" and given.notes.size == 2
  expect story_of(setup, header, rows.reversed()) == given
  expect story_of(setup, header, rows.sorted_by(row => Text(row.split(',').list()[2]))) == given
}
