import ../helpers { keep_only }
import ./counting { Counting }
import ./pairs { Pair }

type Tenths = Int where -30 <= it <= 30

// The nearest whole number, with halves away from zero.
fn nearest(amount: Amount) -> Int {
  (amount.units + if amount < 0 { -5000 } else { 5000 }) / 10_000
}

test "the memo says that a last digit is off in just the figures of its own that are" (
  rows: [(Bool, Bool, Tenths, Tenths?); 6],
) {
  lines = rows.map(((is_paid, is_us, net, gross)) => {
    "{is_paid},{is_us},{Amount.units(net * 1000)},{Amount.units((gross else net) * 1000)}"
  })

  sheet = Sheet.read("paid,us,net,gross\n{lines.join("\n")}")
  var setup = Setup {
    counting: Pair {
      left: Counting { method: :sum, column: "net" },
      right: Counting { method: :sum, column: "gross" },
    },
  }

  keep_only(edit setup, :left, "paid", "true")
  keep_only(edit setup, :right, "us", "true")
  found = Comparison(setup, sheet)
  outcomes = List.filled_by(rows.size, row => ledger.outcome(found, row))
  text = memo(found, outcomes, setup, Names {}, sheet, Figures(found.walk, :whole, 0))

  // Besides the totals, which are the nearest, its only figures are the changes.
  var off = List<Text>()
  for at, step in found.walk.steps {
    heading = text.split_text("\n\n").list()[at + 1]
    change = (heading.cut_text(": ").1 else "").cut(' ').0.replace("−", "-").to_int()
    expect change is not none
    if change != nearest(step.change()) { off.push("step {at + 1}") }
  }

  expect text.lines()[1].cut_text(" is off by one in ").1
    == if off.is_empty() { none } else { some("{wording.list(off, "and")}.") }
}
