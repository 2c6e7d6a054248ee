import ./amounts { Amount }
import ./walks { Share }

// One row stays. Each step gains a row of its first amount, and a marked one of any second.
fn walk_of(stays: Amount, steps: [List<Amount>]) -> Walk {
  var shares: List<Share> = [Share { left: stays, right: stays }]
  for step, gained in steps {
    for at, right in gained {
      shares.push(Share { left: 0, right, step, depends_on_order: at > 0 })
    }
  }

  Walk(shares, steps.size)
}

// The first total, each step's bars, change and total so far, and the gap.
fn in_whole_numbers(stays: Amount, steps: List<List<Amount>>) -> Text {
  shown = Figures(walk_of(stays, steps), :whole, 0)
  lines = shown.steps.map(step => {
    "[{step.bars.map(bar => "{bar}").join(" ")}] {step.change} {step.after}"
  })

  "{shown.start}; {lines.join("; ")}; gap {shown.gap()}"
}

test in_whole_numbers {
  10, [[2.5], []]          => "10; [3] 3 13; [] 0 13; gap 3"
  -10, [[-2.5]]            => "-10; [-3] -3 -13; gap -3"
  10.4, [[10.4]]           => "10; [11] 11 21; gap 11"
  10, [[-2.5]]             => "10; [-2] -2 8; gap -2"
  -0.5, [[1]]              => "-1; [2] 2 1; gap 2"
  0, [[0.4], [0.4], [0.4]] => "0; [0] 0 0; [1] 1 1; [0] 0 1; gap 1"
  0, [[1.4, 1.4]]          => "0; [1 2] 3 3; gap 3"
  0.4, [[1.3, -1.3]]       => "0; [1 -1] 0 0; gap 0"
}

fn noted(stays: Amount, steps: List<List<Amount>>, labels_have_amounts: Bool) -> Text? {
  walk = walk_of(stays, steps)
  Figures(walk, :whole, 0).note(walk, shows_bars: labels_have_amounts, shows_gap: true)
}

test "the note says where a figure that's shown isn't the nearest" {
  rounded = "Figures are rounded to whole numbers."
  off = "{rounded} So that they add up, a last digit is off by one in"
  expect noted(10, [[2.5]], true) == rounded
  expect noted(10.4, [[5], [10.4]], true) == "{off} step 2 and the gap."
  expect noted(0.4, [[0.4], [-0.4]], false) == "{off} step 1 and step 2."
  expect noted(0.3, [[0.6], [0.7]], false) == "{off} the gap."
  expect noted(0, [[1.4, 1.4]], true) == "{off} step 1."
  expect noted(0, [[1.4, 1.4]], false) == rounded
}

test "exact figures have no note" {
  walk = walk_of(10.4, [[10.4]])
  expect Figures(walk, :exact, 2).note(walk, shows_bars: true, shows_gap: true) is none
}
