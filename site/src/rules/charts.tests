import ./comparisons { Comparison }
import ./counting { Counting }
import ./pairs { Pair }
import ./setups { Setup }
import ./sheets { Sheet }
import ./walks { Share }

// One step, which loses one amount and gains another, beside a row that stays.
fn walk_of(stays: Amount, lost: Amount, gained: Amount) -> Walk {
  Walk(
    [
      Share { left: stays, right: stays },
      Share { left: lost, right: 0, step: 0 },
      Share { left: 0, right: gained, step: 0 },
    ],
    1,
  )
}

test "the scale takes in a dip inside a step, and breaks if zero is far away" {
  walk = walk_of(100, 4, 8)
  expect lanes(walk.steps[0]).map(lane => (lane.from, lane.to)) == [(104, 100), (100, 108)]
  scale = Scale(walk)
  expect scale == Scale { low: 98, high: 108 } and scale.is_broken()
  expect scale.bar(104, 100) == Bar { left: 20.0, width: 40.0 }
  expect scale.bar(0, 104) == Bar { left: 0.0, width: 60.0 }
}

test "the scale is whole if zero is near, or inside the walk" {
  expect Scale(walk_of(1, 4, 8)) == Scale { low: 0, high: 9 }
  expect Scale(walk_of(-2, 4, 8)) == Scale { low: -2, high: 6 }
}

test "totals below zero run leftward" {
  scale = Scale(walk_of(-100, 4, 8))
  expect scale.is_broken() and scale.bar(0, -96) == Bar { left: 40.0, width: 60.0 }
}

test "two totals of zero have a scale" {
  expect Scale(Walk([], 0)).bar(0, 0) == Bar { left: 0.0, width: 0.0 }
}

// A column that could add up to more than this is read as text, so no walk is wider.
test "the largest sums there can be are walked and drawn" {
  sheet =
    Sheet.read("up,down,too far\n99999999999999.9999,-100000000000000,100000000000000\n0.0001,0,1")
  expect sheet.names_of(:number) == ["up", "down"]
  sums = Pair {
    left: Counting { method: :sum, column: "up" },
    right: Counting { method: :sum, column: "down" },
  }

  walk = Comparison(Setup { counting: sums }, sheet).walk
  expect walk.steps.map(step => step.change()) == [-200_000_000_000_000]
  expect Scale(walk).bar(walk.start, walk.end) == Bar { left: 0.0, width: 100.0 }
}
