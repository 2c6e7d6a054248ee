// Compares the walk with the slow model in model.tests.
import random
import time { Date }
import ../helpers { set_filter }
import ./conditions { Entry }
import ./counting { Counting }
import ./definitions { Period }
import ./ledger
import ./model { World }
import ./thresholds { ThresholdEntry }

pub fn compared(world: World, take order: List<Clause> = []) -> Comparison {
  Comparison(Setup { ..world.setup(), order }, world.sheet())
}

test "the walk runs between the model's totals" (world: World) {
  walk = compared(world).walk
  expect walk.start.units == world.total(world.choices(:left)) * 10_000
  expect walk.end.units == world.total(world.choices(:right)) * 10_000
  expect walk.start + walk.steps.sum(step => step.parts.sum(part => part.amount)) == walk.end
}

test "if both sides count alike, the steps hold just what one side lacks" (any_world: World) {
  world = World { ..any_world, counts_alike: true }
  (left, right) = (world.counted(world.choices(:left)), world.counted(world.choices(:right)))
  parts = compared(world).walk.steps.flat_map(step => step.parts)
  for movement in walks.Movement.all {
    expect parts.filter(part => part.kind.movement == movement).sum(part => part.rows)
      == match movement {
        :lost => left.count((name, _) => not right.has(name))
        :gained => right.count((name, _) => not left.has(name))
        :recounted => 0
      }
  }
}

fn Comparison.clause_of(self, row: Size) -> Clause? { @differences[try @walk.shares[row].step] }

pub fn ranked(ranks: [u8; 7]) -> List<Clause> {
  model.clauses.sorted_by(clause => ranks[model.clauses.find(clause) else 0])
}

test "each thing that's counted has the row that the model picks to stand for it" (world: World) {
  (runs, expected) = (compared(world).runs, world.carriers())
  for side in Side.all {
    expect runs.on(side).carriers.sorted() == expected.on(side).values().sorted()
  }
}

test "in any order, a row's step is the last that changes whether it counts" (
  world: World,
  ranks: [u8; 7],
) {
  order = ranked(ranks)
  found = compared(world, order)
  carriers = world.carriers()
  stops = List.filled_by(8, taken => {
    sides = model.clauses.map(clause => Side.all[Int(order[..taken].has(clause))])
    world.added(sides, carriers)
  })

  for row in 0..world.rows.size {
    (left, right) = (stops[0][row], stops[7][row])
    var last: Clause? = none
    for at, clause in order {
      if (stops[at][row] == 0) != (stops[at + 1][row] == 0) { last = clause }
    }

    if left == right {
      expect found.clause_of(row) is none
    } else if left != 0 and right != 0 {
      expect found.clause_of(row) == Clause.counting
    } else {
      expect found.clause_of(row) == last
    }
  }
}

test "a row that isn't marked keeps its step in any order" (world: World, ranks: [u8; 7]) {
  usual = compared(world)
  shuffled = compared(world, ranked(ranks))
  for row, share in usual.walk.shares {
    expect shuffled.walk.shares[row].depends_on_order == share.depends_on_order
    expect shuffled.walk.shares[row].change() == share.change()
    if not share.depends_on_order { expect shuffled.clause_of(row) == usual.clause_of(row) }
  }
}

test "a row names the clauses that can change what it adds, and is marked if it moves by several" (
  world: World,
) {
  found = compared(world)
  carriers = world.carriers()
  mixes = List.filled_by(128, bits => {
    world.added(List.filled_by(7, place => Side.all[(bits >> place) & 1]), carriers)
  })

  for row, share in found.walk.shares {
    (left, right) = (mixes[0][row], mixes[127][row])
    expect share.left.units == left * 10_000 and share.right.units == right * 10_000

    added = mixes.map(mix => mix[row])
    var affecting = List<Clause>()
    for place, clause in model.clauses {
      if any bits in 0..128 { added[bits] != added[bits ^ (1 << place)] } { affecting.push(clause) }
    }

    expect found.causes[row].map(step => found.differences[step]) == affecting
    expect share.depends_on_order == (left != right and affecting.size > 1)
  }
}

table clause_for(refusal: verdicts.Refusal) -> Clause {
  :filter(id) => :filter(id)
  :period     => :period
}

test "a row is said to be left out by just the clauses that refuse it" (world: World, side: Side) {
  found = compared(world)
  for at, row in world.rows {
    refusals = world.refusals(row, world.choices(side))
    standing = ledger.standing(found, at, side)
    match standing {
      :left_out(by) => expect by.map(clause_for) == refusals and not refusals.is_empty()
      :missed(_, _) => expect refusals == [Clause.threshold]
      :counted_through(_) => expect not refusals.is_empty() and not refusals.has(:threshold)
      else => expect refusals.is_empty()
    }

    if standing is :counted_through(other) | :missed(_, some(other)) {
      expect world.refusals(world.rows[other], world.choices(side)).is_empty()
    }
  }
}

test "the list of rows shows a row under one step at most" (world: World) {
  found = compared(world)
  outcomes = List.filled_by(world.rows.size, row => ledger.outcome(found, row))
  listed = found.differences.map(clause => ledger.select(found, outcomes, :step(clause)))
  expect listed.flat_map(rows => rows).sorted() == ledger.select(found, outcomes, :moved)
  for at, rows in listed {
    expect rows.sum(row => found.walk.shares[row].change()) == found.walk.steps[at].change()
  }

  expect ledger.select(found, outcomes, :order_dependent).size
    == found.walk.shares.count(share => share.depends_on_order)
}

fn compared_by(left: Counting, right: Counting) -> Comparison {
  sheet = Sheet.read(
    "id,plan,region,gross,net\nann,paid,us,10,8\nann,paid,us,5,5\nbo,trial,us,4,3\ncy,trial,eu,7,6"
  )
  var setup = Setup { counting: Pair { left, right } }
  setup.add_filter("plan")
  setup.add_filter("region")
  set_filter(edit setup, 1, :left, Entry { operator: :one_of, values: ["paid"] })
  set_filter(edit setup, 2, :left, Entry { operator: :one_of, values: ["us"] })
  Comparison(setup, sheet)
}

test "a repeat is gained by counting rows, and a row that two filters refuse is gained once" {
  found = compared_by(Counting { method: :distinct, column: "id" }, Counting {})
  expect found.walk.shares == [
    Share { left: 1, right: 1 },
    Share { left: 0, right: 1, step: 2 },
    Share { left: 0, right: 1, step: 0 },
    Share { left: 0, right: 1, step: 1, depends_on_order: true },
  ]
  expect found.causes[3] == [0, 1]
}

test "a row that one report has is gained at that report's amount" {
  found = compared_by(
    Counting { method: :sum, column: "gross" },
    Counting { method: :sum, column: "net" },
  )
  expect found.walk.steps.map(step => step.change()) == [3, 6, -2]
}

test "if only one report ignores case, one spelling is lost, and a Total line is like any row" {
  counting = Pair {
    left: Counting { method: :distinct, column: "id" },
    right: Counting { method: :distinct_any_case, column: "id" },
  }

  expect Comparison(Setup { counting }, Sheet.read("id\nann\nANN\nTotal")).walk.shares == [
    Share { left: 1, right: 0, step: 0 },
    Share { left: 1, right: 1 },
    Share { left: 1, right: 1 },
  ]
}

// A few customers with many rows each, under as many tangled filters as the page allows, is a
// hard case for finding a row's causes.
test "the most filters there can be are walked, and add up" {
  var rng = random.new(7), setup = Setup {}
  var text = "customer,day,other day"
  for at in 0..setups.max_filters {
    text.add(",tag{at}")
    setup.add_filter("tag{at}")
    set_filter(edit setup, at + 1, Side.all[at % 2], Entry { operator: :none_of, values: ["0"] })
  }

  for _ in 0..3000 {
    text.add("\nc{rng.below(5)},2026-01-0{1 + rng.below(9)},2026-01-0{1 + rng.below(9)}")
    for _ in 0..setups.max_filters { text.add(",{rng.below(2)}") }
  }

  setup.date_column = Pair { left: "day", right: "other day" }
  setup.period.set(:left, Period { from: Date.of(2026, 1, 5) })
  setup.counting.set(:left, Counting { method: :distinct, column: "customer" })
  sheet = Sheet.read(text)
  walk = Comparison(setup, sheet).walk
  expect walk.steps.size == 27
  expect walk.start + walk.steps.sum(step => step.change()) == setup.definition(:right).total(sheet)
}

// Each side of every filter refuses a different tag, so that few of a value's rows are alike.
fn walk_tangled(
  rows: Int,
  filters: Int,
  values: Int,
  tags: Int,
  threshold: ThresholdEntry? = none,
) {
  var rng = random.new(7), text = "value"
  var setup = Setup { counting: pairs.both(Counting { method: :distinct, column: "value" }) }
  setup.threshold.set(:right, threshold)
  for at in 0..filters {
    text.add(",tag{at}")
    setup.add_filter("tag{at}")
    for side in Side.all {
      set_filter(edit setup, at + 1, side, Entry { operator: :none_of, values: ["{Int(side)}"] })
    }
  }

  for _ in 0..rows {
    text.add("\nv{rng.below(values)}")
    for _ in 0..filters { text.add(",{rng.below(tags)}") }
  }

  sheet = Sheet.read(text)
  walk = Comparison(setup, sheet).walk
  expect walk.steps.size == filters + Int(threshold is not none)
  expect walk.start + walk.steps.sum(step => step.change()) == setup.definition(:right).total(sheet)
}

test "one value with 50,000 rows is walked in good time" { walk_tangled(50_000, 12, 1, 3) }

test "a table is walked in good time, however its rows are shared among its values" {
  (filters, values, tags) = each((16, 1, 3), (24, 3, 5), (16, 40, 5), (24, 4000, 10))
  walk_tangled(20_000, filters, values, tags)
}

test "seven differences with a threshold are walked over 50,000 rows of 12,000 customers" {
  walk_tangled(50_000, 6, 12_000, 8, threshold: ThresholdEntry { column: "value", number: "2" })
}
