// Compares the walk with a slow model that knows nothing of units, carriers or ways.
import csv
import random
import time { Date }
import ./conditions { Entry }
import ./counting { Counting, Method }
import ./definitions { Period }
import ./exports
import ./wording { Names }

// Few values, so that generated rows share customers and generated filters overlap.
type Few = Int where 0 <= it <= 2
type Name = ann | upper_ann | bo | cy | blank
data Row { names: [Name; 2], tags: [Few; 3], days: [Few?; 2], amounts: [Few; 2] }
data Choices { refused: [Few?; 3], day: Bool, from: Few?, to: Few?, method: Method, second: Bool }
data World { rows: [Row; 7], left: Choices, right: Choices, counts_alike: Bool }

table spelled(name: Name) -> Str {
  :ann       => "ann"
  :upper_ann => "ANN"
  :bo        => "bo"
  :cy        => "cy"
  :blank     => ""
}

fn date_of(day: Few?) -> Date? { Date.of(2026, 1, 1 + try day) }

fn World.sheet(self) -> Sheet {
  var text = "name0,name1,tag0,tag1,tag2,day0,day1,amount0,amount1\n"
  for row in @rows {
    names = row.names.map(name => Text(spelled(name)))
    days = row.days.map(day => if date_of(day) is some(date) { "{date}" } else { "" })
    amounts = row.amounts.map(amount => "{amount * 2 - 2}")
    text.add((names + row.tags.map(tag => "{tag}") + days + amounts).join(",") + "\n")
  }

  Sheet.read(text)
}

fn World.choices(self, side: Side) -> Choices {
  if side == :left { return @left }
  if @counts_alike {
    Choices { ..@right, method: @left.method, second: @left.second }
  } else {
    @right
  }
}

fn World.setup(self) -> Setup {
  var setup = Setup {}
  for tag in 0..3 { setup.add_filter("tag{tag}") }
  for side in Side.all {
    choices = @choices(side)
    for tag, refused in choices.refused {
      if refused is some(value) {
        setup.set_entry(tag + 1, side, Entry { operator: :none_of, values: ["{value}"] })
      }
    }

    setup.date_column.set(side, "day{Int(choices.day)}")
    setup.period.set(side, Period { from: date_of(choices.from), to: date_of(choices.to) })
    column = match choices.method {
      :rows => ""
      :sum => "amount{Int(choices.second)}"
      else => "name{Int(choices.second)}"
    }

    setup.counting.set(side, Counting { method: choices.method, column })
  }

  setup
}

fn is_kept(row: Row, choices: Choices) -> Bool {
  if any tag in 0..3 { choices.refused[tag] == row.tags[tag] } { return false }
  if choices.from is none and choices.to is none { return true }
  row.days[Int(choices.day)] is some(day) and (choices.from else 0) <= day <= (choices.to else 2)
}

// What a definition counts, by name, and how much each of those things adds.
fn counted(rows: [Row], choices: Choices) -> Map<Text, Int> {
  var found = Map<Text, Int>()
  for at, row in rows {
    if not is_kept(row, choices) { continue }
    name = spelled(row.names[Int(choices.second)])
    match choices.method {
      :rows => found["{at}"] = 1
      :sum => found["{at}"] = row.amounts[Int(choices.second)] * 2 - 2
      :distinct => found[name] = 1
      :distinct_any_case => found[name.lower_ascii()] = 1
    }
  }

  found.retain((name, worth) => name != "" and worth != 0)
  found
}

fn World.compared(self, take order: List<Clause> = []) -> Comparison {
  Comparison(Setup { ..@setup(), order }, @sheet())
}

test "the walk runs between the model's totals" (world: World) {
  walk = world.compared().walk
  expect walk.start.units == counted(world.rows, world.choices(:left)).values().sum() * 10_000
  expect walk.end.units == counted(world.rows, world.choices(:right)).values().sum() * 10_000
  expect walk.start + walk.steps.sum(step => step.parts.sum(part => part.amount)) == walk.end
}

test "if both sides count alike, the steps hold just what one side lacks" (any_world: World) {
  world = World { ..any_world, counts_alike: true }
  (left, right) =
    (counted(world.rows, world.choices(:left)), counted(world.rows, world.choices(:right)))
  parts = world.compared().walk.steps.flat_map(step => step.parts)
  for movement in walks.Movement.all {
    expect parts.filter(part => part.kind.movement == movement).sum(part => part.rows)
      == match movement {
        :lost => left.count((name, _) => not right.has(name))
        :gained => right.count((name, _) => not left.has(name))
        :recounted => 0
      }
  }
}

fn Comparison.clause_of(self, row: Size) -> Clause? { @differences[try @walk.shares[row].step] }

test "a row that isn't marked keeps its step in any order" (world: World, ranks: [u8; 6]) {
  usual = world.compared()
  clauses = world.setup().clauses()
  shuffled = world.compared(clauses.sorted_by(clause => ranks[clauses.find(clause) else 0]))
  for row, share in usual.walk.shares {
    expect shuffled.walk.shares[row].depends_on_order == share.depends_on_order
    expect shuffled.walk.shares[row].change() == share.change()
    if not share.depends_on_order { expect shuffled.clause_of(row) == usual.clause_of(row) }
  }
}

// What each row adds when each clause comes from the side that's at its place in `sides`. Which row
// stands for a name is the one thing that the model takes from the code.
fn World.added(self, sides: [Side], runs: Pair<Run>) -> List<Int> {
  from = sides.map(side => @choices(side))
  mix = Choices {
    refused: [from[0].refused[0], from[1].refused[1], from[2].refused[2]],
    day: from[3].day,
    from: from[4].from,
    to: from[4].to,
    method: from[5].method,
    second: from[5].second,
  }

  found = counted(@rows, mix)
  List.filled_by(@rows.size, at => {
    if mix.method is :rows | :sum { return found.get("{at}") else 0 }
    if runs.on(sides[5]).carrier_of(at) != at { return 0 }
    name = spelled(@rows[at].names[Int(mix.second)])
    found.get(if mix.method == :distinct { name } else { name.lower_ascii() }) else 0
  })
}

test "a row in one total is marked just if several clauses can change what it adds" (world: World) {
  found = world.compared()
  clauses = world.setup().clauses()
  mixes = List.filled_by(64, bits => {
    world.added(List.filled_by(6, place => Side.all[(bits >> place) & 1]), found.runs)
  })

  for row, share in found.walk.shares {
    (left, right) = (mixes[0][row], mixes[63][row])
    expect share.left.units == left * 10_000 and share.right.units == right * 10_000
    is_in_one = (left == 0) != (right == 0)
    if not is_in_one { expect not share.depends_on_order }
    if left != right and not is_in_one { continue }

    // A row that doesn't move can only cancel out, which goes by whether it counts at all.
    added = mixes.map(mix => if is_in_one { mix[row] } else { Int(mix[row] != 0) })
    var affecting = List<Clause>()
    for place, clause in clauses {
      if any bits in 0..64 { added[bits] != added[bits ^ (1 << place)] } { affecting.push(clause) }
    }

    expect found.causes[row].map(step => found.differences[step]) == affecting
    expect share.depends_on_order == (is_in_one and affecting.size > 1)
  }
}

// Every row's account in the download, with the cells of a row in place of its number.
fn World.accounts(self) -> List<Text> {
  file = exports.rows_file(@compared(), @setup(), Names {}, @sheet())
  lines = csv.rows(file, ',')[1..]
  accounts = lines.map(line => line[1..].map(cell => {
    (words, some(number)) = cell.cut_text(" row ") else return cell
    "{words} {@rows[(number.to_int() else panic("a row has a number")) - 1]}"
  }))

  accounts.map(account => account.join("|")).sorted()
}

fn World.memo(self) -> Text { exports.memo(@compared(), @setup(), Names {}, 0) }

type Position = Int where 0 <= it < 7

test "sorting the rows changes nothing but their numbers" (
  any_world: World,
  repeated: (Position, Position),
  seed: u64,
) {
  var pasted = copy any_world
  pasted.rows[repeated.0] = any_world.rows[repeated.1]
  var sorted = copy pasted, rng = random.new(seed)
  rng.shuffle(edit sorted.rows)

  expect sorted.compared().walk.steps == pasted.compared().walk.steps
  expect sorted.memo() == pasted.memo()
  expect sorted.accounts() == pasted.accounts()
}

fn compared_by(left: Counting, right: Counting) -> Comparison {
  sheet = Sheet.read(
    "id,plan,region,gross,net\nann,paid,us,10,8\nann,paid,us,5,5\nbo,trial,us,4,3\ncy,trial,eu,7,6"
  )
  var setup = Setup { counting: Pair { left, right } }
  setup.add_filter("plan")
  setup.add_filter("region")
  setup.set_entry(1, :left, Entry { operator: :one_of, values: ["paid"] })
  setup.set_entry(2, :left, Entry { operator: :one_of, values: ["us"] })
  Comparison(setup, sheet)
}

test "a repeat is gained by counting rows, and a row that two filters refuse is gained once" {
  found = compared_by(Counting { method: :distinct, column: "id" }, Counting {})
  expect found.walk.shares == [
    Share { left: 1, right: 1 },
    Share { left: 0, right: 1, step: 2 },
    Share { left: 0, right: 1, step: 0 },
    Share { left: 0, right: 1, step: 1, depends_on_order: true },
  ]
  expect found.causes[3] == [0, 1]
}

test "a row that one report has is gained at that report's amount" {
  found = compared_by(
    Counting { method: :sum, column: "gross" },
    Counting { method: :sum, column: "net" },
  )
  expect found.walk.steps.map(step => step.change()) == [3, 6, -2]
}

// A few customers with many rows each, under as many tangled filters as the page allows, is a
// hard case for finding a row's causes.
test "the most filters there can be are walked, and add up" {
  var rng = random.new(7), setup = Setup {}
  var text = "customer,day,other day"
  for at in 0..setups.max_filters {
    text.add(",tag{at}")
    setup.add_filter("tag{at}")
    setup.set_entry(at + 1, Side.all[at % 2], Entry { operator: :none_of, values: ["0"] })
  }

  for _ in 0..3000 {
    text.add("\nc{rng.below(5)},2026-01-0{1 + rng.below(9)},2026-01-0{1 + rng.below(9)}")
    for _ in 0..setups.max_filters { text.add(",{rng.below(2)}") }
  }

  setup.date_column = Pair { left: "day", right: "other day" }
  setup.period.set(:left, Period { from: Date.of(2026, 1, 5) })
  setup.counting.set(:left, Counting { method: :distinct, column: "customer" })
  sheet = Sheet.read(text)
  walk = Comparison(setup, sheet).walk
  expect walk.steps.size == 27
  expect walk.start + walk.steps.sum(step => step.change()) == setup.definition(:right).total(sheet)
}
