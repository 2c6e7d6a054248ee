// The copied walk and the download, mostly over the generated tables of model.tests.
import random
import ../helpers { keep_only }
import ./comparisons { compared, ranked }
import ./counting { Counting }
import ./model { World }
import ./pairs { Pair }
import ./setups { Clause }

type Tenths = Int where -30 <= it <= 30

// The nearest whole number, with halves away from zero.
fn nearest(amount: Amount) -> Int {
  (amount.units + if amount < 0 { -5000 } else { 5000 }) / 10_000
}

test "the copied walk says that a last digit is off in just the figures of its own that are" (
  rows: [(Bool, Bool, Tenths, Tenths?); 6],
) {
  lines = rows.map(((is_paid, is_us, net, gross)) => {
    "{is_paid},{is_us},{Amount.units(net * 1000)},{Amount.units((gross else net) * 1000)}"
  })

  sheet = Sheet.read("paid,us,net,gross\n{lines.join("\n")}")
  var setup = Setup {
    counting: Pair {
      left: Counting { method: :sum, column: "net" },
      right: Counting { method: :sum, column: "gross" },
    },
  }

  keep_only(edit setup, :left, "paid", "true")
  keep_only(edit setup, :right, "us", "true")
  found = Comparison(setup, sheet)
  outcomes = List.filled_by(rows.size, row => ledger.outcome(found, row))
  text = copied_walk(found, outcomes, setup, Names {}, sheet, Figures(found.walk, :whole, 0))

  // Besides the totals, which are the nearest, its only figures are the changes.
  var off = List<Text>()
  for at, step in found.walk.steps {
    heading = text.split_text("\n\n").list()[at + 1]
    change = (heading.cut_text(": ").1 else "").cut(' ').0.replace("−", "-").to_int()
    expect change is not none
    if change != nearest(step.change()) { off.push("step {at + 1}") }
  }

  expect text.lines()[1].cut_text(" is off by one in ").1
    == if off.is_empty() { none } else { some("{wording.list(off, "and")}.") }
}

fn whole(cell: Str) -> Int { cell.to_int() else panic("the model's amounts are whole") }

test "the download has the measure of just the rows that a threshold leaves out" (
  world: World,
  side: Side,
) {
  lines = csv.rows(rows_file(compared(world), world.setup(), Names {}, world.sheet()), ',')[1..]
  for at, row in world.rows {
    said = lines[at][6 + Int(side)].strip_prefix("Left out by threshold: ")
    expect (said is not none) == world.refusals(row, world.choices(side)).has(:threshold)
    reason = (said else continue).cut('.').0.replace("−", "-")
    measure = world.measure(row, world.choices(side))
    expect reason.words().list().filter_map(word => word.to_int()).first() == measure
    expect reason.contains("no group") == (measure is none)
  }
}

test "the downloaded rows add up to the equation that's printed" (world: World) {
  found = compared(world)
  lines = csv.rows(rows_file(found, world.setup(), Names {}, world.sheet()), ',')[1..]
  var sum = "{lines.sum(line => whole(line[1]))}"
  for step in 1..=found.differences.size {
    change = lines.filter(line => line[4].starts_with("Step {step}:")).sum(line => whole(line[3]))
    sum.add(" {if change < 0 { "-" } else { "+" }} {change.abs()}")
  }

  sum.add(" = {lines.sum(line => whole(line[2]))}")
  expect equation(Figures(found.walk, :exact, 0)).replace("−", "-") == sum
}

// Every row's account in the download, with the cells of a row in place of its number.
fn World.accounts(self) -> List<Text> {
  file = rows_file(compared(self), @setup(), Names {}, @sheet())
  lines = csv.rows(file, ',')[1..]
  accounts = lines.map(line => line[1..].map(cell => {
    (words, some(number)) = cell.cut_text(" row ") else return cell
    "{words} {@rows[(number.to_int() else panic("a row has a number")) - 1]}"
  }))

  accounts.map(account => account.join("|")).sorted()
}

fn World.copied_walk(self, take order: List<Clause> = []) -> Text {
  found = compared(self, order)
  outcomes = List.filled_by(@rows.size, row => ledger.outcome(found, row))
  copied_walk(found, outcomes, @setup(), Names {}, @sheet(), Figures(found.walk, :exact, 0))
}

// The number of rows that comes before these words. A count of zero has to be left out.
fn rows_before(words: Str, text: Str) -> Int {
  (before, some(_)) = text.cut_text(words) else return 0
  [.., number, _] = before.words().list() else panic("the words come after a count")
  expect whole(number) > 0
  whole(number)
}

test "the copied walk counts the same shared and canceled rows as the download lists" (
  world: World,
  ranks: [u8; 7],
) {
  order = ranked(ranks)
  found = compared(world, order)
  lines = csv.rows(rows_file(found, world.setup(), Names {}, world.sheet()), ',')[1..]
  paragraphs = world.copied_walk(order).split_text("\n\n").list()
  expect paragraphs.size == found.differences.size + 2
  for step in 1..=found.differences.size {
    // There are seven steps at most, so each has a digit of its own.
    affected = lines.filter(line => line[5].contains("{step}"))
    expect rows_before(" counted at another step", paragraphs[step])
      == affected.count(line => whole(line[3]) != 0 and not line[4].starts_with("Step {step}:"))
    expect rows_before(" that cancel", paragraphs[step])
      == affected.count(line => line[4].starts_with("Cancels out"))
  }

  expect rows_before(" cancel", paragraphs[paragraphs.size - 1])
    == lines.count(line => line[4].starts_with("Cancels out"))
}

type Position = Int where 0 <= it < 7

test "sorting the rows changes nothing but their numbers" (
  any_world: World,
  repeated: (Position, Position),
  seed: u64,
) {
  var pasted = copy any_world
  pasted.rows[repeated.0] = any_world.rows[repeated.1]
  var sorted = copy pasted, rng = random.new(seed)
  rng.shuffle(edit sorted.rows)

  expect compared(sorted).walk.steps == compared(pasted).walk.steps
  expect sorted.copied_walk() == pasted.copied_walk()
  expect sorted.accounts() == pasted.accounts()
}

table Blank | text: Str {
  empty     | ""
  upper     | "NULL"
  lower     | "null"
  escaped   | `\N`
  padded    | " NULL\u{a0}"
  quoted    | `"null"`
}

test "how a blank is written changes nothing that's read, totaled or downloaded" (
  world: World,
  blanks: [[Blank; 10]; 7],
) {
  separator = each(",", ";", "\t", "|")
  var text = model.Field.all.map(field => Text(field.name)).join(separator)
  for at, row in world.rows {
    // The last of these is past the end of the header, where only a blank is allowed.
    cells = model.Field.all.map(field => row.cell(field)) + [""]
    written = List.filled_by(cells.size, place => {
      if cells[place].is_empty() { Text(blanks[at][place].text) } else { cells[place] }
    })

    text.add("\n{written.join(separator)}")
  }

  (setup, sheet) = (world.setup(), Sheet.read(text))
  expect sheet.columns == world.sheet().columns
  expect rows_file(Comparison(setup, sheet), setup, Names {}, sheet)
    == rows_file(compared(world), setup, Names {}, world.sheet())
}
