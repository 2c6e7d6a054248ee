// The walk from one total to the other. This file is the arithmetic, and its claims are the brief's
// rules: the steps add up exactly, and no row is counted twice.
import ./amounts { Amount }

// What one row adds to each total, and the one step that answers for the change, if there is any.
pub data Share { left: Amount, right: Amount, step: Size? = none, depends_on_order: Bool = false }

pub fn Share.change(self) -> Amount { @right - @left }

// A row is recounted if it's in both totals, for different amounts.
pub type Movement = lost | recounted | gained

pub fn Share.movement(self) -> Movement {
  if @left == 0 { :gained } else if @right == 0 { :lost } else { :recounted }
}

// A step's rows are shown in parts, each of rows that move in the same way.
pub data Kind { movement: Movement, depends_on_order: Bool }

pub const kinds = [
  Kind { movement: :lost, depends_on_order: false },
  Kind { movement: :lost, depends_on_order: true },
  Kind { movement: :recounted, depends_on_order: false },
  Kind { movement: :recounted, depends_on_order: true },
  Kind { movement: :gained, depends_on_order: false },
  Kind { movement: :gained, depends_on_order: true },
]

pub data Part { kind: Kind, rows: Int, amount: Amount }

pub fn Share.kind(self) -> Kind {
  Kind { movement: @movement(), depends_on_order: @depends_on_order }
}

pub data Step { before: Amount, after: Amount, parts: List<Part> }

pub fn Step.change(self) -> Amount { @after - @before }

pub type Walk {
  pub readonly shares: List<Share>,
  pub readonly start: Amount,
  pub readonly steps: List<Step>,
  pub readonly end: Amount,
}
  claim @start == @shares.sum(share => share.left) and @end == @shares.sum(share => share.right)
  // Each step begins where the last one ended, and the last of all ends at the other total.
  claim every at, step in @steps {
    step.before == if at == 0 { @start } else { @steps[at - 1].after }
  }
  claim @end == if @steps.is_empty() { @start } else { @steps[@steps.size - 1].after }
  // A step moves the total by just what its parts show, and a part shows just its own rows.
  claim every step in @steps {
    step.after == step.before + step.parts.sum(part => part.amount)
  }
  claim every at, step in @steps {
    every part in step.parts { is_tally_of(part, @shares, at) }
  }
  // The steps show as many rows as there are rows that change.
  claim @steps.sum(rows_shown) == @shares.count(share => share.left != share.right)

spec fn rows_shown(step: Step) -> Int { step.parts.sum(part => part.rows) }

spec fn is_tally_of(part: Part, shares: [Share], at: Int) -> Bool {
  part.rows == rows_in(shares, at, part.kind) and part.amount == amount_in(shares, at, part.kind)
}

spec fn rows_in(shares: [Share], at: Int, kind: Kind) -> Int {
  shares.count(share => share.is_in(at, kind))
}

spec fn amount_in(shares: [Share], at: Int, kind: Kind) -> Amount {
  shares.sum(share => if share.is_in(at, kind) { share.right - share.left } else { 0 })
}

fn Share.is_in(self, at: Int, kind: Kind) -> Bool {
  @step is some(step) and step == at and @kind() == kind
}

// A row has one of the steps if it changes, and none if it doesn't.
pub fn Share.is_placed(self, step_count: Size) -> Bool {
  if @step is some(step) { @left != @right and step < step_count } else { @left == @right }
}

pub fn Walk.new(take shares: List<Share>, step_count: Size) -> Walk {
  proved require shares.all(share => share.is_placed(step_count))
  claim result.shares == old shares and result.steps.size == step_count

  start = shares.sum(share => share.left)
  var steps = List<Step>(), reached = start
  for at in 0..step_count {
    // So far, the rows of earlier steps have their new amounts, and all others their old ones.
    invariant steps.size == at
    invariant reached == shares.sum(share => share.after(at))
    invariant steps.sum(rows_shown) == shares.count(share => share.is_settled(at))

    parts = kinds.map(kind => part_of(shares, at, kind))
    after = reached + parts.sum(part => part.amount)
    proof parts_cover_step(shares, at)
    steps.push(Step { before: reached, after, parts })
    reached = after
  }

  Walk { start, steps, end: shares.sum(share => share.right), shares }
}

fn part_of(shares: [Share], at: Size, kind: Kind) -> Part {
  claim result.kind == kind and is_tally_of(result, shares, at)

  Part {
    kind,
    rows: shares.count(share => share.is_in(at, kind)),
    amount: shares.sum(share => if share.is_in(at, kind) { share.change() } else { 0 }),
  }
}

spec fn Share.is_settled(self, steps_taken: Int) -> Bool {
  @step is some(step) and step < steps_taken
}

spec fn Share.after(self, steps_taken: Int) -> Amount {
  if @is_settled(steps_taken) { @right } else { @left }
}

// Every row of a step is in exactly one of its parts.
proof fn parts_cover_step(shares: [Share], at: Size) {
  claim shares.sum(share => share.after(at + 1))
    == shares.sum(share => share.after(at)) + kinds.sum(kind => amount_in(shares, at, kind))
  claim shares.count(share => share.is_settled(at + 1))
    == shares.count(share => share.is_settled(at)) + kinds.sum(kind => rows_in(shares, at, kind))

  if shares.size > 0 { parts_cover_step(shares[..shares.size - 1], at) }
}

// So the parts that are drawn make up the whole step.
pub proof fn empty_parts_add_nothing(walk: Walk, at: Size) {
  require at < walk.steps.size

  spec step = walk.steps[at]
  claim step.after
    == step.before + step.parts.filter(part => part.rows != 0).sum(part => part.amount)

  prove every part in step.parts { part.rows != 0 or part.amount == 0 }
}
