// The walk's figures as they're shown, on the page and in the copied walk alike. However they're
// rounded, they add up from one total to the other.
import ./charts
import ./pairs { Side }
import ./roundings { Figure, Rounding }
import ./walks { Step, Walk }
import ./wording

// `bars` has a figure for each of the step's lanes.
pub data StepFigures { change: Figure, after: Figure, bars: List<Figure> }

pub type Figures {
  rounding: Rounding,
  places: Size,
  pub readonly start: Figure,
  pub readonly steps: List<StepFigures>,
  pub readonly end: Figure,
}
  // The equation is true, each change leads to the next total so far, and its bars add up to it.
  claim @start + @steps.sum(step => step.change) == @end
  claim every at, step in @steps {
    step.after == step.change + if at == 0 { @start } else { @steps[at - 1].after }
  }
  claim every step in @steps { step.bars.sum() == step.change }

pub fn Figures.new(walk: Walk, rounding: Rounding, places: Size) -> Figures {
  claim rounding.is_nearest(result.start, walk.start.units)
  claim rounding.is_nearest(result.end, walk.end.units)
  claim is_fair(result.gap(), walk.end.units - walk.start.units, rounding)
  claim result.steps.size == walk.steps.size
  claim every at, step in walk.steps { shows(result.steps[at], step, rounding) }

  start = rounding.nearest(walk.start)
  var steps = List<StepFigures>()
  for at, step in walk.steps {
    invariant start + steps.sum(shown => shown.change)
      == if at == 0 { start } else { rounding.nearest(walk.steps[at - 1].after) }

    proof walks.empty_parts_add_nothing(walk, at)
    steps.push(step_figures(step, rounding))
  }

  Figures { rounding, places, start, steps, end: rounding.nearest(walk.end) }
}

spec fn shows(shown: StepFigures, step: Step, rounding: Rounding) -> Bool {
  drawn = step.parts.filter(part => part.rows != 0)
  rounding.is_nearest(shown.after, step.after.units)
    and is_fair(shown.change, step.after.units - step.before.units, rounding)
    and shown.bars.size == drawn.size
    and every at, part in drawn { is_fair(shown.bars[at], part.amount.units, rounding) }
}

// A figure that gives way mustn't mislead. It's within one unit of the truth, and never shows a
// rise or a fall where there was none. Under Exact, it's the truth.
spec fn is_fair(figure: Figure, exact: Int, rounding: Rounding) -> Bool {
  (figure * rounding.unit.units - exact).abs() <= rounding.unit.units
    and (figure <= 0 or exact > 0)
    and (figure >= 0 or exact < 0)
    and (rounding != :exact or figure == exact)
}

// Rounded by itself, a change might not lead to the next figure: 10.4 + 10.4 would be 10 + 10 = 21.
// So it's the difference between its rounded ends, which is the same wherever that would add up.
fn step_figures(step: Step, rounding: Rounding) -> StepFigures {
  proved require step.after
    == step.before + step.parts.filter(part => part.rows != 0).sum(part => part.amount)
  claim shows(result, step, rounding) and result.bars.sum() == result.change
  claim result.after == rounding.nearest(step.after)
  claim result.change == result.after - rounding.nearest(step.before)

  // A bar only gives way if the nearest figures wouldn't add up.
  claim result.bars == nearest_bars(step, rounding)
    or nearest_bars(step, rounding).sum() != result.change

  after = rounding.nearest(step.after)
  change = after - rounding.nearest(step.before)
  nearest = nearest_bars(step, rounding)
  if nearest.sum() == change { return StepFigures { change, after, bars: nearest } }

  lanes = charts.lanes(step)
  var bars = List<Figure>()
  for at, lane in lanes {
    invariant bars.size == at
    invariant at == 0
      or lanes[at - 1].to == step.before + lanes[..at].sum(earlier => earlier.part.amount)
    invariant bars.sum()
      == if at == 0 {
        0
      } else {
        rounding.nearest(lanes[at - 1].to) - rounding.nearest(step.before)
      }

    invariant every done, bar in bars { is_fair(bar, lanes[done].part.amount.units, rounding) }

    bars.push(rounding.nearest(lane.to) - rounding.nearest(lane.from))
  }

  StepFigures { change, after, bars }
}

fn nearest_bars(step: Step, rounding: Rounding) -> List<Figure> {
  charts.lanes(step).map(lane => rounding.nearest(lane.part.amount))
}

pub fn Figures.total(self, side: Side) -> Figure {
  if side == :left { @start } else { @end }
}

pub fn Figures.gap(self) -> Figure {
  claim result == @steps.sum(step => step.change)

  @end - @start
}

pub fn Figures.show(self, figure: Figure) -> Text { @rounding.show(figure, @places) }

pub fn Figures.show_change(self, figure: Figure) -> Text { @rounding.show_change(figure, @places) }

// Says what the figures of `walk` are rounded to, and where one that's shown isn't the nearest.
// The changes are always shown, but the bars' amounts and the gap may be left out.
pub fn Figures.note(self, walk: Walk, shows_bars: Bool = false, shows_gap: Bool = false) -> Text? {
  unit = match @rounding {
    :exact => return none
    :whole => "whole numbers"
    :thousands => "thousands, with one decimal"
    :millions => "millions, with one decimal"
  }

  var off = List<Text>()
  for at, step in walk.steps {
    shown = @steps[at]
    if shown.change != @rounding.nearest(step.change())
        or (shows_bars and shown.bars != nearest_bars(step, @rounding)) {
      off.push("step {at + 1}")
    }
  }

  if shows_gap and @gap() != @rounding.nearest(walk.end - walk.start) { off.push("the gap") }
  rounded = "Figures are rounded to {unit}."
  if off.is_empty() { return rounded }
  "{rounded} So that they add up, a last digit is off by one in {wording.list(off, "and")}."
}
