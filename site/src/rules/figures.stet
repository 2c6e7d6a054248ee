// The walk's figures as they're shown, on the page and in the memo alike. However they're rounded,
// they add up from one total to the other.
import ./charts
import ./pairs { Side }
import ./roundings { Figure, Rounding }
import ./walks { Step, Walk }
import ./wording

// `bars` has a figure for each of the step's lanes.
pub data StepFigures { change: Figure, after: Figure, bars: List<Figure> }

pub data Figures {
  rounding: Rounding,
  places: Size,
  start: Figure,
  steps: List<StepFigures>,
  end: Figure,
}

pub fn Figures.new(walk: Walk, rounding: Rounding, places: Size) -> Figures {
  Figures {
    rounding,
    places,
    start: rounding.nearest(walk.start),
    steps: walk.steps.map(step => step_figures(step, rounding)),
    end: rounding.nearest(walk.end),
  }
}

// Rounded by itself, a change might not lead to the next figure: 10.4 + 10.4 would be 10 + 10 = 21.
// So it's the difference between its rounded ends, which is the same wherever that would add up.
fn step_figures(step: Step, rounding: Rounding) -> StepFigures {
  after = rounding.nearest(step.after)
  change = after - rounding.nearest(step.before)
  nearest = nearest_bars(step, rounding)
  if nearest.sum() == change { return StepFigures { change, after, bars: nearest } }
  bars = charts.lanes(step).map(lane => rounding.nearest(lane.to) - rounding.nearest(lane.from))
  StepFigures { change, after, bars }
}

fn nearest_bars(step: Step, rounding: Rounding) -> List<Figure> {
  charts.lanes(step).map(lane => rounding.nearest(lane.part.amount))
}

pub fn Figures.total(self, side: Side) -> Figure { if side == :left { @start } else { @end } }

pub fn Figures.gap(self) -> Figure { @end - @start }

pub fn Figures.show(self, figure: Figure) -> Text { @rounding.show(figure, @places) }

pub fn Figures.show_change(self, figure: Figure) -> Text { @rounding.show_change(figure, @places) }

// Says what the figures of `walk` are rounded to, and where one that's shown isn't the nearest.
pub fn Figures.note(self, walk: Walk, labels_have_amounts: Bool) -> Text? {
  unit = match @rounding {
    :exact => return none
    :whole => "whole numbers"
    :thousands => "thousands, with one decimal"
    :millions => "millions, with one decimal"
  }

  var off = List<Text>()
  for at, step in walk.steps {
    shown = @steps[at]
    if shown.change != @rounding.nearest(step.change())
        or (labels_have_amounts and shown.bars != nearest_bars(step, @rounding)) {
      off.push("step {at + 1}")
    }
  }

  if @gap() != @rounding.nearest(walk.end - walk.start) { off.push("the gap") }
  rounded = "Figures are rounded to {unit}."
  if off.is_empty() { return rounded }
  "{rounded} So that they add up, a last digit is off by one in {wording.list(off, "and")}."
}
