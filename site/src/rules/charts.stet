// Where the walk's bars go, in percent of the chart's width.
import ./amounts { Amount }
import ./walks { Part, Step, Walk }

// The amounts at the chart's two edges.
pub data Scale { low: Amount, high: Amount }

// A small gap between large totals would be invisible from zero, so the scale may begin just short
// of the walk. The totals' bars are then drawn as broken.
pub fn Scale.new(walk: Walk) -> Scale {
  stops = [walk.start] + walk.steps.flat_map(step => lanes(step).map(lane => lane.to))
  (low, high) = (stops.min() else walk.start, stops.max() else walk.start)
  if low == high { return Scale { low: min(low, 0), high: max(high, 0) } }
  margin = (high - low).div(4, :up)
  Scale {
    low: if low > 0 { max(low - margin, 0) } else { low },
    high: if high < 0 { min(high + margin, 0) } else { high },
  }
}

pub fn Scale.is_broken(self) -> Bool { @low > 0 or @high < 0 }

pub fn Scale.percent(self, amount: Amount) -> F64 {
  if @low == @high { return 0.0 }
  F64((amount.clamp(@low, @high) - @low).units) * 100.0 / F64((@high - @low).units)
}

pub data Bar { left: F64, width: F64 }

pub fn Scale.bar(self, from: Amount, to: Amount) -> Bar {
  left = @percent(min(from, to))
  Bar { left, width: @percent(max(from, to)) - left }
}

// One part of a step, which begins where the part above it ended.
pub data Lane { part: Part, from: Amount, to: Amount }

pub fn lanes(step: Step) -> List<Lane> {
  // Every part that has rows is drawn, as long as its amount, and from where the last one ended.
  claim result.map(lane => lane.part) == step.parts.filter(part => part.rows != 0)
  claim every at, lane in result {
    lane.to == lane.from + lane.part.amount
      and lane.from == if at == 0 { step.before } else { result[at - 1].to }
  }

  var found = List<Lane>(), reached = step.before
  for part in step.parts {
    if part.rows == 0 { continue }
    found.push(Lane { part, from: reached, to: reached + part.amount })
    reached += part.amount
  }

  found
}
