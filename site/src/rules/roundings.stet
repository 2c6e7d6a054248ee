// What the walk's figures can be rounded to, and how one is written.
import json { Json }
import ./amounts { Amount }

// `unit` is what one in a figure's last digit is worth.
pub table Rounding | label: Str      | unit: Amount {
  exact            | "Exact"         | 0.0001
  whole            | "Whole numbers" | 1
  thousands        | "Thousands"     | 100
  millions         | "Millions"      | 100_000
}

pub Rounding is Json

// A number of a rounding's units, so 12,995 for 1,299.5k. It isn't an Amount, since the largest of
// those would round up to one that doesn't fit.
pub type Figure = Int

pub fn Rounding.nearest(self, amount: Amount) -> Figure {
  claim @is_nearest(result, amount.units)

  (whole, rest) = (amount.units / @unit.units, amount.units % @unit.units)
  if 2 * rest.abs() < @unit.units { whole } else if rest < 0 { whole - 1 } else { whole + 1 }
}

// It's within half a unit, and if it's just half a unit away, it's the farther from zero.
pub spec fn Rounding.is_nearest(self, figure: Figure, exact: Int) -> Bool {
  error = (figure * @unit.units - exact).abs()
  2 * error < @unit.units
    or (2 * error == @unit.units and (figure * @unit.units).abs() > exact.abs())
}

// `places` is the fewest decimals that an exact figure has.
pub fn Rounding.show(self, figure: Figure, places: Size) -> Text {
  sign = if figure < 0 { "−" } else { "" }
  match self {
    :exact => amounts.show(Amount.units(figure), places)
    :whole => "{sign}{figure.abs().with_commas()}"
    :thousands => "{sign}{tenths(figure.abs())}k"
    :millions => "{sign}{tenths(figure.abs())}M"
  }
}

pub fn Rounding.show_change(self, figure: Figure, places: Size) -> Text {
  if figure > 0 { "+{@show(figure, places)}" } else { @show(figure, places) }
}

fn tenths(count: Int) -> Text { "{(count / 10).with_commas()}.{count % 10}" }
