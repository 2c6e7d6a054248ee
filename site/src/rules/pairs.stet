// One clause as each of the two reports has it, and the side that has been agreed on.
import json { Json }

pub type Side = left | right

pub fn Side.other(self) -> Side {
  if self == :left { :right } else { :left }
}

pub data Pair<T> { left: T, right: T, agreed: Side? = none }
pub Pair<T: Json> is Json

pub fn both<T: Copy>(value: T) -> Pair<T> { Pair { left: value, right: value } }

pub fn Pair.on(self, side: Side) -> read T {
  if side == :left { @left } else { @right }
}

pub spec fn Pair.is_worded_as<T: Equal>(self, other: Pair<T>) -> Bool {
  @left == other.left and @right == other.right
}

pub fn Pair.set<T: Equal + Copy>(edit self, side: Side, take value: T) {
  claim @on(side) == old value and @on(side.other()) == (old self).on(side.other())

  // Nobody is held to a wording that has changed since they agreed.
  claim @agreed == if (old self).on(side) == old value { old @agreed } else { none }

  // Comparing with `@on(side)` here makes JavaScript that Stet's build can't check.
  edit wording = if side == :left { @left } else { @right }
  is_reworded = wording != value
  wording = value
  if is_reworded { @agreed = none }
}
