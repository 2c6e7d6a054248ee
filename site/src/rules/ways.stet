// Which differences decide whether a row counts.
//
// A mix takes each difference from one side or the other, so the left report, the right report and
// every stop on any walk between them is a mix. A row's ways describe all the mixes that count it,
// which lets us answer questions about every order of the steps without trying each one.
import ./pairs { Side }

// A difference's place in the walk.
pub type Place = Int where 0 <= it < 31

// A mix fits a way if it takes the differences in `left` from the left side, and those in `right`
// from the right. Each has a bit for each place, so `Way {}` is fitted by every mix.
pub data Way { left: u32 = 0, right: u32 = 0 }

// A clause that's the same on both sides has no place, and asks nothing of a mix.
pub fn Way.taking(self, place: Place?, side: Side) -> Way {
  bit = u32(1) << (place else return self)
  match side {
    :left => Way { left: @left | bit, right: @right & ~bit }
    :right => Way { left: @left & ~bit, right: @right | bit }
  }
}

fn Way.side_at(self, place: Place) -> Side? {
  if (@left >> place) & 1 == 1 { return :left }
  if (@right >> place) & 1 == 1 { :right } else { none }
}

fn Way.is_within(self, other: Way) -> Bool {
  other.left & ~@left == 0 and other.right & ~@right == 0
}

fn Way.overlaps(self, other: Way) -> Bool { @left & other.right == 0 and @right & other.left == 0 }

// Whether the row counts once the walk has taken that many steps.
fn counts_after(ways: [Way], steps_taken: Place) -> Bool {
  taken = (u32(1) << steps_taken) - 1
  ways.any(way => Way { left: ~taken, right: taken }.is_within(way))
}

// The step that lets the row in, or leaves it out, for good. It's none if both reports agree on the
// row, even if the walk passes mixes that don't.
pub fn settling_step(ways: [Way], step_count: Place) -> Size? {
  at_end = counts_after(ways, step_count)
  if counts_after(ways, 0) == at_end { return none }
  for step in reverse 0..step_count {
    if counts_after(ways, step) != at_end { return step }
  }

  none
}

// The differences that can change whether the row counts. If there are several, then the order of
// the steps decides which of them settles it.
pub fn causes(ways: [Way], step_count: Place) -> List<Size> {
  var found = List<Size>()
  for place in 0..step_count {
    if ways.any(way => hangs_on(way, place, ways)) { found.push(place) }
  }

  found
}

// Whether some mix that fits this way stops counting the row when one difference changes sides.
fn hangs_on(way: Way, place: Place, ways: [Way]) -> Bool {
  side = way.side_at(place) else return false
  not always_counts(ways, way.taking(place, side.other()))
}

// Whether every mix that fits `given` counts the row. If no one way covers them all, this splits
// them by a difference that's still open, and asks about each half.
fn always_counts(ways: [Way], given: Way) -> Bool {
  if ways.any(way => given.is_within(way)) { return true }
  possible = ways.filter(way => way.overlaps(given))
  first = possible.first() else return false
  open = (first.left | first.right) & ~(given.left | given.right)
  place = Place(open.trailing_zeros())
  Side.all.all(side => always_counts(possible, given.taking(place, side)))
}
