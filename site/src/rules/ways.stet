// Which differences decide whether a row counts.
//
// A mix takes each difference from one side or the other, so the left report, the right report and
// every stop on any walk between them is a mix. A row's ways describe all the mixes that count it,
// which lets us answer questions about every order of the steps without trying each one.
// A threshold's verdict has no such short description, so there the mixes are listed one by one.
import ./pairs { Side }

part proofs/ways

// A difference's place in the walk.
pub type Place = Int where 0 <= it < 31

// A mix fits a way if it takes the differences in `left` from the left side, and those in `right`
// from the right. Each has a bit for each place, so `Way {}` is fitted by every mix.
pub data Way { left: u32 = 0, right: u32 = 0 } where left & right == 0

// A mix has a bit for each place, which is set if it takes the right side there.
pub type Mix = u32

pub spec fn side_in(mix: Mix, place: Place?) -> Side {
  if place is some(at) and (mix >> at) & 1 == 1 { :right } else { :left }
}

pub fn side_taken(mix: Mix, place: Place?) -> Side {
  claim result == side_in(mix, place)

  bit = u32(1) << (place else return :left)
  if mix & bit == 0 { :left } else { :right }
}

pub spec fn flipped(mix: Mix, place: Place) -> Mix { mix ^ (u32(1) << place) }

// Where the walk is once it has taken that many steps.
pub spec fn stop(steps_taken: Place) -> Mix { (u32(1) << steps_taken) - 1 }

pub spec fn Way.fits(self, mix: Mix) -> Bool { mix & @left == 0 and ~mix & @right == 0 }

pub spec fn Way.is_open_at(self, place: Place?) -> Bool {
  if place is some(at) { ((@left | @right) >> at) & 1 == 0 }
}

pub spec fn counts(ways: [Way], mix: Mix) -> Bool {
  any way in ways { way.fits(mix) }
}

// The mixes that count a row. A list of them ends at `last`, which has a bit for every difference.
pub type Presence = described(List<Way>) | listed(answers: List<Bool>, last: Mix)

pub spec fn Presence.has(self, mix: Mix) -> Bool {
  match self {
    :described(ways) => counts(ways, mix)
    :listed(answers, last) => answers.get(mix & last) == true
  }
}

pub spec fn can_change(presence: Presence, place: Place) -> Bool {
  any mix: Mix { presence.has(mix) != presence.has(flipped(mix, place)) }
}

// A clause that's the same on both sides has no place, and asks nothing of a mix.
pub fn Way.taking(self, place: Place?, side: Side) -> Way {
  claim if @is_open_at(place) {
    every mix: Mix {
      result.fits(mix) == (@fits(mix) and (place is none or side_in(mix, place) == side))
    }
  }

  claim every other: Place {
    other == place or result.is_open_at(other) == @is_open_at(other)
  }

  bit = u32(1) << (place else return self)
  match side {
    :left => Way { left: @left | bit, right: @right & ~bit }
    :right => Way { left: @left & ~bit, right: @right | bit }
  }
}

fn Way.side_at(self, place: Place) -> Side? {
  if (@left >> place) & 1 == 1 { return :left }
  if (@right >> place) & 1 == 1 { :right } else { none }
}

// A bit for each difference that this way needs a side for, and that the other leaves open.
fn Way.asks_beyond(self, other: Way) -> u32 { (@left | @right) & ~(other.left | other.right) }

fn Way.is_within(self, other: Way) -> Bool {
  other.left & ~@left == 0 and other.right & ~@right == 0
}

fn Way.overlaps(self, other: Way) -> Bool { @left & other.right == 0 and @right & other.left == 0 }

// Whether the row counts once the walk has taken that many steps.
fn counts_after(presence: Presence, steps_taken: Place) -> Bool {
  claim result == presence.has(stop(steps_taken))

  taken = (u32(1) << steps_taken) - 1
  match presence {
    :described(ways) => ways.any(way => Way { left: ~taken, right: taken }.is_within(way))
    :listed(answers, last) => answers[taken & last]
  }
}

// Whether any mix counts the row.
pub fn ever_counts(presence: Presence) -> Bool {
  claim result == any mix: Mix { presence.has(mix) }

  match presence {
    :described(ways) => {
      // Every way is fitted by some mix.
      prove every way in ways { presence.has(way.right) }
      not ways.is_empty()
    }
    :listed(answers, last) => {
      for at in 0..Int(last) + 1 {
        if answers[Mix(at) & last] { return true }
      }

      // Any other mix has the answer of one that's listed.
      prove every mix: Mix { presence.has(mix) == presence.has(mix & last) }
      false
    }
  }
}

// The step that lets the row in, or leaves it out, for good. It's none if both reports agree on the
// row, even if the walk passes mixes that don't.
pub fn settling_step(presence: Presence, step_count: Place) -> Size? {
  spec at_last = presence.has(stop(step_count))
  claim (result is none) == (presence.has(stop(0)) == at_last)
  claim if result is some(step) {
    step < step_count
      and presence.has(stop(Place(step))) != at_last
      and every later in step + 1..=step_count { presence.has(stop(Place(later))) == at_last }
  }

  at_end = counts_after(presence, step_count)
  if counts_after(presence, 0) == at_end { return none }
  for step in reverse 0..step_count {
    if counts_after(presence, step) != at_end { return step }
  }

  none
}

// The differences that can change whether the row counts. If there are several, then the order of
// the steps decides which of them settles it.
pub fn causes(presence: Presence, step_count: Place) -> List<Size> {
  claim every place in result { place < step_count }
  claim every place in 0..step_count { result.has(Size(place)) == can_change(presence, place) }
  claim every later in 0..result.size {
    every earlier in 0..later { result[earlier] < result[later] }
  }

  var found = List<Size>()
  for place in 0..step_count {
    invariant every cause in found { cause < place }

    // Of the places so far, it has just those that can change whether the row counts.
    invariant every done in 0..place { found.has(Size(done)) == can_change(presence, Place(done)) }

    is_cause = match presence {
      :described(ways) => turns_on(place, ways, Way {})
      :listed(answers, last) => differs_across(place, answers, last)
    }

    if is_cause { found.push(place) }
  }

  found
}

// Whether any two mixes that differ at just this place have different answers.
fn differs_across(place: Place, answers: [Bool], last: Mix) -> Bool {
  claim result == can_change(:listed(answers, last), place)

  bit = u32(1) << place
  for at in 0..Int(last) + 1 {
    // Changing this place has changed the answer of no mix so far.
    invariant every done in 0..at { not turns_at(answers, last, Mix(done), place) }

    mix = Mix(at)
    if answers[mix & last] != answers[(mix ^ bit) & last] { return true }
  }

  proof listed_mixes_suffice(answers, last, place)
  false
}

// Whether changing this difference changes whether the row counts, in some mix that fits `given`.
// Until that's plain, this splits the mixes by another difference, and asks about each half.
fn turns_on(place: Place, ways: [Way], given: Way) -> Bool {
  proved require given.is_open_at(place)
  claim result == can_change_within(ways, place, given)

  (left, right) = (given.taking(place, :left), given.taking(place, :right))
  if ways.any(way => left.is_within(way)) and ways.any(way => right.is_within(way)) {
    proof counted_either_way(ways, place, given)
    return false
  }

  possible = ways.filter(way => way.overlaps(given))
  proof only_overlaps_matter(ways, possible, place, given)
  if possible.all(way => way.side_at(place) is none) {
    proof asked_by_none(possible, place, given)
    return false
  }

  // The way that asks the least more is the soonest settled, which keeps the search short.
  unsettled = possible.filter(way => way.asks_beyond(left) != 0)
  nearest = unsettled.min_by(way => way.asks_beyond(left).count_ones()) else {
    proof settled_on_one_side(possible, place, given)
    return true
  }

  next = Place(nearest.asks_beyond(left).trailing_zeros())
  proof lowest_is_open(nearest, given, place)
  proof halves_cover(possible, place, given, next)
  Side.all.any(side => turns_on(place, possible, given.taking(next, side)))
}
