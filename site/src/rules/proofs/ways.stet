part of ways

spec fn can_change_within(ways: [Way], place: Place, given: Way) -> Bool {
  any mix: Mix {
    given.fits(mix) and counts(ways, mix) != counts(ways, flipped(mix, place))
  }
}

proof fn flips_within(given: Way, place: Place) {
  require given.is_open_at(place)
  claim every mix: Mix { given.fits(flipped(mix, place)) == given.fits(mix) }
}

proof fn counted_either_way(ways: [Way], place: Place, given: Way) {
  require given.is_open_at(place)
  require ways.any(way => given.taking(place, :left).is_within(way))
  require ways.any(way => given.taking(place, :right).is_within(way))
  claim not can_change_within(ways, place, given)

  flips_within(given, place)
  prove every mix: Mix {
    if given.fits(mix) { counts(ways, mix) }
  }
}

proof fn only_overlaps_matter(ways: [Way], possible: [Way], place: Place, given: Way) {
  require given.is_open_at(place) and possible == ways.filter(way => way.overlaps(given))
  claim can_change_within(possible, place, given) == can_change_within(ways, place, given)

  flips_within(given, place)
  prove every mix: Mix {
    if given.fits(mix) { counts(possible, mix) == counts(ways, mix) }
  }
}

proof fn asked_by_none(ways: [Way], place: Place, given: Way) {
  require ways.all(way => way.side_at(place) is none)
  claim not can_change_within(ways, place, given)

  prove every way in ways {
    every mix: Mix { way.fits(flipped(mix, place)) == way.fits(mix) }
  } by {
    flips_within(way, place)
  }
}

// Once no way asks for more, one mix stands for all that fit.
proof fn settled_on_one_side(ways: [Way], place: Place, given: Way) {
  spec left = given.taking(place, :left)
  spec right = given.taking(place, :right)

  require given.is_open_at(place)
  require every way in ways { way.overlaps(given) and way.asks_beyond(left) == 0 }
  require any way in ways { way.side_at(place) is not none }
  require not (ways.any(way => left.is_within(way)) and ways.any(way => right.is_within(way)))

  claim can_change_within(ways, place, given)

  mix = given.right
  prove every way in ways {
    way.fits(mix) == left.is_within(way) and way.fits(flipped(mix, place)) == right.is_within(way)
  }

  prove given.fits(mix) and counts(ways, mix) != counts(ways, flipped(mix, place))
}

proof fn halves_cover(ways: [Way], place: Place, given: Way, next: Place) {
  require given.is_open_at(next)
  claim can_change_within(ways, place, given)
    == (can_change_within(ways, place, given.taking(next, :left))
      or can_change_within(ways, place, given.taking(next, :right)))
}

proof fn lowest_is_open(way: Way, given: Way, place: Place) {
  spec bits = way.asks_beyond(given.taking(place, :left))

  require bits != 0

  claim if Place.of(bits.trailing_zeros()) is some(next) {
    next != place and given.is_open_at(next)
  }
}

spec fn turns_at(answers: [Bool], last: Mix, mix: Mix, place: Place) -> Bool {
  answers.get(mix & last) != answers.get(flipped(mix, place) & last)
}

proof fn listed_mixes_suffice(answers: [Bool], last: Mix, place: Place) {
  require every at in 0..Int(last) + 1 { not turns_at(answers, last, Mix(at), place) }
  claim every mix: Mix { not turns_at(answers, last, mix, place) }

  prove every mix: Mix { not turns_at(answers, last, mix, place) } by {
    prove flipped(mix & last, place) & last == flipped(mix, place) & last
  }
}
