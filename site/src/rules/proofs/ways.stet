part of ways

// Whether every mix that fits `given` counts the row.
spec fn covers(ways: [Way], given: Way) -> Bool {
  every mix: Mix {
    if given.fits(mix) { counts(ways, mix) }
  }
}

// Whether some mix that fits this way stops counting the row when that place is flipped.
spec fn can_drop(way: Way, place: Place, ways: [Way]) -> Bool {
  any mix: Mix { way.fits(mix) and not counts(ways, flipped(mix, place)) }
}

proof fn only_overlaps_matter(ways: [Way], possible: [Way], given: Way) {
  require possible == ways.filter(way => way.overlaps(given))
  claim covers(possible, given) == covers(ways, given)

  prove every mix: Mix {
    if given.fits(mix) { counts(possible, mix) == counts(ways, mix) }
  }
}

proof fn turned_way(way: Way, place: Place, ways: [Way]) {
  require ways.has(way)
  claim can_drop(way, place, ways)
    == (way.side_at(place) is some(side) and not covers(ways, way.taking(place, side.other())))

  if way.side_at(place) is some(side) {
    turned = way.taking(place, side.other())
    prove every mix: Mix { way.fits(mix) == turned.fits(flipped(mix, place)) }
    prove every mix: Mix {
      turned.fits(mix) == way.fits(flipped(mix, place))
        and flipped(flipped(mix, place), place) == mix
    }
  }
}

proof fn changes_by_a_way(ways: [Way], place: Place) {
  claim can_change(ways, place) == any way in ways { can_drop(way, place, ways) }

  prove every mix: Mix { flipped(flipped(mix, place), place) == mix }
}
