part of ways

spec fn covers(ways: [Way], given: Way) -> Bool {
  every mix: Mix {
    if given.fits(mix) { counts(ways, mix) }
  }
}

spec fn can_drop(way: Way, place: Place, ways: [Way]) -> Bool {
  any mix: Mix { way.fits(mix) and not counts(ways, flipped(mix, place)) }
}

proof fn only_overlaps_matter(ways: [Way], possible: [Way], given: Way) {
  require possible == ways.filter(way => way.overlaps(given))
  claim covers(possible, given) == covers(ways, given)

  prove every mix: Mix {
    if given.fits(mix) { counts(possible, mix) == counts(ways, mix) }
  } by {
    if ways.first_where(way => way.fits(mix)) is some(way) {
      prove way.overlaps(given)
      prove possible.has(way)
    }
  }
}

proof fn halves_cover(ways: [Way], given: Way, place: Place) {
  require given.is_open_at(place)
  claim covers(ways, given)
    == (covers(ways, given.taking(place, :left)) and covers(ways, given.taking(place, :right)))
}

proof fn turned_way(way: Way, place: Place, ways: [Way]) {
  require ways.has(way)
  claim can_drop(way, place, ways)
    == (way.side_at(place) is some(side) and not covers(ways, way.taking(place, side.other())))

  if way.side_at(place) is some(side) {
    turned = way.taking(place, side.other())
    prove every mix: Mix { way.fits(mix) == turned.fits(flipped(mix, place)) }
    prove every mix: Mix {
      turned.fits(mix) == way.fits(flipped(mix, place))
        and flipped(flipped(mix, place), place) == mix
    }
  } else {
    prove every mix: Mix { way.fits(mix) == way.fits(flipped(mix, place)) }
  }
}

proof fn changes_by_a_way(ways: [Way], place: Place) {
  claim can_change(ways, place) == any way in ways { can_drop(way, place, ways) }

  prove every mix: Mix { flipped(flipped(mix, place), place) == mix }
}
