// These tests have four differences, so that they can try every mix and every order.
type Sketch = [Side?; 4]

fn way_of(sketch: Sketch) -> Way {
  var way = Way {}
  for place, side in sketch {
    if side is some(needed) { way = way.taking(place, needed) }
  }

  way
}

fn described(sketches: [Sketch]) -> Presence { :described(sketches.map(way_of)) }

fn counts(sketches: [Sketch], mix: [Side]) -> Bool {
  sketches.any(sketch => every place in 0..4 { (sketch[place] else mix[place]) == mix[place] })
}

fn every_mix() -> List<List<Side>> {
  List.filled_by(16, bits => List.filled_by(4, place => Side.all[(bits >> place) & 1]))
}

fn every_order() -> List<List<Size>> {
  all = List.filled_by(256, digits => List.filled_by(4, at => Size((digits >> (2 * at)) & 3)))
  all.filter(order => Set.of(order).size == 4)
}

fn matters(sketches: [Sketch], place: Size) -> Bool {
  every_mix().any(mix => {
    var flipped = copy mix
    flipped[place] = mix[place].other()
    counts(sketches, mix) != counts(sketches, flipped)
  })
}

// The difference that settles the row when the steps are taken in this order.
fn settler(sketches: [Sketch], order: [Size]) -> Size? {
  reordered = sketches.map(s => way_of([s[order[0]], s[order[1]], s[order[2]], s[order[3]]]))
  order[try settling_step(:described(reordered), 4)]
}

test "a difference is a cause just if changing it changes some mix" (sketches: List<Sketch>) {
  found = causes(described(sketches), 4)
  for place in 0..4 { expect found.has(place) == matters(sketches, place) }
}

test "listing every mix gives the same causes and step as describing them" (sketches: [Sketch; 3]) {
  listed = Presence.listed(every_mix().map(mix => counts(sketches, mix)), 15)
  expect causes(listed, 4) == causes(described(sketches), 4)
  expect settling_step(listed, 4) == settling_step(described(sketches), 4)
}

test "a row has several causes just if the order changes its step" (
  a: Sketch,
  b: Sketch,
  c: Sketch,
) {
  sketches = [a, b, c][..each(1, 2, 3)]
  changes = counts(sketches, [Side.left; 4]) != counts(sketches, [Side.right; 4])
  settlers = Set.of(every_order().map(order => settler(sketches, order)))
  expect settlers.has(none) == not changes
  expect (settlers.size > 1) == (changes and causes(described(sketches), 4).size > 1)
}

test "a row is lost at the first step that refuses it, and gained at the last that admits it" {
  expect settling_step(described([[none, :left, none, :left]]), 4) == 1
  expect settling_step(described([[none, :right, :right, none]]), 4) == 2
}

test "a row that only passes through is settled by no step" {
  passing = described([[:right, none, :left, none]])
  expect settling_step(passing, 4) is none and causes(passing, 4) == [0, 2]
}

test "a difference that swaps one of a customer's rows for another is no cause" {
  expect causes(described([[:left, :right, none, none], [:right, :right, none, none]]), 4) == [1]
}
