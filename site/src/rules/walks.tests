fn shown(step: Step) -> List<Text> {
  step.parts.filter(part => part.rows > 0).map(part => {
    order = if part.kind.depends_on_order { "?" } else { "" }
    "{part.rows} {part.kind.movement.name}{order} {part.amount}"
  })
}

test "each step shows its own rows, and the steps lead from one total to the other" {
  walk = Walk(
    [
      Share { left: 10, right: 10 },
      Share { left: 5, right: 0, step: 0 },
      Share { left: 0, right: -2, step: 0 },
      Share { left: 0, right: 7, step: 2, depends_on_order: true },
      Share { left: 3, right: 4, step: 2 },
      Share { left: 3, right: 2.5, step: 2 },
    ],
    3,
  )

  expect walk.start == 21 and walk.end == 21.5
  expect walk.steps.map(step => step.after) == [14, 14, 21.5]
  expect shown(walk.steps[0]) == ["1 lost -5.0000", "1 gained -2.0000"]
  expect shown(walk.steps[1]).is_empty()
  expect shown(walk.steps[2]) == ["2 recounted 0.5000", "1 gained? 7.0000"]
}

test "a walk with no differences stays where it is" {
  walk = Walk([Share { left: 1, right: 1 }], 0)
  expect walk.start == 1 and walk.end == 1 and walk.steps.is_empty()
}
