const styles: Str = embed "swatches.css"

test "the style sheet draws every pattern, and no two alike" {
  var drawings = Set<Text>()
  for pattern in marks.Pattern.all {
    rule = styles.cut_text("\n.{pattern.name} \{").1 else panic("a pattern has no rule")
    expect rule.cut('}').0.contains("background-image")
    drawings.add(rule.cut('}').0)
  }

  expect drawings.size == marks.Pattern.all.size
}
