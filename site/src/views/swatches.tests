// A page test can't read the screen's pixels. So these tests draw the style sheet's patterns
// themselves, in ink and no ink, and refuse any rule that they can't draw, such as one with a
// color.
import codec
import colors { Color }
import palette { Palette }

const styles: Str = embed "swatches.css"

// The declarations of the one rule for a class.
fn rule_for(class: Str) -> Map<Text, Text> {
  [_, rule] = styles.split_text(".{class} ").list() else panic("it needs just one rule")
  var declared = Map<Text, Text>()
  for declaration in rule.cut('}').0.replace("\{", "").split(';') {
    if declaration.cut(':') is (name, some(value)) { declared[name.trim()] = value.trim() }
  }

  declared
}

type Layer = lines(degrees: F64, width: F64, spacing: F64) | dot(radius: F64) | quarters

data Drawing { layers: List<Layer>, tile: F64 }

fn drawing_of(pattern: marks.Pattern) -> Drawing {
  rule = rule_for(pattern.name)
  if rule.any((name, _) => name is not ("background-image" | "background-size")) {
    panic("a pattern may only set its image and that image's size")
  }

  size = (rule.get("background-size") else "100px 100px").words().list()
  if size.size != 2 or size[0] != size[1] { panic("a tile has to be square") }
  layers = "{rule["background-image"].replace("var(--ink)", "ink")},".split_text("),").list()
  Drawing { layers: layers[..layers.size - 1].map(text => layer_of(text)), tile: pixels(size[0]) }
}

fn layer_of(text: Str) -> Layer {
  match text.replace("(", " ").replace(",", " ").words().list() {
    ["repeating-linear-gradient", "ink", "0", end, "transparent", from, to] if end == from =>
      :lines(180.0, pixels(end), pixels(to))
    ["repeating-linear-gradient", angle, "ink", "0", end, "transparent", from, to] if end == from =>
      :lines(number(angle, "deg"), pixels(end), pixels(to))
    ["radial-gradient", "ink", end, "transparent", from] => :dot((pixels(end) + pixels(from)) / 2.0)
    ["repeating-conic-gradient", "ink", "0", "25%", "transparent", "0", "50%"] => :quarters
    else => panic("a pattern may only be lines, dots or checks, in ink and transparent")
  }
}

fn pixels(length: Str) -> F64 { number(length, "px") }

fn number(text: Str, unit: Str) -> F64 {
  text.strip_suffix(unit)?.to_float() else panic("it's in another unit")
}

fn Drawing.has_ink_at(self, x: F64, y: F64) -> Bool {
  (across, down) = (x.floor_mod(@tile) - @tile / 2.0, y.floor_mod(@tile) - @tile / 2.0)
  @layers.any(layer => match layer {
    :lines(degrees, width, spacing) =>
      (x * degrees.to_radians().sin() - y * degrees.to_radians().cos()).floor_mod(spacing) < width
    :dot(radius) => across.hypot(down) < radius
    :quarters => (across < 0.0) != (down < 0.0)
  })
}

// A swatch of 24 by 16 pixels, at two samples to a pixel, with its pattern moved by so many
// samples.
fn Drawing.picture(self, left: Int = 0, up: Int = 0) -> List<Bool> {
  List.filled_by(48 * 32, at => {
    @has_ink_at(F64(at % 48 + left) / 2.0 + 0.25, F64(at / 48 + up) / 2.0 + 0.25)
  })
}

test "every pattern has enough ink to see, and enough paper not to look solid" {
  picture = drawing_of(each(marks.Pattern.all)).picture()
  expect 10 <= picture.count(is_inked => is_inked) * 100 / picture.size <= 60
}

test "without color, any two patterns differ in a sixth of a swatch, however they're lined up" {
  drawings = marks.Pattern.all.map(drawing_of)
  pictures = drawings.map(drawing => drawing.picture())
  for at, drawing in drawings {
    for shift in 0..100 {
      moved = drawing.picture(left: shift % 10 * 2, up: shift / 10 * 2)
      for other in pictures[..at] {
        var unlike = 0
        for sample, is_inked in moved { unlike += Int(is_inked != other[sample]) }
        expect unlike * 6 >= moved.size
      }
    }
  }
}

fn color_of(text: Str) -> Color {
  hex = text.trim().strip_prefix("#") else ""
  some([r, g, b]) = codec.from_hex(hex) else panic("an ink has to be an opaque #rrggbb")
  colors.rgb(r, g, b)
}

test "every ink stands out from the card by its lightness alone, by day and by night" {
  rule = rule_for(each(walks.Movement.all).name)
  expect rule.keys() == ["--ink"]
  inks = rule["--ink"].strip_prefix("light-dark(")?.strip_suffix(")") else ""
  (light, some(dark)) = inks.cut(',') else panic("an ink needs a light and a dark color")
  look = Palette(gray: :warm)
  expect palette.contrast(color_of(light), look.color(:card, :light)) >= 3.0
  expect palette.contrast(color_of(dark), look.color(:card, :dark)) >= 3.0
}
