// How each kind of row is drawn. Color is added by the style sheet, and only ever repeats what the
// pattern and the label already say.
import ./walks { Kind }

pub type Pattern = stripes | crosshatch | rules | grid | dots | checks

pub table pattern(kind: Kind) -> Pattern {
  Kind { movement: :lost, depends_on_order: false }      => :stripes
  Kind { movement: :lost, depends_on_order: true }       => :crosshatch
  Kind { movement: :recounted, depends_on_order: false } => :rules
  Kind { movement: :recounted, depends_on_order: true }  => :grid
  Kind { movement: :gained, depends_on_order: false }    => :dots
  Kind { movement: :gained, depends_on_order: true }     => :checks
}

pub table label(kind: Kind) -> Str {
  Kind { movement: :lost, depends_on_order: false }      => "lost"
  Kind { movement: :lost, depends_on_order: true }       => "lost, depends on order"
  Kind { movement: :recounted, depends_on_order: false } => "recounted"
  Kind { movement: :recounted, depends_on_order: true }  => "recounted, depends on order"
  Kind { movement: :gained, depends_on_order: false }    => "gained"
  Kind { movement: :gained, depends_on_order: true }     => "gained, depends on order"
}

// The pattern alone tells any two kinds apart, and so does the label alone.
claim every one: Kind {
  every other: Kind {
    one == other or (pattern(one) != pattern(other) and label(one) != label(other))
  }
}

// The label says which way the rows move, and is the mark wherever a pattern can't be drawn.
claim every kind: Kind {
  label(kind) == kind.movement.name + if kind.depends_on_order { ", depends on order" } else { "" }
}
