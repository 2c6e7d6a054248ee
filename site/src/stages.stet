// The page's tabs, in the order that the work is done.

pub table Stage | label: Str {
  source        | "Table"
  definitions   | "Definitions"
  walk          | "Walk"
  agreement     | "Agreement"
}

pub var current = Stage.walk

pub fn go_to(stage: Stage) { @current = stage }
