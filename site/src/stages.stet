// The page's tabs, in the order that the work is done.
import icons { Icon }

pub table Stage | label: Str {
  source        | "Table"
  definitions   | "Definitions"
  walk          | "Walk"
  agreement     | "Agreement"
}

pub var current = Stage.walk

pub fn go_to(stage: Stage) { @current = stage }

pub view NextButton(stage: Stage, children: view()) {
  <button
    class="next"
    on.click={
      go_to(stage)
      Window.focus("stage")
      Window.scroll_to("top")
    }
  >
    children()<Icon name={icons.arrow_right}/>
  </button>
}
