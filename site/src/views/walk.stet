import ../rules/exports
import ../rules/marks
import ../rules/roundings { Rounding }
import ../rules/setups
import ../rules/walks
import ../stages { NextButton }
import ../state
import ./chart { Chart }
import ./order { OrderNotes }
import ./sharing { CopyButton }
import ./swatches { Swatch }

pub view WalkPanel() {
  <section class="panel" style.--figure-width="{figure_width() * 9}px">
    <header>
      <h2>"From {state.names.of(:left)}'s total to {state.names.of(:right)}'s"</h2>
      <Legend/>
    </header>
    <RoundingChoice/>
    <Chart/>
    <div class="sum">
      <p class="equation">{exports.equation(state.figures)}</p>
      <CopyButton text={copied_walk()}>"Copy the walk as text"</CopyButton>
    </div>
    if state.comparison.differences.size > 1 { <OrderNotes/> }
  </section>
}

pub view NothingToWalk() {
  <section class="panel blank">
    <h2>"The two definitions are the same"</h2>
    <p>
      "Change a filter, the dates or the way of counting on one side, and a step will appear here for each difference."
    </p>
    <NextButton stage={:definitions}>"Set up the definitions"</NextButton>
  </section>
}

pub view TooManyToWalk() {
  <section class="panel blank">
    <h2>"There are too many differences to walk"</h2>
    <p>
      "With a threshold, a walk can have {setups.max_steps_with_threshold} steps, and these definitions differ in {state.differences.size} clauses. "
      "The totals are exact, and you can still agree on a definition."
    </p>
    <NextButton stage={:agreement}>"Agree on a definition"</NextButton>
  </section>
}

fn copied_walk() -> Text {
  exports.copied_walk(
    state.comparison, state.outcomes, state.setup, state.names, state.sheet, state.figures,
  )
}

// Each line is a grid of its own, so they have to be told how wide the longest figure is.
fn figure_width() -> Int {
  shown = state.figures
  figures = [shown.start, shown.end] + shown.steps.flat_map(step => [step.after, step.change])
  max(7, (figures.map(figure => shown.show_change(figure).char_count()).max() else 0) + 2)
}

view RoundingChoice() {
  live note = state.figures.note(
    state.comparison.walk,
    shows_bars: state.setup.adds_amounts(),
    shows_gap: true,
  )

  <div class="rounding">
    <label>
      "Show figures"
      <select value={state.rounding} on.change={state.set_rounding(value)}>
        for choice in Rounding.all { <option value={choice.name}>{choice.label}</option> }
      </select>
    </label>
    <p role="status">{@note else ""}</p>
  </div>
}

view Legend() {
  live parts = state.comparison.walk.steps.flat_map(step => step.parts)

  <ul class="legend" aria-label="Patterns">
    for kind in walks.kinds key kind {
      if @parts.any(part => part.kind == kind and part.rows > 0) {
        <li><Swatch kind={kind}/>{marks.label(kind)}</li>
      }
    }
  </ul>
}
