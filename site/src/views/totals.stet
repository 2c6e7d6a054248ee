import ../rules/pairs { Side }
import ../stages
import ../state
import ./sides { SideName }

live is_over_walk = stages.current == :walk and state.has_walk

// The two totals and the gap, which head every tab.
pub view Totals() {
  live differences = state.differences.size.with_noun("difference", "differences")

  <header class="totals">
    <hgroup>
      <h1>{state.names.title()}</h1>
      <p>"{@differences}, over the same {state.sheet.row_count.with_noun("row", "rows")}"</p>
    </hgroup>
    <dl>
      <Total side={:left}/>
      <div class="gap"><dt>"Gap"</dt><dd>{gap()}</dd></div>
      <Total side={:right}/>
    </dl>
  </header>
}

view Total(side: Side) {
  <div><dt><SideName side={side}/></dt><dd>{total(side)}</dd></div>
}

fn total(side: Side) -> Text {
  if @is_over_walk { return state.figures.show(state.figures.total(side)) }
  state.show(state.total(side))
}

fn gap() -> Text {
  if @is_over_walk { return state.figures.show_change(state.figures.gap()) }
  state.show_change(state.total(:right) - state.total(:left))
}
