import ../rules/pairs { Side }
import ../state
import ./sides { SideName }

// The two totals and the gap, which head every tab.
pub view Totals() {
  live gap = state.total(:right) - state.total(:left)
  live differences = state.differences.size.with_noun("difference", "differences")

  <header class="totals">
    <hgroup>
      <h1>{state.names.title()}</h1>
      <p>"{@differences}, over the same {state.sheet.row_count.with_noun("row", "rows")}"</p>
    </hgroup>
    <dl>
      <Total side={:left}/>
      <div class="gap"><dt>"Gap"</dt><dd>{state.show_change(@gap)}</dd></div>
      <Total side={:right}/>
    </dl>
  </header>
}

view Total(side: Side) {
  <div><dt><SideName side={side}/></dt><dd>{state.show(state.total(side))}</dd></div>
}
