import widgets/menus
import ./rules/examples { Example }
import ./state
import ./views/rows { RowsPanel }
import ./views/totals { Totals }
import ./views/walk { WalkPanel }

view Page() {
  <div class="page">
    <TopBar/>
    <main>
      <Totals/>
      <WalkPanel/>
      <RowsPanel/>
    </main>
  </div>
}

view TopBar() {
  <header class="top-bar">
    <span class="wordmark">"Two Reports, Two Totals"</span>
    <menus.Menu class="ghost">
      view label() { "Examples" }
      for example in Example.all {
        <menus.MenuItem on.click={state.open_example(example)}>{example.figure}</menus.MenuItem>
      }
    </menus.Menu>
  </header>
}
