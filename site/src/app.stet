import widgets/menus
import widgets/tabs
import ./rules/examples { Example }
import ./stages { Stage }
import ./state
import ./views/editor { EditorPanel }
import ./views/rows { RowsPanel }
import ./views/totals { Totals }
import ./views/walk { WalkPanel }

view Page() {
  <div class="page">
    <TopBar/>
    <main>
      <Totals/>
      <Stages/>
    </main>
  </div>
}

view Stages() {
  <tabs.Tabs
    id="stages"
    aria-label="Stages"
    items={Stage.all}
    selected={stages.current}
    on.select={stages.go_to(value)}
  >
    view label(stage) { {stage.label} }
  </tabs.Tabs>
  <tabs.Panel id="stages" class="stage">
    match stages.current {
      :definitions => <EditorPanel/>
      :walk => {
        <WalkPanel/>
        <RowsPanel/>
      }
    }
  </tabs.Panel>
}

view TopBar() {
  <header class="top-bar">
    <span class="wordmark">"Two Reports, Two Totals"</span>
    <menus.Menu class="ghost">
      view label() { "Examples" }
      for example in Example.all {
        <menus.MenuItem on.click={state.open_example(example)}>{example.figure}</menus.MenuItem>
      }
    </menus.Menu>
  </header>
}
