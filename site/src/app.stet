import widgets/dialog
import widgets/menus
import widgets/tabs
import widgets/toasts
import ./rules/examples { Example }
import ./stages { Stage }
import ./state
import ./views/agreement { AgreementPanels }
import ./views/editor { EditorPanel }
import ./views/paste { PasteButton, PasteDialog }
import ./views/rows { RowsPanel }
import ./views/source { NoTable, SourcePanel }
import ./views/totals { Totals }
import ./views/walk { WalkPanel }

view Page() {
  <div class="page">
    <TopBar/>
    <main>
      if state.sheet.row_count == 0 {
        <NoTable/>
      } else {
        <Totals/>
        <Stages/>
      }
    </main>
    <PasteDialog/>
    <dialog.ConfirmDialog/>
    <toasts.ToastList/>
  </div>
}

view Stages() {
  <tabs.Tabs
    id="stages"
    aria-label="Stages"
    items={Stage.all}
    selected={stages.current}
    on.select={stages.go_to(value)}
  >
    view label(stage) { {stage.label} }
  </tabs.Tabs>
  <tabs.Panel id="stages" class="stage">
    match stages.current {
      :source => <SourcePanel/>
      :definitions => <EditorPanel/>
      :walk => {
        <WalkPanel/>
        <RowsPanel/>
      }
      :agreement => <AgreementPanels/>
    }
  </tabs.Panel>
}

view TopBar() {
  <header class="top-bar">
    <span class="wordmark">"Two Reports, Two Totals"</span>
    <menus.Menu class="ghost">
      view label() { "Examples" }
      for example in Example.all {
        <menus.MenuItem on.click={open_example(example)}>{example.figure}</menus.MenuItem>
      }
    </menus.Menu>
    <PasteButton>"Paste a table"</PasteButton>
  </header>
}

action open_example(example: Example) {
  skip if running

  if state.source is :pasted(_, _) or (state.source == :missing and state.kept_setup.is_begun()) {
    detail = "Your own table and definitions will be removed from this browser."
    if not await dialog.confirm("Open the example?", detail, accept: "Open the example") { return }
  }

  state.open_example(example)
  stages.go_to(:walk)
}
