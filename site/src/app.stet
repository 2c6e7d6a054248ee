import widgets/dialog
import widgets/menus
import widgets/tabs
import widgets/toasts
import ./kept_table
import ./rules/examples { Example }
import ./rules/warnings
import ./stages { NextButton, Stage }
import ./state
import ./views/agreement { AgreementPanels }
import ./views/editor { EditorPanel }
import ./views/hints { Hint }
import ./views/paste { PasteButton, PasteDialog }
import ./views/rows { RowsPanel }
import ./views/source { NoTable, SourcePanel }
import ./views/totals { Totals }
import ./views/walk { NothingToWalk, TooManyToWalk, WalkPanel }

view Page() {
  <div class="page" id="top">
    <TopBar/>
    <main>
      if not state.has_table {
        <NoTable/>
      } else {
        <Totals/>
        <Notices/>
        <Stages/>
      }
    </main>
    <PasteDialog/>
    <dialog.ConfirmDialog/>
    <toasts.ToastList/>
  </div>
}

view Stages() {
  <tabs.Tabs
    id="stages"
    aria-label="Stages"
    items={Stage.all}
    selected={stages.current}
    on.select={stages.go_to(value)}
  >
    view label(stage) { {stage.label} }
  </tabs.Tabs>
  <tabs.Panel id="stages">
    <div class="stage" id="stage" tabindex="-1">
      match stages.current {
        :source => {
          <SourcePanel/>
          <NextButton stage={:definitions}>"Set up the definitions"</NextButton>
        }
        :definitions => {
          <EditorPanel/>
          <NextButton stage={:walk}>"Walk from one total to the other"</NextButton>
        }
        :walk => if state.has_walk {
          <WalkPanel/>
          <RowsPanel/>
          <NextButton stage={:agreement}>"Agree on a definition"</NextButton>
        } else if state.differences.is_empty() {
          <NothingToWalk/>
        } else {
          <TooManyToWalk/>
        }
        :agreement => <AgreementPanels/>
      }
    </div>
  </tabs.Panel>
}

view Notices() {
  if kept_table.source == :example {
    <p class="intro">
      <b>"This is an example, with made-up orders. "</b>
      "To find out why two reports of your own disagree, paste the table that they were run on."
    </p>
  }

  for warning in warnings.for_totals(state.setup, state.sheet) key warning.words {
    // The editor says so beside the fields themselves.
    if warning.is_of_unfinished() and stages.current == :definitions { continue }
    <Hint>{warning.words}</Hint>
  }
  if kept_table.is_lost_on_reload {
    <Hint>
      "This browser has no room to keep the table, so it will have to be pasted again after a reload."
    </Hint>
  }
}

view TopBar() {
  <header class="top-bar">
    <span class="wordmark">"Two Reports, Two Totals"</span>
    <menus.Menu class="ghost">
      view label() { "Examples" }
      for example in Example.all {
        <menus.MenuItem on.click={open_example(example)}>{example.figure}</menus.MenuItem>
      }
    </menus.Menu>
    <PasteButton>"Paste a table"</PasteButton>
  </header>
}

action open_example(example: Example) {
  skip if running

  if kept_table.source is :pasted(_, _) or state.has_own_work {
    detail = "What you've pasted or entered will be removed from this browser."
    if not await dialog.confirm("Open the example?", detail, accept: "Open the example") { return }
  }

  state.open_example(example)
  stages.go_to(:walk)
}
