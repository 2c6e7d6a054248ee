// The dialog that takes a new table, and says what it found before anything is replaced.
import icons { Icon }
import uploads
import widgets/dialog
import ../rules/fitting
import ../rules/sheets { Problem, Sheet }
import ../rules/warnings
import ../stages
import ../state
import ./hints { Hint }

var is_open = false

pub view PasteButton(children: view()) {
  <button class="primary" on.click={@is_open = true}>
    <Icon name={icons.clipboard_paste}/>children()
  </button>
}

pub view PasteDialog() {
  if @is_open {
    <dialog.Dialog class="paste" aria-label="Paste a table" on.close={@is_open = false}>
      <PasteForm/>
    </dialog.Dialog>
  }
}

type Draft = ready(Sheet) | refused(Problem)

fn read_draft(text: Str) -> Draft {
  :ready(Sheet.read(text) catch problem { return :refused(problem) })
}

view PasteForm() {
  var text = ""
  var is_unreadable = false

  // It's none until the box is touched, and then it no longer follows the table.
  var chose_to_keep: Bool? = none

  live draft = read_draft(@text)
  live all_fit = @draft is :ready(sheet) and fitting.fits(state.entered_setup, sheet)
  live keeps = state.has_own_work and (@chose_to_keep else @all_fit)

  action open_files(files: List<File>) {
    restart if running

    found = await Files.read_text(files.first() else return)
    @is_unreadable = found is none
    @text = found else ""
  }

  fn use_draft() {
    :ready(sheet) = @draft else return
    state.open_table(@text, sheet, @keeps)
    stages.go_to(:definitions)
    @is_open = false
  }

  <form on.submit={use_draft()}>
    <h2>"Paste a table"</h2>
    <p class="muted">
      "Copy the rows that both reports were run on, with their header, from a spreadsheet or a CSV file. "
      "They stay in this browser."
    </p>
    <uploads.DropZone class="drop" on.files={open_files(value)}>
      // Excel copies a picture of the cells along with their text, which the zone would take for a
      // file.
      <textarea
        aria-label="Your table"
        autofocus
        wrap="off"
        spellcheck="false"
        placeholder="customer,status,paid_on\nC-101,paid,2026-10-03"
        value={edit @text}
        on.input={@is_unreadable = false}
        on.paste={event.stop_propagation()}
      ></textarea>
      <uploads.FileButton
        class="small"
        accept=".csv,.tsv,.txt,text/*"
        multiple={false}
        on.files={open_files(value)}
      >
        "Or open a file"
      </uploads.FileButton>
    </uploads.DropZone>
    <p class="found" role="status">
      if @is_unreadable {
        "That file isn't UTF-8 text. Open it in your spreadsheet, copy its cells and paste them here."
      } else if not @text.is_empty() {
        "{describe(@draft)}"
      }
    </p>
    if state.has_own_work and @draft is :ready(sheet) {
      if warnings.for_paste(state.entered_setup, sheet) is some(words) {
        <p>{words}</p>
      }
      <label>
        <input type="checkbox" checked={@keeps} on.change={@chose_to_keep = checked}/>
        if @all_fit {
          "Keep the two definitions"
        } else {
          "Keep the clauses that fit this table's columns"
        }
      </label>
      if not @keeps {
        <Hint>"The definitions and names that you have now will be removed."</Hint>
      } else if not @all_fit {
        <Hint>"Those that don't fit will be removed."</Hint>
      }
    }
    <footer>
      <button type="button" on.click={@is_open = false}>"Cancel"</button>
      <button class="primary" disabled={@draft is :refused(_)}>"Use this table"</button>
    </footer>
  </form>
}

fn describe(draft: Draft) -> Text {
  match draft {
    :refused(problem) => problem.advice()
    :ready(sheet) => {
      names = sheet.names()
      "Found {sheet.row_count.with_noun("row", "rows")} and {names.size.with_noun("column", "columns")}: {names.join(", ")}."
    }
  }
}
