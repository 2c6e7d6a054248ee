// The table itself, and how its cells were read.
import fields
import extra/data_table
import widgets/dialog
import ../kept_table
import ../rules/columns { Notation }
import ../rules/warnings
import ../state
import ./cells
import ./hints { Hint }
import ./paste { PasteButton }

pub view SourcePanel() {
  <section class="panel">
    <header>
      <h2>"The rows that both reports use"</h2>
      if kept_table.source != :example {
        <button class="ghost" on.click={forget()}>"Forget this table"</button>
      }
    </header>
    <ul class="kinds" aria-label="Columns">
      for column in state.sheet.columns key column.name {
        <li><b>{column.name}</b> " " <span class="muted">{column.kind.label}</span></li>
      }
    </ul>
    if state.sheet.null_count > 0 {
      <p>
        "{state.sheet.null_count.with_noun("cell was", "cells were")} taken as blank, since NULL, null and \\N stand for no value."
      </p>
    }
    <NotationFields/>
    for warning in warnings.for_table_tab(state.setup, state.sheet) { <Hint>{warning}</Hint> }
    <Preview/>
  </section>
}

action forget() {
  skip if running

  detail = "The table and the definitions will be removed from this browser."
  if await dialog.confirm("Forget this table?", detail, accept: "Forget it", is_destructive: true) {
    // Another tab may have put its own table and definitions in their place meanwhile.
    if state.has_table { state.forget() }
  }
}

// Each choice is offered only if some cell depends on it.
pub view NotationFields() {
  live date = state.sheet.ambiguous_date(kept_table.notation.is_day_first)
  live number = state.sheet.ambiguous_number(kept_table.notation.has_decimal_comma)

  if @date is some(cell) {
    <label>
      <input
        type="checkbox"
        checked={kept_table.notation.is_day_first}
        on.change={state.set_notation(Notation { ..kept_table.notation, is_day_first: checked })}
      />
      "The day comes before the month, in dates such as {cell}"
    </label>
  }
  if @number is some(cell) {
    <label>
      <input
        type="checkbox"
        checked={kept_table.notation.has_decimal_comma}
        on.change={state.set_notation(Notation {
          ..kept_table.notation,
          has_decimal_comma: checked,
        })}
      />
      "The comma is the decimal mark, in numbers such as {cell}"
    </label>
  }
}

data Line { number: Int, words: Text }
Line is fields.Fields

view Preview() {
  live lines = List.filled_by(state.sheet.row_count, row => Line {
    number: row + 1,
    words: cells.words(state.sheet, row),
  })

  live columns =
    [data_table.column("number", "Row", also_shows: ["words"])] + cells.columns(state.sheet)
  live table = data_table.table(@lines, line => "{line.number}", @columns)

  <data_table.DataTable table={@table} label="The table" cards={false} class="pin-first">
    view cell(line, field) {
      if field == "number" {
        "{line.number}"
      } else {
        "{cells.text_at(state.sheet, line.number - 1, field)}"
      }
    }
  </data_table.DataTable>
}

pub view NoTable() {
  <section class="panel blank no-table">
    <h1>"Why do the two reports disagree?"</h1>
    match state.why_no_table {
      :not_pasted => <p>
        "Paste the rows that both were run on, say how each one filters, dates and counts them, and see which difference accounts for what."
      </p>
      :not_kept => <p>
        "This browser couldn't keep your table, but it has your definitions. Paste the table again to go on."
      </p>
      :too_large_in_other_tab => <p role="status">
        "Another tab has opened a table that's too large for this browser to keep, so this tab can't show it. Paste that table here to go on."
      </p>
      :forgotten_in_other_tab => <p role="status">
        "Another tab has forgotten the table. Paste one to go on."
      </p>
    }
    <PasteButton>"Paste your table"</PasteButton>
  </section>
}
