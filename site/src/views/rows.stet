// The rows behind the walk.
import fields
import extra/data_table
import ../rules/amounts { Amount }
import ../rules/ledger { Selection }
import ../rules/pairs { Side }
import ../rules/row_text
import ../rules/wording
import ../state
import ./cells
import ./sharing { DownloadButton }
import ./swatches { Swatch }

data Line {
  number: Int,
  outcome: Text,
  overlap: Text,
  change: Amount,
  left: Text,
  right: Text,
  words: Text,
}

Line is fields.Fields

var wanted = Selection.moved

// A step that has gone since it was picked can't be shown.
pub live selection = if @choices.has(@wanted) { @wanted } else { Selection.moved }

live choices = [Selection.moved]
  + state.comparison.differences.map(clause => Selection.step(clause))
  + [Selection.order_dependent, :canceled_out, :all]

pub fn bring_up(rows: Selection) {
  @wanted = rows
  Window.focus("which-rows")
  Window.scroll_to("rows")
}

pub view RowsPanel() {
  <section class="panel" id="rows">
    <header>
      <h2>"The rows behind it"</h2>
      <label class="which">
        "Show"
        <select
          id="which-rows"
          value={@choices.find(@selection) else 0}
          on.change={@wanted = @choices[value]}
        >
          for at, choice in @choices key at { <option value="{at}">{describe(choice)}</option> }
        </select>
      </label>
    </header>
    if Side.all.any(
      side => state.setup.counting.on(side).method is :distinct | :distinct_any_case
    ) {
      <p class="muted">
        "Where different values are counted, one row stands for each value. The value's other rows "
        "can keep it in a total too, so the steps that affect them affect that row."
      </p>
    }
    if state.setup.has_threshold() {
      <p class="muted">
        "With a threshold, a filter can move a row that it never refuses, by taking the row's group over "
        "or under the limit."
      </p>
    }
    // Each selection starts on its first page, and without the last one's search.
    <RowsTable key={describe(@selection)}/>
  </section>
}

fn describe(choice: Selection) -> Text {
  match choice {
    :moved => "Rows in any step"
    :step(clause) => "Step {(state.comparison.differences.find(clause) else 0) + 1}: {wording.title(state.setup, clause)}"
    :order_dependent => "Rows that depend on the order"
    :canceled_out => "Rows that cancel out"
    :all => "Every row"
  }
}

// The cells that explain a step come before the verdicts, where they're seen without scrolling.
fn arranged_columns() -> List<data_table.Column> {
  pasted = cells.columns(state.sheet)
  telling = if @selection is :step(clause) { state.setup.columns_in(clause) } else { [] }
  (first, rest) = (pasted[..min(1, pasted.size)], pasted[min(1, pasted.size)..])
  var columns: List<data_table.Column> = [data_table.column("number", "Row", also_shows: ["words"])]
  columns.extend(first)
  columns.append(rest.filter(column => telling.has(column.label)))
  columns.push(data_table.column("change", "Change", searchable: false))
  columns.push(data_table.column("outcome", "In the walk", also_shows: ["overlap"]))
  for side in Side.all {
    columns.push(data_table.column(side.name, state.names.of(side)))
  }

  for column in rest {
    if not telling.has(column.label) {
      columns.push(data_table.Column { ..column, cell_class: "wide-only" })
    }
  }

  columns
}

view RowsTable() {
  var query = data_table.Query { page_size: 10 }
  live lines = ledger.select(state.comparison, state.outcomes, @selection).map(row => line_for(row))
  live columns = arranged_columns()
  live table =
    data_table.table(@lines, line => "{line.number}", @columns, @query, on.query: @query = value)

  <data_table.DataTable
    table={@table}
    label="Rows"
    empty="There are no such rows."
    class="pin-first"
  >
    view buttons() { <DownloadButton/> }
    view cell(line, field) {
      match field {
        "number" => "{line.number}"
        "outcome" => <OutcomeCell line={line}/>
        "change" => <b class="row-change">
          if line.change != 0 { {state.show_change(line.change)} }
        </b>
        "left" => <span class="standing">{line.left}</span>
        "right" => <span class="standing">{line.right}</span>
        else => "{cells.text_at(state.sheet, line.number - 1, field)}"
      }
    }
  </data_table.DataTable>
}

view OutcomeCell(line: Line) {
  <span class="outcome">
    if state.outcomes.get(line.number - 1) is some(:moves(_, kind)) { <Swatch kind={kind}/> }
    <span>
      <span class="verdict">{line.outcome}</span>
      if not line.overlap.is_empty() { <small class="overlap">{line.overlap}</small> }
    </span>
  </span>
}

fn line_for(row: Size) -> Line {
  comparison = state.comparison
  Line {
    number: row + 1,
    outcome: row_text.outcome(state.outcomes[row], row, comparison),
    overlap: row_text.overlap(row, comparison),
    change: comparison.walk.shares[row].change(),
    left: row_text.standing(row, :left, comparison, state.setup),
    right: row_text.standing(row, :right, comparison, state.setup),
    words: cells.words(state.sheet, row),
  }
}
