// The two definitions side by side, with a line for each clause.
import icons { Icon }
import widgets/menus
import ../rules/definitions { Period }
import ../rules/filters { Filter }
import ../rules/pairs { Side }
import ../rules/setups { Clause }
import ../rules/wording { Names }
import ../state
import ./column_select { ColumnSelect }
import ./counting_fields { CountingFields }
import ./date_field { DateField }
import ./field_row { FieldRow }
import ./filter_fields { FilterFields }
import ./hints { Hint }
import ./sides { SideName }
import ./source { NotationFields }
import ./threshold_fields { ThresholdFields }

pub view EditorPanel() {
  <section class="panel">
    <header>
      <h2>"How each report defines it"</h2>
      <div class="row">
        <button class="ghost small" disabled={not state.can_undo} on.click={state.undo_change()}>
          <Icon name={icons.undo_2}/>"Undo"
        </button>
        <button class="ghost small" disabled={not state.can_redo} on.click={state.redo_change()}>
          <Icon name={icons.redo_2}/>"Redo"
        </button>
      </div>
    </header>
    // A wrong guess here would move every total, so it's shown where the work begins.
    <NotationFields/>
    <div class="clauses" tabindex="-1">
      <NameFields/>
      for filter in state.setup.filters { <FilterLine filter={filter}/> }
      <AddFilter/>
      <DateLines/>
      <ClauseLine clause={:threshold}>
        view fields(side, label) { <ThresholdFields side={side} label={label}/> }
        <small class="muted across">
          "Measured over the rows that pass the filters and the period."
        </small>
      </ClauseLine>
      <ClauseLine clause={:counting}>
        view fields(side, label) {
          <CountingFields
            way={state.setup.counting.on(side)}
            label={label}
            on.change={state.change_setup(setup => setup.counting.set(side, value))}
          />
        }
      </ClauseLine>
    </div>
  </section>
}

view NameFields() {
  <div class="clause names">
    <label>
      "The figure"
      <input
        placeholder="e.g. Active customers"
        value={state.names.figure}
        on.input={state.rename(Names { ..state.names, figure: value })}
      />
    </label>
    <label>
      "Report A"
      <input
        placeholder="e.g. Finance"
        value={state.names.left}
        on.input={state.rename(Names { ..state.names, left: value })}
      />
    </label>
    <label>
      "Report B"
      <input
        placeholder="e.g. Marketing"
        value={state.names.right}
        on.input={state.rename(Names { ..state.names, right: value })}
      />
    </label>
  </div>
}

// `fields` draws one side's fields, and is given a label that says whose and which they are.
view ClauseLine(clause: Clause, fields: view(Side, Text), children: view()) {
  live title = wording.title(state.setup, clause)
  live differs = state.setup.differs(clause)

  <div class="clause" role="group" aria-label={@title}>
    <div class="about">
      <h3>{@title}</h3>
      <div class="compare">
        <span class="likeness" class.differs={@differs}>
          if @differs { "≠ Differs" } else { "= Same" }
        </span>
        if @differs {
          <button
            class="link"
            aria-label="Copy A to B: {@title}"
            on.click={state.change_setup(setup => setup.copy_across(clause, :left))}
          >
            "Copy A to B"
          </button>
        }
      </div>
      children()
    </div>
    for side in Side.all {
      <div class="side">
        <SideName side={side} is_brief={true}/>
        <FieldRow>fields(side, "{state.names.of(side)}: {@title}")</FieldRow>
      </div>
    }
  </div>
}

view FilterLine(filter: Filter) {
  <ClauseLine clause={:filter(filter.id)}>
    view fields(side, label) {
      <FilterFields filter={filter} side={side} label={label}/>
    }
    <button
      class="ghost icon small"
      aria-label="Remove {wording.title(state.setup, :filter(filter.id))}"
      on.click={state.change_setup(setup => setup.remove_filter(filter.id))}
    >
      <Icon name={icons.trash_2}/>
    </button>
  </ClauseLine>
}

view AddFilter() {
  live is_full = state.setup.filters.size == setups.max_filters

  <div class="clause add">
    <menus.Menu disabled={@is_full}>
      view label() { <Icon name={icons.plus}/> "Add a filter" }
      for column in state.sheet.columns key column.name {
        <menus.MenuItem on.click={state.change_setup(setup => setup.add_filter(column.name))}>
          {column.name}
        </menus.MenuItem>
      }
    </menus.Menu>
    <small class="muted">
      if @is_full {
        "There can be {setups.max_filters} filters at most."
      } else {
        "A report keeps a row only if it passes all of that report's filters."
      }
    </small>
  </div>
}

view DateLines() {
  live columns = state.sheet.names_of(:date)

  if @columns.is_empty() {
    <p class="clause muted">
      <span class="across">
        "This table has no column of dates, so neither report has a period."
      </span>
    </p>
    return
  }
  <ClauseLine clause={:date_column}>
    view fields(side, label) {
      <ColumnSelect
        label={label}
        columns={@columns}
        chosen={state.setup.date_column.on(side)}
        on.change={state.change_setup(setup => setup.date_column.set(side, value))}
      />
    }
  </ClauseLine>
  <ClauseLine clause={:period}>
    view fields(side, label) { <PeriodFields side={side} label={label}/> }
  </ClauseLine>
}

view PeriodFields(side: Side, label: Str) {
  live period = state.setup.period.on(side)

  fn change(next: Period) { state.change_setup(setup => setup.period.set(side, next)) }

  <DateField
    label="{label}, first day"
    date={@period.from}
    on.change={change(Period { ..@period, from: value })}
  />
  <span>"through"</span>
  <DateField
    label="{label}, last day"
    date={@period.to}
    on.change={change(Period { ..@period, to: value })}
  />
  if @period.is_backward() {
    <Hint>"This period ends before it begins, so no row is in it."</Hint>
  }
}
