// The fields for what one side asks of each group of rows.
import icons { Icon }
import ../rules/counting { Counting }
import ../rules/fitting
import ../rules/pairs { Side }
import ../rules/thresholds { Bound, ThresholdEntry }
import ../state
import ./filter_fields { PointHint, UnfinishedHint }

pub view ThresholdFields(side: Side, label: Str) {
  fn change(next: ThresholdEntry?) { state.change_setup(setup => setup.threshold.set(side, next)) }

  if state.setup.threshold.on(side) is some(entry) {
    <div class="part">
      <GroupFields entry={entry} label={label} on.change={change(value)}/>
      <button class="ghost icon small remove" aria-label="Remove {label}" on.click={change(none)}>
        <Icon name={icons.x}/>
      </button>
    </div>
    <div class="part"><MeasureFields entry={entry} label={label} on.change={change(value)}/></div>
    <div class="part"><LimitFields entry={entry} label={label} on.change={change(value)}/></div>
  } else {
    <button
      aria-label="Add a threshold: {state.names.of(side)}"
      on.click={change(fitting.fresh_threshold(state.setup.counting.on(side), state.sheet))}
    >
      <Icon name={icons.plus}/>"Add a threshold"
    </button>
  }
}

view GroupFields(entry: ThresholdEntry, label: Str, on.change: ThresholdEntry) {
  <span>"For each"</span>
  <select
    aria-label="{label}, group by"
    value={entry.column}
    on.change={on.change(ThresholdEntry { ..entry, column: value })}
  >
    for column in state.sheet.columns key column.name {
      <option value={column.name}>{column.name}</option>
    }
  </select>
  <label>
    <input
      type="checkbox"
      aria-label="{label}, ignoring case"
      checked={entry.ignores_case}
      on.change={on.change(ThresholdEntry { ..entry, ignores_case: checked })}
    />
    "ignoring case"
  </label>
}

view MeasureFields(entry: ThresholdEntry, label: Str, on.change: ThresholdEntry) {
  fn change(measure: Counting) { on.change(ThresholdEntry { ..entry, measure }) }

  <select
    aria-label="{label}, measure"
    value={entry.measure.method}
    on.change={change(fitting.with_method(entry.measure, value, state.sheet))}
  >
    <option value="rows">"the number of rows"</option>
    <option value="distinct">"the number of different values in"</option>
    <option value="sum" disabled={state.sheet.names_of(:number).is_empty()}>"the sum of"</option>
  </select>
  if entry.measure.method != :rows {
    <select
      aria-label="{label}, column"
      value={entry.measure.column}
      on.change={change(Counting { ..entry.measure, column: value })}
    >
      for column in fitting.columns_for(entry.measure.method, state.sheet) {
        <option value={column}>{column}</option>
      }
    </select>
  }
}

view LimitFields(entry: ThresholdEntry, label: Str, on.change: ThresholdEntry) {
  <select
    aria-label="{label}, comparison"
    value={entry.bound}
    on.change={on.change(ThresholdEntry { ..entry, bound: value })}
  >
    for bound in Bound.all { <option value={bound.name}>"is {bound.label}"</option> }
  </select>
  <input
    aria-label="{label}, limit"
    inputmode="decimal"
    value={entry.number}
    on.input={on.change(ThresholdEntry { ..entry, number: value })}
  />
  if entry.finished() is none { <UnfinishedHint missing={:number}/> }
  <PointHint number={entry.number}/>
}
