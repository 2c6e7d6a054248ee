// The fields for what one side asks of each group of rows.
import icons { Icon }
import ../rules/fitting
import ../rules/pairs { Side }
import ../rules/thresholds { Bound, ThresholdEntry }
import ../state
import ./column_select { ColumnSelect }
import ./condition_fields { PointHint, UnfinishedHint }
import ./counting_fields { CountingFields }

pub view ThresholdFields(side: Side, label: Str) {
  fn change(next: ThresholdEntry?) { state.change_setup(setup => setup.threshold.set(side, next)) }

  if state.setup.threshold.on(side) is some(entry) {
    <div class="part">
      <GroupFields entry={entry} label={label} on.change={change(value)}/>
      <button class="ghost icon small remove" aria-label="Remove {label}" on.click={change(none)}>
        <Icon name={icons.x}/>
      </button>
    </div>
    <div class="part">
      <CountingFields
        way={entry.measure}
        label={label}
        is_measure={true}
        on.change={change(ThresholdEntry { ..entry, measure: value })}
      />
    </div>
    <div class="part"><LimitFields entry={entry} label={label} on.change={change(value)}/></div>
  } else {
    <button
      aria-label="Add a threshold: {state.names.of(side)}"
      on.click={change(fitting.fresh_threshold(state.setup.counting.on(side), state.sheet))}
    >
      <Icon name={icons.plus}/>"Add a threshold"
    </button>
  }
}

view GroupFields(entry: ThresholdEntry, label: Str, on.change: ThresholdEntry) {
  <span>"For each"</span>
  <ColumnSelect
    label="{label}, group by"
    columns={state.sheet.names()}
    chosen={entry.column}
    on.change={on.change(ThresholdEntry { ..entry, column: value })}
  />
  <label>
    <input
      type="checkbox"
      aria-label="{label}, ignoring case"
      checked={entry.ignores_case}
      on.change={on.change(ThresholdEntry { ..entry, ignores_case: checked })}
    />
    "ignoring case"
  </label>
}

view LimitFields(entry: ThresholdEntry, label: Str, on.change: ThresholdEntry) {
  <select
    aria-label="{label}, comparison"
    value={entry.bound}
    on.change={on.change(ThresholdEntry { ..entry, bound: value })}
  >
    for bound in Bound.all { <option value={bound.name}>"is {bound.label}"</option> }
  </select>
  <input
    aria-label="{label}, limit"
    inputmode="decimal"
    value={entry.number}
    on.input={on.change(ThresholdEntry { ..entry, number: value })}
  />
  if entry.finished() is none { <UnfinishedHint missing={:number}/> }
  <PointHint number={entry.number}/>
}
