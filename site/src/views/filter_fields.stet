// The fields for one side of a filter: its first condition, and any that come after an "or".
import icons { Icon }
import ../rules/conditions { Entry }
import ../rules/filters { Alternative, Alternatives, Filter }
import ../rules/fitting
import ../rules/pairs { Side }
import ../state
import ./column_select { ColumnSelect }
import ./condition_fields { ConditionFields }
import ./field_row { FieldRow }
import ./hints { Hint }

pub view FilterFields(filter: Filter, side: Side, label: Str) {
  live alternatives = filter.alternatives.on(side)

  fn change(make_change: fn(edit Alternatives)) {
    var next: Alternatives = copy @alternatives
    make_change(edit next)
    state.change_setup(setup => setup.set_alternatives(filter.id, side, next))
  }

  for at, alternative in @alternatives key at {
    // The first can't be removed, or moved off the filter's column.
    if at == 0 {
      <ConditionFields
        column={alternative.column}
        entry={alternative.entry}
        label={label}
        on.change={change(all => all[at].entry = value)}
      />
    } else {
      <OrFields
        alternative={alternative}
        label="{label}, condition {at + 1}"
        on.change={change(all => all[at] = value)}
        on.remove={change(all => _ = all.remove(at))}
      />
    }
  }
  <button
    class="ghost small"
    aria-label="Or another condition: {label}"
    on.click={change(all => all.push(Alternative {
      column: filter.column,
      entry: Entry { operator: :one_of },
    }))}
  >
    <Icon name={icons.plus}/>"Or"
  </button>
  if @alternatives[0].entry.operator == :anything and @alternatives.size > 1 {
    <Hint>"Every row passes, since the first condition is “is anything”."</Hint>
  }
}

view OrFields(alternative: Alternative, label: Str, on.change: Alternative, on.remove) {
  <div class="alternative">
    <b>"or"</b>
    <FieldRow>
      <ColumnSelect
        label="{label}, column"
        columns={state.sheet.names()}
        chosen={alternative.column}
        on.change={on.change(fitting.with_column(alternative, value, state.sheet))}
      />
      <ConditionFields
        column={alternative.column}
        entry={alternative.entry}
        label={label}
        offers_anything={false}
        on.change={on.change(Alternative { ..alternative, entry: value })}
      />
    </FieldRow>
    <button class="ghost icon small" aria-label="Remove {label}" on.click={on.remove()}>
      <Icon name={icons.x}/>
    </button>
  </div>
}
