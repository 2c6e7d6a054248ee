// The fields for a way of counting: of the whole table, or of each group under a threshold.
import ../rules/counting { Counting, Method }
import ../rules/fitting
import ../state
import ./column_select { ColumnSelect }

pub view CountingFields(way: Counting, label: Str, is_measure: Bool = false, on.change: Counting) {
  <select
    aria-label={if is_measure { "{label}, measure" } else { label }}
    value={way.method}
    on.change={on.change(fitting.with_method(way, value, state.sheet))}
  >
    for method in Method.all {
      words = if is_measure { measure_label(method) else continue } else { method.label }
      <option
        value={method.name}
        disabled={method == :sum and state.sheet.names_of(:number).is_empty()}
      >
        {words}
      </option>
    }
  </select>
  if way.method != :rows {
    <ColumnSelect
      label="{label}, column"
      columns={fitting.columns_for(way.method, state.sheet)}
      chosen={way.column}
      on.change={on.change(Counting { ..way, column: value })}
    />
  }
}

// A threshold's measure is part of a sentence, and always matches values exactly.
table measure_label(method: Method) -> Str? {
  :rows              => "the number of rows"
  :distinct          => "the number of different values in"
  :distinct_any_case => none
  :sum               => "the sum of"
}
