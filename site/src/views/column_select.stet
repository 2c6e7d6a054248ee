pub view ColumnSelect(label: Str, columns: [Text], chosen: Text, on.change: Text) {
  <select aria-label={label} value={chosen} on.change={on.change(value)}>
    for column in columns { <option value={column}>{column}</option> }
  </select>
}
