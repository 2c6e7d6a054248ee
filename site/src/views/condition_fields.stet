// The fields for one condition of a filter.
import text_search
import widgets/combobox { MultiSelect, Option }
import ../kept_table
import ../rules/amounts { Amount }
import ../rules/conditions { Entry, Operand, Operator, suits }
import ../state
import ./date_field { DateField }
import ./hints { Hint }

// A column of ids has thousands of values, which are found by typing and not by scrolling.
const max_options = 50

pub view ConditionFields(
  column: Str,
  entry: Entry,
  label: Str,
  offers_anything: Bool = true,
  on.change: Entry,
) {
  kind = state.sheet.find(column)?.kind else return

  <select
    aria-label={label}
    value={entry.operator}
    on.change={on.change(Entry { ..entry, operator: value })}
  >
    for operator in Operator.all {
      if operator == :anything and not offers_anything { continue }
      if suits(operator.operand, kind) { <option value={operator.name}>{operator.label}</option> }
    }
  </select>
  match entry.operator.operand {
    :nothing => {}
    :values => <ValuesField
      column={column}
      values={entry.values}
      label="{label}, values"
      on.change={on.change(Entry { ..entry, values: value })}
    />
    :text => <input
      aria-label="{label}, text"
      value={entry.text}
      on.input={on.change(Entry { ..entry, text: value })}
    />
    :number => <input
      aria-label="{label}, number"
      inputmode="decimal"
      value={entry.number}
      on.input={on.change(Entry { ..entry, number: value })}
    />
    :date => <DateField
      label="{label}, date"
      date={entry.date}
      on.change={on.change(Entry { ..entry, date: value })}
    />
  }
  if entry.finished() is none { <UnfinishedHint missing={entry.operator.operand}/> }
  if entry.operator.operand == :number { <PointHint number={entry.number}/> }
}

pub view UnfinishedHint(missing: Operand) {
  <Hint>"Not applied yet. {what_is_missing(missing)}"</Hint>
}

pub view PointHint(number: Str) {
  if number.has('.') and kept_table.notation.has_decimal_comma {
    <Hint>
      "The point is the decimal mark here, so {reading_of(conditions.read_limit(number))}."
    </Hint>
  }
}

// By itself, "read as 1.234" would look like a thousand and more to someone who writes commas.
fn reading_of(limit: Amount?) -> Text {
  digits = amounts.show_ungrouped(limit else return "this couldn't be read")
  "this was read as {digits}. The table would write that as {digits.replace(".", ",")}"
}

table what_is_missing(operand: Operand) -> Str {
  :values => "Pick at least one value."
  :number => "Enter a number such as 1250.5, with no commas."
  :date   => "Enter a date."
  else    => "Enter some text."
}

view ValuesField(column: Str, values: [Text], label: Str, on.change: List<Text>) {
  var search = ""
  live tally = state.sheet.find(column)?.tally() else []
  live counts = Map.of(@tally, pair => pair)
  live options = matching(@tally, @search, values)

  <MultiSelect
    aria-label={label}
    placeholder={if values.is_empty() { "Pick values" } else { "" }}
    chosen={values.map(option_for)}
    options={@options}
    no_options="No other value matches."
    on.search={@search = value}
    on.change={on.change(value.map(option => option.value))}
  >
    view row(option) {
      <span class="value">{option.label}</span>
      <small class="muted">{(@counts.get(option.value) else 0).with_noun("row", "rows")}</small>
    }
  </MultiSelect>
}

// An exact match comes first, so that it can't be crowded out by commoner values that contain it.
fn matching(tally: [(Text, Int)], search: Str, picked: [Text]) -> List<Option> {
  var found = tally.map(((value, _)) => option_for(value))
  found.retain(option => not picked.has(option.value))
  if not search.is_blank() {
    found.retain(option => text_search.contains(option.label, search.trim()))
    found.sort_by(option => option.label.size != search.trim().size)
  }

  found.truncate(max_options)
  found
}

fn option_for(value: Text) -> Option {
  Option { value, label: if value.is_empty() { "(blank)" } else { value } }
}
