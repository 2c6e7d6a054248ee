// What one report asks of one column: first as it's entered, and then as it's applied.
import json { Json }
import time { Date }
import unicode
import ./amounts { Amount }
import ./columns { Column, Kind }

// What an operator needs beside it.
pub type Operand = nothing | values | text | number | date

pub table Operator | label: Str        | operand: Operand {
  anything         | "is anything"     | :nothing
  one_of           | "is one of"       | :values
  none_of          | "is none of"      | :values
  contains         | "contains"        | :text
  lacks            | "doesn't contain" | :text
  at_least         | "is at least"     | :number
  more_than        | "is more than"    | :number
  at_most          | "is at most"      | :number
  less_than        | "is less than"    | :number
  on_or_after      | "is on or after"  | :date
  on_or_before     | "is on or before" | :date
  blank            | "is blank"        | :nothing
  filled           | "is not blank"    | :nothing
}

pub table suits(operand: Operand, kind: Kind) -> Bool {
  :number | :number => true
  :number | _       => false
  :date   | :date   => true
  :date   | _       => false
  _       | _       => true
}

// A condition's fields, which may be half filled. Each kind of operand has a field of its own, so
// that trying another operator loses nothing.
pub data Entry {
  operator: Operator = :anything,
  values: List<Text> = [],
  text: Text = "",
  number: Text = "",
  date: Date? = none,
}

pub Entry is Json

// Text to look for in any case. It's quoted as it was typed, and matched as it's folded.
pub type Search { pub readonly typed: Text, folded: Text }
  claim @folded.bytes == unicode.folded(@typed)

pub fn Search.new(typed: Str) -> Search { Search { typed, folded: unicode.fold_simple(typed) } }

pub type Condition =
  | anything
  | one_of(List<Text>)
  | none_of(List<Text>)
  | contains(Search)
  | lacks(Search)
  | at_least(Amount)
  | more_than(Amount)
  | at_most(Amount)
  | less_than(Amount)
  | on_or_after(Date)
  | on_or_before(Date)

pub fn Condition.is_same_as(self, other: Condition) -> Bool {
  match (self, other) {
    (:contains(one), :contains(two)) | (:lacks(one), :lacks(two)) => one.folded == two.folded
    else => self == other
  }
}

// Entries that mean the same give conditions that are the same.
pub fn Entry.finished(self) -> Condition? {
  match @operator {
    :anything => Condition.anything
    :one_of => Condition.one_of(try @chosen_values())
    :none_of => Condition.none_of(try @chosen_values())
    :contains => Condition.contains(try @search())
    :lacks => Condition.lacks(try @search())
    :at_least => Condition.at_least(try @limit())
    :more_than => Condition.more_than(try @limit())
    :at_most => Condition.at_most(try @limit())
    :less_than => Condition.less_than(try @limit())
    :on_or_after => Condition.on_or_after(try @date)
    :on_or_before => Condition.on_or_before(try @date)
    :blank => Condition.one_of([""])
    :filled => Condition.none_of([""])
  }
}

// Picked values are no part of the wording while the operator doesn't read them.
pub fn Entry.is_worded_as(self, other: Entry) -> Bool {
  if @operator.operand == :values {
    self == other
  } else {
    self == Entry { ..other, values: @values }
  }
}

// Its decimal mark is a point whatever the table's is, so that a saved definition keeps its
// meaning.
pub fn read_limit(number: Str) -> Amount? { Amount.read(amounts.with_plain_spaces(number).trim()) }

fn Entry.limit(self) -> Amount? { read_limit(@number) }

fn Entry.chosen_values(self) -> List<Text>? {
  if @values.is_empty() { none } else { @values.sorted() }
}

fn Entry.search(self) -> Search? {
  if @text.is_blank() { none } else { Search(unicode.trim(@text)) }
}

// A cell that isn't a number or a date fails every comparison with one.
pub fn Condition.accepts(self, column: Column, row: Size) -> Bool {
  match self {
    :anything => true
    :one_of(values) => values.has(column.cells[row])
    :none_of(values) => not values.has(column.cells[row])
    :contains(search) => unicode.fold_simple(column.cells[row]).contains(search.folded)
    :lacks(search) => not unicode.fold_simple(column.cells[row]).contains(search.folded)
    :at_least(limit) => column.amount(row) is some(amount) and amount >= limit
    :more_than(limit) => column.amount(row) is some(amount) and amount > limit
    :at_most(limit) => column.amount(row) is some(amount) and amount <= limit
    :less_than(limit) => column.amount(row) is some(amount) and amount < limit
    :on_or_after(limit) => column.date(row) is some(date) and date >= limit
    :on_or_before(limit) => column.date(row) is some(date) and date <= limit
  }
}
