// A filter as each of the two reports has entered it.
import json { Json }
import ./columns
import ./conditions { Entry }
import ./definitions { Criterion, Requirement }
import ./pairs { Pair, Side, both }

// One of a side's conditions. A row passes if any of them holds.
pub data Alternative { column: Text, entry: Entry }

pub type Alternatives = List<Alternative> where it.size > 0

// `column` gives the filter its title. Each side's first condition is on that column, and those
// that come after an "or" may be on any.
pub data Filter { key id: Int, column: Text, alternatives: Pair<Alternatives> }

pub Filter is Json {
  version = 2
  fn upgrade(take old: FilterV1) -> Filter { old.upgraded() }
}

// Neither side asks anything yet.
pub fn Filter.new(id: Int, column: Str) -> Filter {
  Filter { id, column, alternatives: both(asking_nothing(column)) }
}

pub fn asking_nothing(column: Str) -> Alternatives { [Alternative { column, entry: Entry {} }] }

// While any of a side's conditions is unfinished, that side filters nothing.
pub fn Filter.requirement(self, side: Side) -> Requirement {
  if @finished(side) is some(required) and not required.allows_anything() { return required }
  Requirement(@column, :anything)
}

pub fn Filter.finished(self, side: Side) -> Requirement? {
  var required = Requirement { any_of: [] }
  for alternative in @alternatives.on(side) {
    criterion = Criterion {
      column: alternative.column,
      condition: try alternative.entry.finished(),
    }

    if not required.has(criterion) { required.any_of.push(criterion) }
  }

  required
}

pub fn Filter.differs(self) -> Bool { not @requirement(:left).is_same_as(@requirement(:right)) }

pub fn Filter.columns(self) -> List<Text> {
  (@alternatives.left + @alternatives.right).map(alternative => alternative.column)
}

// As earlier releases saved a filter, with each side's first condition apart from the rest.
data FilterV1 {
  key id: Int,
  column: Text,
  entries: Pair<Entry> = both(Entry {}),
  alternatives: Pair<List<Alternative>> = Pair { left: [], right: [] },
}

pub FilterV1 is Json

fn FilterV1.upgraded(self) -> Filter {
  claim result.id == @id and result.column == @column
  claim every side: Side {
    result.alternatives.on(side)[0].column == @column
      and result.alternatives.on(side)[1..] == @alternatives.on(side)
  }

  // No first condition is left with a null, whichever operator it's given later.
  claim every side: Side {
    every value in result.alternatives.on(side)[0].entry.values { not columns.is_null(value) }
  }

  // Nobody is held to a wording that has changed since they agreed.
  claim result.alternatives.agreed is none
    or (result.alternatives.agreed == @entries.agreed and every side: Side {
      result.alternatives.on(side)[0].entry.is_worded_as(@entries.on(side))
        and result.alternatives.on(side)[0].entry.finished() == @entries.on(side).finished()
    })

  (left, right) = (@joined(:left), @joined(:right))
  stands = left[0].entry.is_worded_as(@entries.left) and right[0].entry.is_worded_as(@entries.right)
  agreed = if stands { @entries.agreed } else { none }
  Filter { id: @id, column: @column, alternatives: Pair { left, right, agreed } }
}

// A first condition may have picked a null when those were read as text, and it's now a blank. The
// others can't have, since nulls became blanks before there was an "or".
fn FilterV1.joined(self, side: Side) -> Alternatives {
  saved = @entries.on(side)
  picked = Set.of(saved.values.map(value => if columns.is_null(value) { Text("") } else { value }))
  first = Alternative { column: @column, entry: Entry { ..saved, values: picked.keys() } }
  [first] + @alternatives.on(side)
}
