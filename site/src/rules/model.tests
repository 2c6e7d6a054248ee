// Generated tables and definitions, and a slow model of what README.md says about them. The model
// reads the generated values, and calls none of the code that it's compared with.
import time { Date }
import ./conditions { Entry, Operator }
import ./counting { Counting, Method }
import ./definitions { Period }
import ./filters { Alternative }
import ./pairs { Pair, Side }
import ./setups { Clause, Setup }
import ./sheets { Sheet }
import ./thresholds { Bound, ThresholdEntry }

// Few values, so that generated rows share customers and generated filters overlap.
pub type Few = Int where 0 <= it <= 2
pub type Name = ann | upper_ann | bo | cy | blank
pub type Field = tag0 | tag1 | tag2 | name0 | name1 | day0 | day1 | amount0 | amount1
pub data Row { names: [Name; 2], tags: [Few; 3], days: [Few?; 2], amounts: [Sum?; 2] }

// What one side asks in a filter. The numbers pick from the values that its column can have.
pub data Ask { operator: Operator, pick: Few, other_pick: Few? }

// A further condition of a filter.
pub data Or { field: Field, ask: Ask }

// What one side asks of each group of rows. The first number picks the column to group by.
pub data Hurdle {
  group: Few,
  ignores_case: Bool,
  method: Method,
  second: Bool,
  bound: Bound,
  limit: Few,
}

pub data Choices {
  asks: [Ask?; 3],
  ors: [[Or?; 2]; 3],
  day: Bool,
  from: Few?,
  to: Few?,
  hurdle: Hurdle?,
  method: Method,
  second: Bool,
}

pub type Hurdles = absent | shared | apart

pub data World {
  rows: [Row; 7],
  fields: [Field; 3],
  left: Choices,
  right: Choices,
  counts_alike: Bool,
  // Many operators refuse most rows. These filters each refuse one tag, and leave more to overlap.
  only_refuses_tags: Bool,
  has_ors: Bool,
  hurdles: Hurdles,
}

// The three filters come first, and a mix has a side for each of these, in this order.
pub const clauses: List<Clause> = [
  :filter(1), :filter(2), :filter(3), :date_column, :period, :threshold, :counting,
]

table spelled(name: Name) -> Str {
  :ann       => "ann"
  :upper_ann => "ANN"
  :bo        => "bo"
  :cy        => "cy"
  :blank     => ""
}

fn date_of(day: Few?) -> Date? { Date.of(2026, 1, 1 + try day) }

fn date_text(day: Few?) -> Text {
  if date_of(day) is some(date) { "{date}" } else { "" }
}

// One of these is what a counted row adds, and as text the last two would be in the other order.
pub table Sum | amount: Int {
  refund      | -2
  zero        | 0
  one         | 1
  two         | 2
  ten         | 10
}

pub fn Row.cell(self, field: Field) -> Text {
  match field {
    :tag0 | :tag1 | :tag2 => "{@tags[Int(field)]}"
    :name0 | :name1 => spelled(@names[Int(field == :name1)])
    :day0 | :day1 => date_text(@days[Int(field == :day1)])
    :amount0 | :amount1 => @amounts[Int(field == :amount1)].map(sum => "{sum.amount}") else ""
  }
}

pub fn World.text(self) -> Text {
  lines = @rows.map(row => Field.all.map(field => row.cell(field)).join(","))
  "{Field.all.map(field => Text(field.name)).join(",")}\n{lines.join("\n")}"
}

pub fn World.sheet(self) -> Sheet { Sheet.read(@text()) }

pub fn World.choices(self, side: Side) -> Choices {
  var choices = if side == :left { copy @left } else { copy @right }
  if @counts_alike {
    (choices.method, choices.second) = (@left.method, @left.second)
  }

  if @hurdles == :absent { choices.hurdle = none }
  if @hurdles == :shared { choices.hurdle = @left.hurdle }
  if not @has_ors { choices.ors = [[none; 2]; 3] }
  for edit ask in choices.asks {
    if @only_refuses_tags and ask is some(asked) {
      ask = Ask { operator: :none_of, pick: asked.pick, other_pick: none }
    }
  }

  choices
}

// A filter's column suits its operators, where they can both be suited. Filters may share one.
pub fn World.field(self, filter: Size) -> Field {
  drawn = Int(@fields[filter])
  if @only_refuses_tags { return Field.all[(drawn + filter) % 3] }
  for side in Side.all {
    match @choices(side).asks[filter]?.operator.operand {
      some(:number) => return [Field.amount0, :amount1][drawn % 2]
      some(:date) => return [Field.day0, :day1][drawn % 2]
      else => {}
    }
  }

  @fields[filter]
}

// It's on a column that suits its operator, which is never "is anything".
fn Or.suited(self) -> Or {
  match @ask.operator.operand {
    :number => Or { ..self, field: [Field.amount0, :amount1][Int(@field) % 2] }
    :date => Or { ..self, field: [Field.day0, :day1][Int(@field) % 2] }
    _ if @ask.operator == :anything => Or { ..self, ask: Ask { ..@ask, operator: :one_of } }
    else => self
  }
}

fn Choices.ors_in(self, filter: Size) -> List<Or> {
  @ors[filter].filter_map(drawn => drawn?.suited())
}

fn Ask.values(self, field: Field) -> List<Text> {
  var picks: List<Few> = [@pick]
  if @other_pick is some(other) and other != @pick { picks.push(other) }
  picks.map(pick => match field {
    :tag0 | :tag1 | :tag2 => "{pick}"
    :name0 | :name1 => Text(["ann", "bo", ""][pick])
    :day0 | :day1 => date_text(pick)
    :amount0 | :amount1 => "{pick}"
  })
}

fn Ask.text(self, field: Field) -> Text {
  if field is :name0 | :name1 { ["aN", "N", "b"][@pick] } else { "{@pick}" }
}

// Every field is filled in, though an operator should read only its own.
fn Ask.entry(self, field: Field) -> Entry {
  Entry {
    operator: @operator,
    values: @values(field),
    text: @text(field),
    number: "{@pick}",
    date: date_of(@pick),
  }
}

fn Ask.accepts(self, field: Field, row: Row) -> Bool {
  cell = row.cell(field)
  amount = if field is :amount0 | :amount1 { cell.to_int() } else { none }
  day = if field is :day0 | :day1 { row.days[Int(field == :day1)] } else { none }
  match @operator {
    :anything => true
    :one_of => @values(field).has(cell)
    :none_of => not @values(field).has(cell)
    :contains => cell.upper_ascii().contains(@text(field).upper_ascii())
    :lacks => not cell.upper_ascii().contains(@text(field).upper_ascii())
    :at_least => amount is some(found) and found >= @pick
    :more_than => amount is some(found) and found > @pick
    :at_most => amount is some(found) and found <= @pick
    :less_than => amount is some(found) and found < @pick
    :on_or_after => day is some(found) and found >= @pick
    :on_or_before => day is some(found) and found <= @pick
    :blank => cell == ""
    :filled => cell != ""
  }
}

fn Choices.counted_field(self) -> Field? {
  match @method {
    :rows => none
    :sum => [Field.amount0, :amount1][Int(@second)]
    else => [Field.name0, :name1][Int(@second)]
  }
}

fn Hurdle.grouped_field(self) -> Field { [Field.name0, :name1, :tag0][@group] }

fn Hurdle.measured_field(self) -> Field? {
  match @method {
    :rows => none
    :sum => [Field.amount0, :amount1][Int(@second)]
    else => [Field.name1, :day0][Int(@second)]
  }
}

fn Hurdle.entry(self) -> ThresholdEntry {
  ThresholdEntry {
    column: @grouped_field().name,
    ignores_case: @ignores_case,
    measure: Counting { method: @method, column: @measured_field()?.name else "" },
    bound: @bound,
    number: "{@limit}",
  }
}

fn Row.spelling(self, field: Field, ignores_case: Bool) -> Text {
  if ignores_case { @cell(field).upper_ascii() } else { @cell(field) }
}

// The measure of a row's group, if there's a threshold and it has one.
pub fn World.measure(self, row: Row, choices: Choices) -> Int? {
  hurdle = try choices.hurdle
  name = row.spelling(hurdle.grouped_field(), hurdle.ignores_case)
  if name == "" { return none }
  group = @rows.filter(other => {
    other.spelling(hurdle.grouped_field(), hurdle.ignores_case) == name
      and @objections(other, choices).is_empty()
  })

  field = hurdle.measured_field() else return group.size
  cells = group.map(other => other.spelling(field, hurdle.method == :distinct_any_case))
  if hurdle.method == :sum { return cells.sum(cell => cell.to_int() else 0) }
  Set.of(cells.filter(cell => cell != "")).size
}

fn World.clears(self, row: Row, choices: Choices) -> Bool {
  hurdle = choices.hurdle else return true
  margin = (@measure(row, choices) else return false) - hurdle.limit
  match hurdle.bound {
    :at_least => margin >= 0
    :more_than => margin >= 1
    :at_most => margin <= 0
    :less_than => margin <= -1
  }
}

// What the analyst would enter.
pub fn World.setup(self) -> Setup {
  var setup = Setup {}
  for filter in 0..3 { setup.add_filter(@field(filter).name) }
  for side in Side.all {
    choices = @choices(side)
    for filter, ask in choices.asks {
      field = @field(filter)
      first = Alternative { column: field.name, entry: ask?.entry(field) else Entry {} }
      setup.set_alternatives(
        filter + 1,
        side,
        [first] + choices.ors_in(filter).map(other => {
          Alternative { column: other.field.name, entry: other.ask.entry(other.field) }
        }),
      )
    }

    setup.date_column.set(side, "day{Int(choices.day)}")
    setup.period.set(side, Period { from: date_of(choices.from), to: date_of(choices.to) })
    setup.threshold.set(side, choices.hurdle?.entry())
    column = choices.counted_field()?.name else ""
    setup.counting.set(side, Counting { method: choices.method, column })
  }

  setup
}

// The definition that takes each of `clauses` from the side that's at its place in `sides`.
pub fn World.mix(self, sides: [Side]) -> Choices {
  from = sides.map(side => @choices(side))
  Choices {
    asks: [from[0].asks[0], from[1].asks[1], from[2].asks[2]],
    ors: [from[0].ors[0], from[1].ors[1], from[2].ors[2]],
    day: from[3].day,
    from: from[4].from,
    to: from[4].to,
    hurdle: from[5].hurdle,
    method: from[6].method,
    second: from[6].second,
  }
}

// The clauses that leave a row out.
pub fn World.refusals(self, row: Row, choices: Choices) -> List<Clause> {
  found = @objections(row, choices)
  if found.is_empty() and not @clears(row, choices) { [:threshold] } else { found }
}

// The filters and the period that a row doesn't pass.
fn World.objections(self, row: Row, choices: Choices) -> List<Clause> {
  var found = List<Clause>()
  for filter, ask in choices.asks {
    if choices.ors_in(filter).any(other => other.ask.accepts(other.field, row)) { continue }
    if ask is some(asked) and not asked.accepts(@field(filter), row) { found.push(clauses[filter]) }
  }

  is_in_period = (choices.from is none and choices.to is none)
    or (row.days[Int(choices.day)] is some(day)
      and (choices.from else 0) <= day <= (choices.to else 2))
  if not is_in_period { found.push(:period) }
  found
}

fn World.keeps(self, at: Size, choices: Choices) -> Bool {
  @refusals(@rows[at], choices).is_empty()
}

// What a row is counted as, if there's anything in it to count.
data Thing { name: Text, worth: Int = 1 }

fn World.thing_in(self, at: Size, choices: Choices) -> Thing? {
  cell = @rows[at].cell(choices.counted_field() else return Thing { name: "{at}" })
  if cell == "" or cell == "0" { return none }
  match choices.method {
    :sum => Thing { name: "{at}", worth: try cell.to_int() }
    :distinct_any_case => Thing { name: cell.upper_ascii() }
    else => Thing { name: cell }
  }
}

// What a definition counts, by name, and how much each of those things adds.
pub fn World.counted(self, choices: Choices) -> Map<Text, Int> {
  var found = Map<Text, Int>()
  for at in 0..@rows.size {
    if @keeps(at, choices) and @thing_in(at, choices) is some(thing) {
      found[thing.name] = thing.worth
    }
  }

  found
}

pub fn World.total(self, choices: Choices) -> Int { @counted(choices).values().sum() }

// The row that stands for each thing that a side could count, by the thing's name.
pub type Carriers = Map<Text, Size>

fn World.name_in(self, at: Size, side: Side) -> Text? { @thing_in(at, @choices(side))?.name }

fn World.counts(self, at: Size, side: Side) -> Bool {
  @name_in(at, side) is some(name) and @counted(@choices(side)).has(name)
}

pub fn World.carriers(self) -> Pair<Carriers> {
  rows = List.filled_by(@rows.size, at => Size(at))
  by_cells = rows.sorted_by(at => Field.all.map(field => @rows[at].cell(field)))
  keepers = rows.map(at => Side.all.count(side => @keeps(at, @choices(side))))
  refusals = rows.map(at => Side.all.sum(side => @refusals(@rows[at], @choices(side)).size))
  var found = [Carriers(), Carriers()]

  // First comes a row that can stand for something in both totals, best of all if both keep it.
  for at in by_cells.sorted_by(at => -keepers[at]) {
    if keepers[at] == 0 or not @counts(at, :left) or not @counts(at, :right) { continue }
    names = Side.all.map(side => @name_in(at, side) else panic("it's counted"))
    if found[0].has(names[0]) or found[1].has(names[1]) { continue }
    found[0][names[0]] = at
    found[1][names[1]] = at
  }

  // Next is the kept row that the fewest clauses refuse.
  for side in Side.all {
    kept = by_cells.filter(at => @keeps(at, @choices(side)))
    @offer(edit found[Int(side)], side, kept.sorted_by(at => refusals[at]))
  }

  // What's not in this total goes by a row that stands for something in the other, or else by any.
  in_total = found.map(carriers => carriers.values())
  for side in Side.all {
    taken = by_cells.filter(at => in_total[Int(side.other())].has(at))
    @offer(edit found[Int(side)], side, taken + by_cells)
  }

  Pair { left: found[0], right: found[1] }
}

// Has the first of these rows stand for each thing that has none yet.
fn World.offer(self, edit carriers: Carriers, side: Side, rows: [Size]) {
  for at in rows {
    if @name_in(at, side) is some(name) and not carriers.has(name) { carriers[name] = at }
  }
}

// What each row adds in a mix.
pub fn World.added(self, sides: [Side], carriers: Pair<Carriers>) -> List<Int> {
  var added = List.filled(@rows.size, 0)
  for name, worth in @counted(@mix(sides)) { added[carriers.on(sides[6])[name]] += worth }
  added
}
