// What the page keeps, all of it in this browser, and what follows from that.
import json { Json }
import storage
import extra/undo
import ./rules/amounts { Amount }
import ./rules/columns { Notation }
import ./rules/comparisons { Comparison }
import ./rules/examples { Example }
import ./rules/figures { Figures }
import ./rules/fitting
import ./rules/ledger
import ./rules/pairs { Side }
import ./rules/roundings { Rounding }
import ./rules/setups { Setup }
import ./rules/sheets { Sheet }
import ./rules/wording { Names }

pub type Source = example | pasted(text: Text, notation: Notation) | missing
Source is Json

// How the last table was read, and whether the person said so herself. It goes with the definitions
// to the next table, so it has to outlast one that was too large to save.
data Habit { notation: Notation = Notation {}, is_chosen: Bool = false }
Habit is Json

// The table is kept apart, so that changing a clause doesn't save megabytes again.
live saved_source = storage.slot("table", Source.example, shows_notice: false)

live saved_setup =
  storage.slot("setup", Example.customers.setup(), on.outside_change: @history.clear())

live saved_names = storage.slot("names", Example.customers.names())

live saved_habit = storage.slot("habit", Habit {})

// It's no part of the setup, so that undo, the agreement and the comparison never see it.
live saved_rounding = storage.slot("rounding", Rounding.exact)

var history = undo.History<Setup>.new()
pub live can_undo = @history.can_undo()
pub live can_redo = @history.can_redo()

pub live source = @saved_source.value
pub live is_table_unsaved = @saved_source.has_failed
pub live names = @saved_names.value
pub live rounding = @saved_rounding.value
pub live sheet = sheet_from(@source)
pub live notation = if @source is :pasted(_, chosen) { chosen } else { Notation {} }
pub live kept_setup = @saved_setup.value.with_nulls_as_blank()
pub live setup = fitting.fitted(@kept_setup, @sheet)
pub live differences = @setup.differences()
live totals = Side.all.map(side => @setup.definition(side).total(@sheet))
pub live has_walk = not @differences.is_empty() and @setup.can_be_walked()

// These three are only worked out when the Walk tab reads them, and it asks `has_walk` first.
pub live comparison = Comparison(@setup, @sheet)
pub live outcomes = List.filled_by(@sheet.row_count, row => ledger.outcome(@comparison, row))
pub live figures = Figures(@comparison.walk, @rounding, @places)

// Whether anything has been entered since the table was opened, which would be missed.
pub live has_own_work = if @source == :example {
  not Example.all.any(example => @kept_setup == example.setup() and @names == example.names())
} else {
  @kept_setup != fitting.fresh(@sheet) or @names != Names {} or @saved_habit.value.is_chosen
}

// Money is shown with its cents, so that a column of figures lines up.
pub live places: Size = if Side.all.any(side => sums_fractions(side)) { 2 } else { 0 }

fn sheet_from(source: Source) -> Sheet {
  match source {
    :example => Sheet.read(examples.orders)
    :pasted(text, notation) => Sheet.read(text, notation)
    :missing => Sheet.empty()
  } catch _ {
    Sheet.empty()
  }
}

fn sums_fractions(side: Side) -> Bool {
  counting = @setup.counting.on(side)
  counting.method == :sum and @sheet.column(counting.column).has_fractions()
}

pub fn show(amount: Amount) -> Text { amounts.show(amount, @places) }

pub fn show_change(amount: Amount) -> Text { amounts.show_change(amount, @places) }

pub fn total(side: Side) -> Amount { @totals[Int(side)] }

pub fn open_example(example: Example) {
  @saved_source.set(:example)
  start_from(example.setup(), example.names())
}

// `found` is the text as a sheet, in any notation.
pub fn open_table(text: Str, found: Sheet, keeps_work: Bool) {
  var habit = if keeps_work { copy @saved_habit.value } else { Habit {} }
  if not habit.is_chosen { habit.notation = found.likeliest_notation(habit.notation) }
  next_setup = if keeps_work { fitting.fitted(@kept_setup, found) } else { fitting.fresh(found) }
  next_names = if keeps_work { copy @names } else { Names {} }

  // If the new table is too large to save, a reload mustn't pair the old one with the new setup.
  @saved_source.set(:missing)
  start_from(next_setup, next_names, habit, if keeps_work { @rounding } else { :exact })
  @saved_source.set(:pasted(text, habit.notation))
}

pub fn set_notation(notation: Notation) {
  @saved_habit.set(Habit { notation, is_chosen: true })
  if @source is :pasted(text, _) { @saved_source.set(:pasted(text, notation)) }
}

pub fn forget() {
  @saved_source.set(:missing)
  start_from(Setup {}, Names {})
}

// The old steps were made for another table, so they can't be undone.
fn start_from(setup: Setup, names: Names, habit: Habit = Habit {}, rounding: Rounding = :exact) {
  @history.clear()
  @saved_setup.set(setup)
  @saved_names.set(names)
  @saved_habit.set(habit)
  @saved_rounding.set(rounding)
}

pub fn change_setup(make_change: fn(edit Setup)) {
  var next = copy @setup
  make_change(edit next)
  if next == @setup { return }
  @history.record(@kept_setup)
  @saved_setup.set(next)
}

pub fn undo_change() {
  var earlier = copy @kept_setup
  if @history.undo(edit earlier) { @saved_setup.set(earlier) }
}

pub fn redo_change() {
  var later = copy @kept_setup
  if @history.redo(edit later) { @saved_setup.set(later) }
}

pub fn rename(names: Names) { @saved_names.set(names) }

pub fn set_rounding(rounding: Rounding) { @saved_rounding.set(rounding) }
