// What has been entered, with its undo, and the totals that follow from it. It's all saved in this
// browser, and so is the table, which kept_table.stet looks after.
import json { Json }
import storage
import extra/undo
import ./kept_table
import ./other_tabs
import ./rules/amounts { Amount }
import ./rules/columns { Notation }
import ./rules/comparisons { Comparison }
import ./rules/examples { Example }
import ./rules/figures { Figures }
import ./rules/fitting
import ./rules/ledger
import ./rules/pairs { Side }
import ./rules/roundings { Rounding }
import ./rules/setups { Setup }
import ./rules/sheets { Sheet }
import ./rules/sources { Absence }
import ./rules/wording { Names }

// How the last table was read, and whether the person said so herself. It goes with the definitions
// to the next table, so it has to outlast one that was too large to save.
data Habit { notation: Notation = Notation {}, is_chosen: Bool = false }
Habit is Json

live saved_setup =
  storage.slot("setup", Example.customers.setup(), on.outside_change: @history.clear())

live rejoining = other_tabs.rejoin(@saved_setup, "setup", on.outside_change: @history.clear())

live saved_names = storage.slot("names", Example.customers.names())

live saved_habit = storage.slot("habit", Habit {})

// It's no part of the setup, so that undo, the agreement and the comparison never see it.
live saved_rounding = storage.slot("rounding", Rounding.exact)

var history = undo.History<Setup>.new()
pub live can_undo = @history.can_undo()
pub live can_redo = @history.can_redo()

pub live names = @saved_names.value
pub live rounding = @saved_rounding.value
pub live sheet = kept_table.source.sheet()
pub live has_table = @sheet.row_count > 0
pub live why_no_table: Absence = kept_table.absence(@has_own_work)

// The definitions as they were entered, perhaps for a table that's gone. Undo and the next paste
// start from these, since they may have clauses that don't fit the sheet.
pub live entered_setup = @saved_setup.value

// The clauses that fit the sheet, which are the ones to show, edit and run.
pub live setup = fitting.fitted(@entered_setup, @sheet)

pub live differences = @setup.differences()
live totals = Side.all.map(side => @setup.definition(side).total(@sheet))
pub live has_walk = not @differences.is_empty() and @setup.can_be_walked()

// These three are only worked out when the Walk tab reads them, and it asks `has_walk` first.
pub live comparison = Comparison(@setup, @sheet)
pub live outcomes = List.filled_by(@sheet.row_count, row => ledger.outcome(@comparison, row))
pub live figures = Figures(@comparison.walk, @rounding, @places)

// Whether anything has been entered since the table was opened, which would be missed.
pub live has_own_work = if kept_table.source == :example {
  not Example.all.any(example => @entered_setup == example.setup() and @names == example.names())
} else {
  @entered_setup != fitting.fresh(@sheet) or @names != Names {} or @saved_habit.value.is_chosen
}

// Money is shown with its cents, so that a column of figures lines up.
pub live places: Size = if Side.all.any(side => sums_fractions(side)) { 2 } else { 0 }

fn sums_fractions(side: Side) -> Bool {
  counting = @setup.counting.on(side)
  counting.method == :sum and @sheet.column(counting.column).has_fractions()
}

pub fn show(amount: Amount) -> Text { amounts.show(amount, @places) }

pub fn show_change(amount: Amount) -> Text { amounts.show_change(amount, @places) }

pub fn total(side: Side) -> Amount { @totals[Int(side)] }

pub fn open_example(example: Example) {
  kept_table.open_example()
  start_from(example.setup(), example.names())
}

// `found` is the text as a sheet, in any notation.
pub fn open_table(text: Str, found: Sheet, keeps_work: Bool) {
  var habit = if keeps_work { copy @saved_habit.value } else { Habit {} }
  if not habit.is_chosen { habit.notation = found.likeliest_notation(habit.notation) }
  next_setup = if keeps_work { fitting.fitted(@entered_setup, found) } else { fitting.fresh(found) }
  next_names = if keeps_work { copy @names } else { Names {} }

  // Neither a reload nor another tab may pair the old table with the new setup.
  kept_table.remove()
  start_from(next_setup, next_names, habit, if keeps_work { @rounding } else { :exact })
  kept_table.keep(text, habit.notation)
}

pub fn set_notation(notation: Notation) {
  @saved_habit.set(Habit { notation, is_chosen: true })
  if kept_table.source is :pasted(text, _) { kept_table.keep(text, notation) }
}

pub fn forget() {
  kept_table.remove()
  start_from(Setup {}, Names {})
}

// The old steps were made for another table, so they can't be undone.
fn start_from(setup: Setup, names: Names, habit: Habit = Habit {}, rounding: Rounding = :exact) {
  @history.clear()
  @saved_setup.set(setup)
  @saved_names.set(names)
  @saved_habit.set(habit)
  @saved_rounding.set(rounding)
}

pub fn change_setup(make_change: fn(edit Setup)) {
  // No clause fits where there's no table, so saving the setup would remove them all.
  if not @has_table { return }
  var next = copy @setup
  make_change(edit next)
  if next == @setup { return }
  @history.record(@entered_setup)
  @saved_setup.set(next)
}

pub fn undo_change() {
  var earlier = copy @entered_setup
  if @history.undo(edit earlier) { @saved_setup.set(earlier) }
}

pub fn redo_change() {
  var later = copy @entered_setup
  if @history.redo(edit later) { @saved_setup.set(later) }
}

pub fn rename(names: Names) { @saved_names.set(names) }

pub fn set_rounding(rounding: Rounding) { @saved_rounding.set(rounding) }
