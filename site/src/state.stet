// What the page keeps, all of it in this browser, and what follows from that.
import json { Json }
import storage
import extra/undo
import ./rules/amounts { Amount }
import ./rules/columns { Notation }
import ./rules/comparisons { Comparison }
import ./rules/examples { Example }
import ./rules/fitting
import ./rules/ledger
import ./rules/pairs { Side }
import ./rules/setups { Setup }
import ./rules/sheets { Sheet }
import ./rules/wording { Names }

pub type Source = example | pasted(text: Text, notation: Notation) | missing
Source is Json

// The table is kept apart, so that changing a clause doesn't save megabytes again.
live saved_source = storage.slot("table", Source.example, shows_notice: false)

live saved_setup =
  storage.slot("setup", Example.customers.setup(), on.outside_change: @history.clear())

live saved_names = storage.slot("names", Example.customers.names())

var history = undo.History<Setup>.new()
pub live can_undo = @history.can_undo()
pub live can_redo = @history.can_redo()

pub live source = @saved_source.value
pub live is_table_unsaved = @saved_source.has_failed
pub live names = @saved_names.value
pub live sheet = sheet_from(@source)
pub live kept_setup = @saved_setup.value
pub live setup = fitting.fitted(@kept_setup, @sheet)
pub live comparison = Comparison(@setup, @sheet)
pub live outcomes = List.filled_by(@sheet.row_count, row => ledger.outcome(@comparison, row))

// Whether anything has been entered since the table was opened, which would be missed.
pub live has_own_work = if @source == :example {
  not Example.all.any(example => @kept_setup == example.setup() and @names == example.names())
} else {
  @kept_setup != fitting.fresh(@sheet) or @names != Names {}
}

pub live used_columns = @setup.clauses().flat_map(clause => @setup.columns_in(clause))
pub live adds_amounts = Side.all.any(side => @setup.counting.on(side).method == :sum)

// Money is shown with its cents, so that a column of figures lines up.
pub live places: Size = if Side.all.any(side => sums_fractions(side)) { 2 } else { 0 }

fn sheet_from(source: Source) -> Sheet {
  match source {
    :example => Sheet.read(examples.orders)
    :pasted(text, notation) => Sheet.read(text, notation)
    :missing => Sheet.empty()
  } catch _ {
    Sheet.empty()
  }
}

fn sums_fractions(side: Side) -> Bool {
  counting = @setup.counting.on(side)
  counting.method == :sum and @sheet.column(counting.column).has_fractions()
}

pub fn show(amount: Amount) -> Text { amounts.show(amount, @places) }

pub fn show_change(amount: Amount) -> Text { amounts.show_change(amount, @places) }

pub fn total(side: Side) -> Amount {
  if side == :left { @comparison.walk.start } else { @comparison.walk.end }
}

pub fn open_example(example: Example) {
  @saved_source.set(:example)
  start_from(example.setup())
  @saved_names.set(example.names())
}

pub fn open_table(text: Str, notation: Notation, setup: Setup, keeps_names: Bool = false) {
  // If the new table is too large to save, a reload mustn't pair the old one with the new setup.
  @saved_source.set(:missing)
  start_from(setup)
  if not keeps_names { @saved_names.set(Names {}) }
  @saved_source.set(:pasted(text, notation))
}

pub fn set_notation(notation: Notation) {
  if @source is :pasted(text, _) { @saved_source.set(:pasted(text, notation)) }
}

pub fn forget() {
  @saved_source.set(:missing)
  start_from(Setup {})
  @saved_names.set(Names {})
}

// The old steps were made for another table, so they can't be undone.
fn start_from(setup: Setup) {
  @history.clear()
  @saved_setup.set(setup)
}

pub fn change_setup(make_change: fn(edit Setup)) {
  var next = copy @setup
  make_change(edit next)
  if next == @setup { return }
  @history.record(@kept_setup)
  @saved_setup.set(next)
}

pub fn undo_change() {
  var earlier = copy @kept_setup
  if @history.undo(edit earlier) { @saved_setup.set(earlier) }
}

pub fn redo_change() {
  var later = copy @kept_setup
  if @history.redo(edit later) { @saved_setup.set(later) }
}

pub fn rename(names: Names) { @saved_names.set(names) }
