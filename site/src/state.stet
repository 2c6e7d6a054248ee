// What the page keeps, all of it in this browser, and what follows from that.
import crc
import json { Json }
import storage
import extra/undo
import ./rules/amounts { Amount }
import ./rules/columns { Notation }
import ./rules/comparisons { Comparison }
import ./rules/examples { Example }
import ./rules/figures { Figures }
import ./rules/fitting
import ./rules/ledger
import ./rules/pairs { Side }
import ./rules/roundings { Rounding }
import ./rules/setups { Setup }
import ./rules/sheets { Sheet }
import ./rules/wording { Names }

pub type Source =
  | example
  | pasted(text: Text, notation: Notation)
  // It stands for a table that's too large to save, which only the tabs that opened it have.
  | unsaved(checksum: u32, notation: Notation)
  | missing

Source is Json

// How the last table was read, and whether the person said so herself. It goes with the definitions
// to the next table, so it has to outlast one that was too large to save.
data Habit { notation: Notation = Notation {}, is_chosen: Bool = false }
Habit is Json

// The table is kept apart, so that changing a clause doesn't save megabytes again.
live saved_source = storage.slot(
  "table",
  Source.example,
  shows_notice: false,
  on.outside_change: @is_source_from_other_tab = true,
)

pub var is_source_from_other_tab = false

// The last table that this tab couldn't save. It's only shown while the saved source stands for it.
data Held { checksum: u32, text: Text }
var held: Held? = none

live saved_setup =
  storage.slot("setup", Example.customers.setup(), on.outside_change: @history.clear())

live saved_names = storage.slot("names", Example.customers.names())

live saved_habit = storage.slot("habit", Habit {})

// It's no part of the setup, so that undo, the agreement and the comparison never see it.
live saved_rounding = storage.slot("rounding", Rounding.exact)

var history = undo.History<Setup>.new()
pub live can_undo = @history.can_undo()
pub live can_redo = @history.can_redo()

pub live source = match (@saved_source.value, @held) {
  (:unsaved(checksum, notation), some(table)) if table.checksum == checksum =>
    Source.pasted(table.text, notation)
  (saved, _) => saved
}

pub live is_table_unsaved = @saved_source.value is :unsaved(_, _) or @saved_source.has_failed
pub live names = @saved_names.value
pub live rounding = @saved_rounding.value
pub live sheet = sheet_from(@source)
pub live has_table = @sheet.row_count > 0
pub live notation = if @source is :pasted(_, chosen) { chosen } else { Notation {} }
pub live kept_setup = @saved_setup.value.with_nulls_as_blank()
pub live setup = fitting.fitted(@kept_setup, @sheet)
pub live differences = @setup.differences()
live totals = Side.all.map(side => @setup.definition(side).total(@sheet))
pub live has_walk = not @differences.is_empty() and @setup.can_be_walked()

// These three are only worked out when the Walk tab reads them, and it asks `has_walk` first.
pub live comparison = Comparison(@setup, @sheet)
pub live outcomes = List.filled_by(@sheet.row_count, row => ledger.outcome(@comparison, row))
pub live figures = Figures(@comparison.walk, @rounding, @places)

// Whether anything has been entered since the table was opened, which would be missed.
pub live has_own_work = if @source == :example {
  not Example.all.any(example => @kept_setup == example.setup() and @names == example.names())
} else {
  @kept_setup != fitting.fresh(@sheet) or @names != Names {} or @saved_habit.value.is_chosen
}

// Money is shown with its cents, so that a column of figures lines up.
pub live places: Size = if Side.all.any(side => sums_fractions(side)) { 2 } else { 0 }

// A slot whose last save failed stops following the other tabs, and its next would erase their
// work. So once another tab saves anything, this one gives up what it couldn't save.
task follow_other_tabs {
  loop {
    await Window.wait_for(["storage"])
    if rejoin(@saved_source, "table") { @is_source_from_other_tab = true }
    if rejoin(@saved_setup, "setup") { @history.clear() }
  }
}

// Returns whether the slot had to take what's saved.
fn rejoin<T: Json + Copy + Owned>(slot: storage.slot<T>, key: Str) -> Bool {
  if not slot.has_failed { return false }
  slot.set(json.try_decode<T>(Storage.get(:local, key) else "") else return false)
  true
}

fn sheet_from(source: Source) -> Sheet {
  match source {
    :example => Sheet.read(examples.orders)
    :pasted(text, notation) => Sheet.read(text, notation)
    :unsaved(_, _) | :missing => Sheet.empty()
  } catch _ {
    Sheet.empty()
  }
}

fn sums_fractions(side: Side) -> Bool {
  counting = @setup.counting.on(side)
  counting.method == :sum and @sheet.column(counting.column).has_fractions()
}

pub fn show(amount: Amount) -> Text { amounts.show(amount, @places) }

pub fn show_change(amount: Amount) -> Text { amounts.show_change(amount, @places) }

pub fn total(side: Side) -> Amount { @totals[Int(side)] }

pub fn open_example(example: Example) {
  @saved_source.set(:example)
  start_from(example.setup(), example.names())
}

// `found` is the text as a sheet, in any notation.
pub fn open_table(text: Str, found: Sheet, keeps_work: Bool) {
  var habit = if keeps_work { copy @saved_habit.value } else { Habit {} }
  if not habit.is_chosen { habit.notation = found.likeliest_notation(habit.notation) }
  next_setup = if keeps_work { fitting.fitted(@kept_setup, found) } else { fitting.fresh(found) }
  next_names = if keeps_work { copy @names } else { Names {} }

  // Neither a reload nor another tab may pair the old table with the new setup.
  @saved_source.set(:missing)
  start_from(next_setup, next_names, habit, if keeps_work { @rounding } else { :exact })
  save_table(text, habit.notation)
}

pub fn set_notation(notation: Notation) {
  @saved_habit.set(Habit { notation, is_chosen: true })
  if @source is :pasted(text, _) { save_table(text, notation) }
}

fn save_table(text: Str, notation: Notation) {
  @saved_source.set(:pasted(text, notation))
  if not @saved_source.has_failed { return }
  checksum = crc.crc32(0, text)
  @held = Held { checksum, text }
  @saved_source.set(:unsaved(checksum, notation))
}

pub fn forget() {
  @saved_source.set(:missing)
  start_from(Setup {}, Names {})
}

// The old steps were made for another table, so they can't be undone.
fn start_from(setup: Setup, names: Names, habit: Habit = Habit {}, rounding: Rounding = :exact) {
  @history.clear()
  @held = none
  @is_source_from_other_tab = false
  @saved_setup.set(setup)
  @saved_names.set(names)
  @saved_habit.set(habit)
  @saved_rounding.set(rounding)
}

pub fn change_setup(make_change: fn(edit Setup)) {
  // No clause fits where there's no table, so saving the setup would remove them all.
  if not @has_table { return }
  var next = copy @setup
  make_change(edit next)
  if next == @setup { return }
  @history.record(@kept_setup)
  @saved_setup.set(next)
}

pub fn undo_change() {
  var earlier = copy @kept_setup
  if @history.undo(edit earlier) { @saved_setup.set(earlier) }
}

pub fn redo_change() {
  var later = copy @kept_setup
  if @history.redo(edit later) { @saved_setup.set(later) }
}

pub fn rename(names: Names) { @saved_names.set(names) }

pub fn set_rounding(rounding: Rounding) { @saved_rounding.set(rounding) }
