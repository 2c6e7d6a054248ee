// The table that both reports were run on, read from pasted text.
import csv
import unicode
import ./amounts
import ./columns { Column, Kind, Notation }
import ./dates

// The earlier one wins a tie.
const separators: List<csv.Separator> = ['\t', ';', ',', '|']

pub type Sheet {
  pub readonly columns: List<Column> = [],
  pub readonly row_count: Size = 0,
  // How many of the blank cells were written as a database's null.
  pub readonly null_count: Int = 0,
  // Every row, in the order of its cells as text, from the first column on. Whatever picks one row
  // among equals goes by this order, which is the same however the table was sorted.
  pub readonly rows_by_cells: List<Size> = [],
}
  claim every column in @columns { column.cells.size == @row_count }
  claim lists_every_row(@rows_by_cells, @row_count)
  // Whatever counts, filters or writes out the cells never meets a database's word for a blank.
  claim every column in @columns { has_no_nulls(column.cells) }

spec fn has_no_nulls(cells: [Text]) -> Bool {
  every cell in cells { cell != "NULL" and cell != "null" and cell != `\N` }
}

pub spec fn lists_every_row(rows: [Size], row_count: Int) -> Bool {
  (every row in rows { row < row_count }) and every row in 0..row_count { rows.has(Size(row)) }
}

pub type Problem = empty | no_rows | too_wide(line: Int) | malformed(line: Int)

pub fn Problem.advice(self) -> Text {
  match self {
    :empty => "There's nothing here yet. Copy the table with its header row, and paste it."
    :no_rows => "That's only a header row. Copy the rows under it too."
    :too_wide(line) => "Line {line} has more cells than the header. Is the header the first line?"
    :malformed(line) => "Line {line} has a quotation mark or a line break that's out of place."
  }
}

pub fn Sheet.empty() -> Sheet { Sheet {} }

// Reads cells that are separated by tabs, commas, semicolons or bars, under a header row.
pub fn Sheet.read(text: Str, notation: Notation = Notation {}) -> Sheet {
  (names, cells, null_count) = split(text)
  Sheet {
    columns: List.filled_by(names.size, at => Column(names[at], cells[at], notation)),
    row_count: cells[0].size,
    null_count,
    rows_by_cells: order_rows(cells),
  }
}

fn order_rows(columns: [List<Text>]) -> List<Size> {
  var rows = List.filled_by(columns[0].size, row => Size(row))
  rows.sort_with((one, other) => {
    columns.first_where(cells => cells[one] != cells[other]) is some(cells)
      and cells[one] < cells[other]
  })

  rows
}

pub fn Sheet.find(self, name: Str) -> read Column? {
  claim (result is none) == every column in @columns { column.name != name }
  claim if result is some(found) { found.name == name }

  @columns.first_where(column => column.name == name)
}

// For a definition that has been fitted to this sheet, and so names only columns that it has.
pub fn Sheet.column(self, name: Str) -> read Column {
  @find(name) else panic("the definition wasn't fitted to the sheet")
}

pub fn Sheet.names(self) -> List<Text> { @columns.map(column => column.name) }

pub fn Sheet.names_of(self, kind: Kind) -> List<Text> {
  @columns.filter_map(column => if column.kind == kind { column.name } else { none })
}

// Returns the columns' names, the cells of each column, and how many nulls were made blank.
fn split(text: Str) -> (List<Text>, List<List<Text>>, Int) {
  claim if succeeds { result.1.size == result.0.size }
  claim if succeeds {
    every cells in result.1 { cells.size == result.1[0].size and has_no_nulls(cells) }
  }

  separator = separator_of(text)
  repaired = repair(text, separator)
  var reader = csv.reader(repaired, separator)
  if not next_row(edit reader, separator) { fail Problem.empty }

  names = unique_names(reader.row)
  var cells = List.filled(names.size, List<Text>()), null_count = 0
  while next_row(edit reader, separator) {
    row = reader.row
    if row.size > names.size and not row[names.size..].all(cell => has_no_value(cell)) {
      fail Problem.too_wide(reader.line)
    }

    if separator == '\t' and has_run_together(row, names.size) {
      fail Problem.malformed(reader.line)
    }

    for at in 0..names.size {
      cell = unicode.trim(row.get(at) else "")
      if columns.is_null(cell) {
        null_count += 1
        cells[at].push("")
      } else {
        cells[at].push(cell)
      }
    }
  }

  if cells[0].is_empty() { fail Problem.no_rows }
  (names, cells, null_count)
}

fn has_no_value(cell: Str) -> Bool { cell.is_blank() or columns.is_null(unicode.trim(cell)) }

// A spreadsheet's copy has the quotation marks in its cells just as they were typed.
fn repair(text: Str, separator: csv.Separator) -> Text {
  quotes: csv.QuoteMode = if separator == '\t' { :allow_stray } else { :allow_bare }
  csv.repair(text, separator, csv.Leniency { quotes })
}

// A mark that begins a cell can take in all up to the next one. That leaves tabs inside cells, and
// either a row that's short of cells, or a line break and enough tabs for two rows.
fn has_run_together(row: [Text], width: Size) -> Bool {
  inside = row.sum(cell => cell.bytes.count(byte => byte == '\t'))
  is_two_rows = row.any(cell => cell.has('\n')) and inside + row.size - 1 >= 2 * (width - 1)
  inside > 0 and (row.size < width or is_two_rows)
}

// Where the header leaves any doubt, every row has a say. csv.guess_separator only looks at the
// first few, so its answer can change as the table is sorted.
fn separator_of(text: Str) -> csv.Separator {
  // This is ample for a header, and saves reading a large table once for each separator.
  top = text.first_bytes(65_536)
  in_header = separators.filter(separator => (widths(top, separator).first() else 0) > 1)
  if in_header is [only] { return only }
  if in_header.has('\t') and is_mostly_tabbed(text) { return '\t' }
  in_header.max_by(separator => fit(widths(text, separator)))
    else separators.first_where(separator => is_under_title(text, separator))
    else separators.first_where(separator => not text.has(separator))
    else ','
}

// Any cell may have commas in it, but tabs all down a table can only be between its cells.
fn is_mostly_tabbed(text: Str) -> Bool {
  lines = text.lines()
  lines.count(line => line.has('\t')) * 2 > lines.count(line => not line.is_blank())
}

// How many rows are split into no more cells than the header has, how many into just as many, and
// then how many it has.
fn fit(row_widths: [Size]) -> (Int, Int, Int) {
  // A very long header may turn out to be unreadable, and then no row fits it.
  header = row_widths.first() else 0
  (
    row_widths.count(width => 1 < width <= header),
    row_widths.count(width => width == header),
    header,
  )
}

// A table under a title has to be refused, and not taken for one column. Bars are too common in
// text to tell.
fn is_under_title(text: Str, separator: csv.Separator) -> Bool {
  if separator == '|' or not text.has(separator) { return false }
  row_widths = widths(text, separator)
  row_widths.count(width => width > 1) * 2 > row_widths.size
}

// The number of cells in each row, from the header on. If a row can't be read, only the header's is
// given.
fn widths(text: Str, separator: csv.Separator) -> List<Size> {
  repaired = repair(text, separator)
  var reader = csv.reader(repaired, separator), found = List<Size>()
  loop {
    has_row = next_row(edit reader, separator) catch _ { return found[..min(1, found.size)] }
    if not has_row { return found }
    found.push(reader.row.size)
  }
}

// A spreadsheet's selection often takes in empty rows, which aren't part of the table.
fn next_row(edit reader: csv.Reader, separator: csv.Separator) -> Bool {
  loop {
    has_row = reader.next() catch error { fail Problem.malformed(error.line) }
    if not has_row { return false }

    // Two ditto marks side by side read as one cell that holds a separator, which isn't empty.
    if not are_blank(reader.row) or reader.row.any(cell => cell.has(separator)) { return true }
  }
}

fn are_blank(cells: [Text]) -> Bool { cells.all(cell => cell.is_blank()) }

// Definitions refer to columns by name, so each needs one of its own.
fn unique_names(header: [Text]) -> List<Text> {
  var names = Set<Text>(), copies = Map<Text, Int>()
  for at, cell in header {
    base: Text = if cell.is_blank() { "column {at + 1}" } else { unicode.trim(cell) }
    edit last_copy = copies.get_or_insert(base, 1)
    var name = copy base
    while names.has(name) {
      last_copy += 1
      name = "{base} ({last_copy})"
    }

    names.add(name)
  }

  names.keys()
}

// Picks the notation that can read more of the cells. A tie goes to the usual one.
pub fn Sheet.likeliest_notation(self, usual: Notation = Notation {}) -> Notation {
  Notation {
    is_day_first: @likelier(usual.is_day_first, (cell, way) => dates.parse(cell, way) is not none),
    has_decimal_comma: @likelier(
      usual.has_decimal_comma,
      (cell, way) => amounts.parse(cell, way) is not none,
    ),
  }
}

fn Sheet.likelier(self, usual: Bool, can_read: fn(Str, Bool) -> Bool) -> Bool {
  by_other = @count_cells(cell => can_read(cell, not usual))
  if by_other > @count_cells(cell => can_read(cell, usual)) { not usual } else { usual }
}

fn Sheet.count_cells(self, is_counted: fn(Str) -> Bool) -> Int {
  @columns.sum(column => column.cells.count(cell => is_counted(cell)))
}

// A cell that the other order of day and month would read differently, which is the page's reason
// to offer that order. Unlike in columns.row_in_doubt, the cell may be unread now or in a column of
// text, and no other cell settles the matter, since the guess itself may be what's wrong.
pub fn Sheet.ambiguous_date(self, is_day_first: Bool) -> Text? {
  @first_cell(cell => {
    dates.parse(cell, not is_day_first) is some(other) and dates.parse(cell, is_day_first) != other
  })
}

// The same, for the other decimal mark.
pub fn Sheet.ambiguous_number(self, has_decimal_comma: Bool) -> Text? {
  @first_cell(cell => {
    amounts.parse(cell, not has_decimal_comma) is some(other)
      and amounts.parse(cell, has_decimal_comma) != other
  })
}

fn Sheet.first_cell(self, is_wanted: fn(Str) -> Bool) -> Text? {
  for column in @columns {
    if column.cells.first_where(cell => is_wanted(cell)) is some(cell) { return cell }
  }

  none
}
