import random
import time { Date }
import ./model { Few }

fn names_in(text: Str) -> List<Text> { Sheet.read(text).columns.map(column => column.name) }

test "a spreadsheet's copy is read, without its empty rows or stray spaces" {
  sheet = Sheet.read("id\tpaid\tamount\r\n a \t2026-01-05\t1,200\r\n\t\t\r\nb\t\r\n")
  expect sheet.row_count == 2
  expect sheet.columns.map(column => column.kind) == [Kind.text, :date, :number]
  expect sheet.columns[0].cells == ["a", "b"]
  expect sheet.columns[1].date(0) == Date.of(2026, 1, 5) and sheet.columns[1].date(1) is none
  expect sheet.columns[2].amount(0) == 1200 and sheet.columns[2].amount(1) is none
}

test "quoted cells keep their commas and line breaks" {
  sheet = Sheet.read("\u{feff}name,note\n\"Ng, Bo\",\"two\nlines\"\nAl,5\" disk\n")
  expect sheet.find("name")?.cells == ["Ng, Bo", "Al"]
  expect sheet.find("note")?.cells == ["two\nlines", "5\" disk"]
}

test "the separator doesn't depend on which rows come first" {
  (header, many) = ("last, first, title\tplan\n", "Ng, Bo\tpaid\n".repeat(20))
  expect names_in("{header}Al\tpaid\n{many}") == ["last, first, title", "plan"]
  expect names_in("{header}{many}Al\tpaid\n") == ["last, first, title", "plan"]
  expect names_in("id,tags\nbo,a;b\ncy,a;b\nann") == ["id", "tags"]
  expect names_in("id,tags\nann\nbo,a;b\ncy,a;b") == ["id", "tags"]
}

test "the separator is the one in the header that the most rows fit" {
  expect names_in("id;net, in euros\na;1,5") == ["id", "net, in euros"]
  expect names_in("id,a;b,c\n1,2;3,4") == ["id", "a;b", "c"]
  expect names_in("id,a;b\n1,2\n3,4;5") == ["id", "a;b"]
  expect names_in("id|plan\nNg, Bo|paid") == ["id", "plan"]
  expect Sheet.read("id\tnet, in euros\tnote\na\t1\t\"b") fails Problem.malformed(2)
}

test "one column may have stray separators, but a table under a title is refused" {
  expect names_in("tags\na;b\nc;d\ne") == ["tags"]
  expect names_in("tags\na|b\nc|d\ne|f") == ["tags"]
  expect Sheet.read("Orders\nid\tplan\nann\tpaid") fails Problem.too_wide(2)
}

test "every column gets a name of its own" {
  expect names_in("id,,id,id\n1,2,3,4") == ["id", "column 2", "id (2)", "id (3)"]
}

test "text that isn't a table is refused, with the line to look at" {
  expect Sheet.read(" \n") fails Problem.empty
  expect Sheet.read("a,b\n") fails Problem.no_rows
  expect Sheet.read("a,b\n1,2\n1,2,3") fails Problem.too_wide(3)
  expect Sheet.read("a,b\n1,\"2\n") fails Problem.malformed(2)
}

test "cells that don't fit their column are counted" {
  sheet = Sheet.read("a,b,c\n1,2026-01-01,1\n2.00001,soon,x\nn/a,,y")
  expect sheet.columns.map(column => column.unreadable) == [1, 1, 0]
  expect sheet.columns.map(column => column.is_rounded) == [true, false, false]
  expect sheet.names_of(:text) == ["c"]
}

test "just three spellings are nulls, which still make a row, and can name a column" {
  sheet = Sheet.read("NULL,\\N\nNull,NA\nN/A,\\n\nNULLS, null \n\\N,NULL\n,\nx,")
  expect sheet.columns.map(column => column.name) == ["NULL", `\N`]
  expect sheet.columns[0].cells == ["Null", "N/A", "NULLS", "", "x"]
  expect sheet.columns[1].cells == ["NA", `\n`, "", "", ""]
  expect sheet.null_count == 3
}

test "numbers that are too large to add up are kept as text" {
  expect Sheet.read("id\n90000000000000\n90000000000001").names_of(:number).is_empty()
}

test "the notation is guessed from the cells that only one notation can read" {
  european = Sheet.read("paid;amount\n03/04/2026;1.200\n25/04/2026;3,50")
  expect european.likeliest_notation() == Notation { is_day_first: true, has_decimal_comma: true }
  expect european.ambiguous_date(true) == "03/04/2026"
    and european.ambiguous_number(true) == "1.200"

  plain = Sheet.read("paid,amount\n2026-04-03,12.5")
  expect plain.likeliest_notation() == Notation {}
  expect plain.ambiguous_date(false) is none and plain.ambiguous_number(false) is none
}

test "the other mark is offered for a cell that isn't in doubt, since it's unread or settled" {
  (cells, offered) = each(("7\n1,5", "1,5"), ("1,200\n12.50", "1,200"))
  sheet = Sheet.read("net;note\n{cells}")
  expect sheet.ambiguous_number(false) == offered and sheet.columns[0].doubtful_row is none
}

test "a column's values are tallied, the commonest first" {
  expect Sheet.read("a\nx\ny\ny").columns[0].tally() == [("y", 2), ("x", 1)]
}

test "rows are ordered by the first cell in which they differ, as text" {
  expect Sheet.read("a,b\nx,9\nxy,\nx,10\n,z\nX,9\nx,9").rows_by_cells == [3, 4, 2, 0, 5, 1]
}

type Piece = word | tab | semicolon | comma | bar | quoted

table spelled(piece: Piece) -> Str {
  :word      => "a"
  :tab       => "\tb"
  :semicolon => ";1"
  :comma     => ",2"
  :bar       => "|c"
  :quoted    => ",\"d;e\""
}

fn line_of(pieces: [Piece]) -> Text { "x{pieces.map(piece => Text(spelled(piece))).join("")}" }

// The columns, and the rows in the order of their cells. It's none if the table is refused.
fn contents(header: Str, rows: [Text]) -> List<Text>? {
  sheet = Sheet.read("{header}\n{rows.join("\n")}") catch _ { return none }
  sheet.columns.map(column => {
    "{column.name} {column.kind.name} {sheet.rows_by_cells.map(row => column.cells[row]).join(" ")}"
  })
}

test "a table is read alike however its rows are sorted" (
  header: [Piece; 3],
  lines: [[Piece; 2]; 4],
  seed: u64,
) {
  copies = each(1, 21)
  pasted = lines.flat_map(line => List.filled(copies, line_of(line)))
  var sorted = copy pasted, rng = random.new(seed)
  rng.shuffle(edit sorted)
  expect contents(line_of(header), sorted) == contents(line_of(header), pasted)
}

test "any text is either read into columns of one length or refused" (text: Text) {
  sheet = Sheet.read(text) catch _ { return }
  expect sheet.columns.all(column => column.cells.size == sheet.row_count)
}

test "commas in a spreadsheet's cells don't split them" {
  expect names_in("name (last, first)\tnet (EUR, gross)\nNg, Bo\t1,50")
    == ["name (last, first)", "net (EUR, gross)"]
  expect names_in("name;net, in euros, rounded\nann;1,50") == ["name", "net, in euros, rounded"]
  expect Sheet.read("customer\nAcme, Inc.\nBo\nCy").columns[0].cells == ["Acme, Inc.", "Bo", "Cy"]
}

test "a quotation mark in a spreadsheet's cell swallows no rows" {
  expect Sheet.read("id\tcity\tnet\na\t\"\t1\nb\t\"\t2\nc\tOslo\t3") fails Problem.malformed(2)
  expect Sheet.read("id\tcity\na\tOslo\n\"\t\"") fails Problem.malformed(3)
  expect Sheet.read("id\tname\na\t\"Big\" Corp").columns[1].cells == ["\"Big\" Corp"]
}

test "a spreadsheet's cell that has a tab or a line break is still read" {
  sheet = Sheet.read("id\tnote\tnet\na\t\"x\ty\"\t1\nb\t\"x\ny\"\t2\nc\t\"x\ty\nz\"\t3")
  expect sheet.columns[1].cells == ["x\ty", "x\ny", "x\ty\nz"]
}

table Written | text: Str {
  plain       | "a"
  one_comma   | "a,b"
  two_commas  | "a, b, c"
  semicolons  | "a;b;c"
  bars        | "a|b|c"
  inches      | "5\""
  nickname    | "\"Big\" Al"
  ditto       | "\""
  unclosed    | "\"a"
}

// A spreadsheet puts tabs between its cells, and leaves their quotation marks as they are.
test "a spreadsheet's copy gives back its cells, or is refused for a quote that it never closes" (
  drawn: [[Written; 3]; 4],
) {
  (width, height) = (each(2, 3), each(2, 4))
  rows = drawn[..height].map(row => row[..width].map(cell => Text(cell.text)))
  header = List.filled_by(width, at => "{at} {rows[0][at]}")
  pasted = ([header] + rows[1..]).map(row => row.join("\t")).join("\n")
  sheet = Sheet.read(pasted) catch _ {
    expect drawn[1..height].any(row => row[..width].any(cell => cell is :ditto | :unclosed))
    return
  }

  expect sheet.columns.map(column => column.name) == header
  for at, column in sheet.columns { expect column.cells == rows[1..].map(row => row[at]) }
}

test "a table that has lost its line breaks is refused in good time" {
  expect Sheet.read("ann,paid,us,web,5,".repeat(10_000)) fails Problem.no_rows
}

test "every column of a wide header gets its own name in good time" (cycle: [Few; 4]) {
  words: List<Text> = ["", "a", "a (2)"]
  header = List.filled_by(20_000, at => words[cycle[at % 4]])
  expect Set.of(unique_names(header)).size == header.size
}

test "a header that goes wrong only after its first 64 KB is refused" {
  expect Sheet.read("a;b,{"c".repeat(70_000)},\"d;\"e\"f;\"") fails _
}

test "any text after a long run of cells is either read or refused" (
  header: [Piece; 2],
  rest: [Written; 2],
) {
  long = "{line_of(header)}{"c".repeat(66_000)}{rest.map(cell => ",{cell.text};").join("")}\nx"
  sheet = Sheet.read(long) catch _ { return }
  expect sheet.row_count == 1
}
