// The pasted table's own columns, as a data table needs them. They aren't known until the page
// runs, so they're no fields of a record, and their cells are drawn from the sheet.
import extra/data_table
import ../rules/sheets { Sheet }

pub fn columns(sheet: Sheet) -> List<data_table.Column> {
  List.filled_by(sheet.columns.size, at => {
    column = sheet.columns[at]
    data_table.column("cell-{at}", column.name, numeric: column.kind == :number, has_data: false)
  })
}

pub fn text_at(sheet: Sheet, row: Int, field: Str) -> Text {
  at = field.strip_prefix("cell-")?.to_int() else panic("it isn't a pasted column")
  sheet.columns.get(at)?.cells.get(row) else ""
}

// All of a row's cells in one text, for the table's search to read.
pub fn words(sheet: Sheet, row: Size) -> Text {
  sheet.columns.map(column => column.cells[row]).join(" ")
}
