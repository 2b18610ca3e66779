// Reads and writes sheets as CSV, and writes change lists and histories.
import codec
import csv
import error
import ./cells { Cells, TooMuchText, max_cell_bytes, max_text_bytes }
import ./changes { Change }
import ./points
import ./protocol { KeptVersion }
import ./sheets { Identity, Shape, Sheet, max_cells, max_columns, max_rows }

pub fn parse(text: Str) -> Sheet {
  var reader = csv.reader_with_blank_lines(text.trim_prefix("\u{feff}"), ',')
  reader.max_cells = max_columns

  var all_cells = Cells(), rows = 0, columns = 0
  while next_row(edit reader) {
    if rows == 0 { columns = reader.row.size }
    if reader.row.size != columns {
      found = reader.row.size
      fail error.other("line {reader.line}: the row's width is {found}, and should be {columns}")
    }

    rows += 1
    if rows > max_rows or rows * columns > max_cells {
      fail error.other("a sheet can have at most {max_rows} rows and {max_cells} cells")
    }

    for cell in reader.row {
      all_cells.push(cell) catch TooMuchText(_) {
        fail error.other(
          "line {reader.line}: a cell is over {max_cell_bytes} bytes, or the sheet over {max_text_bytes}"
        )
      }
    }
  }

  Sheet { shape: Shape { rows, columns }, cells: all_cells }
}

fn next_row(edit reader: csv.Reader) -> Bool {
  reader.next() catch csv.ParseError { kind: :too_many_cells, line: line_number } {
    fail error.other("line {line_number}: a sheet can have at most {max_columns} columns")
  }
}

// Passes the sheet to `write`, a line at a time.
pub fn write_sheet<E>(sheet: Sheet, write: fn(Str) fails E) fails E {
  for row in 0..sheet.shape.rows {
    write(line(List<Text>.filled_by(sheet.shape.columns, column => sheet.cell(row, column))))
  }
}

pub const change_headings =
  "change,row,column,old_row,old_column,item,heading,old_value,new_value\n"

pub fn change_line(change: Change) -> Text {
  line([
    change.kind.name,
    position(change.row),
    position(change.column),
    position(change.old_row),
    position(change.old_column),
    change.item,
    change.heading,
    change.old_value,
    change.new_value,
  ])
}

pub const history_headings = "version,published,rows,columns,checksum\n"

pub fn history_line(kept: KeptVersion) -> Text {
  Identity { shape, checksum } = kept.edition.identity
  published = kept.published.map(moment => points.time_text(moment)) else ""
  "{kept.edition.version},{published},{shape.rows},{shape.columns},{codec.hex(checksum)}\n"
}

// People count rows and columns from 1.
fn position(at: Int?) -> Text {
  if at is some(index) { "{index + 1}" } else { "" }
}

fn line(fields: [Text]) -> Text {
  var text = ""
  csv.add_exact_row(edit text, fields, ',', line_ending: :lf)
  text
}
