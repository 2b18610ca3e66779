// Reads and writes a sheet as CSV.
import csv
import error
import ./cells { Cells, TooMuchText, max_cell_bytes, max_text_bytes }
import ./sheets { Shape, Sheet, max_cells, max_columns, max_rows }

pub fn parse(text: Str) -> Sheet {
  var reader = csv.reader_with_blank_lines(text.trim_prefix("\u{feff}"), ',')
  reader.max_cells = max_columns

  var all_cells = Cells(), rows = 0, columns = 0
  while reader.next() {
    if rows == 0 { columns = reader.row.size }
    if reader.row.size != columns {
      found = reader.row.size
      fail error.other("line {reader.line}: the row's width is {found}, and should be {columns}")
    }

    rows += 1
    if rows > max_rows or rows * columns > max_cells {
      fail error.other("a sheet can have at most {max_rows} rows and {max_cells} cells")
    }

    for cell in reader.row {
      all_cells.push(cell) catch TooMuchText(_) {
        fail error.other(
          "line {reader.line}: a cell is over {max_cell_bytes} bytes, or the sheet over {max_text_bytes}"
        )
      }
    }
  }

  Sheet { shape: Shape { rows, columns }, cells: all_cells }
}

// Passes the sheet to `write`, a line at a time.
pub fn write_sheet<E>(sheet: Sheet, write: fn(Str) fails E) fails E {
  for row in 0..sheet.shape.rows {
    write(line(List<Text>.filled_by(sheet.shape.columns, column => sheet.cell(row, column))))
  }
}

fn line(fields: [Text]) -> Text {
  var text = ""
  csv.add_exact_row(edit text, fields, ',', line_ending: :lf)
  text
}
