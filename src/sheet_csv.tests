fn csv_of(sheet: Sheet) -> Text {
  var text = ""
  write_sheet(sheet, piece => text.add(piece))
  text
}

fn is_refused(text: Str, message: Str) -> Bool {
  _ = parse(text) catch e { return "{e}".contains(message) }
  false
}

test "empty cells, zeros and leading zeros survive" {
  text = "code,price,note\n007,0,\n00,0.50, 0 \n,,\n-0,1e3,=A1\n"
  expect parse(text).shape == Shape { rows: 5, columns: 3 }
  expect csv_of(parse(text)) == text
}

test "any cells read back as they were written" (texts: List<Text>) {
  columns = each(1..=3)
  rows = texts.size / columns
  if rows == 0 { return }

  var all_cells = Cells()
  for text in texts[..rows * columns] { all_cells.push(text) }
  sheet = Sheet { shape: Shape { rows, columns }, cells: all_cells }
  expect parse(csv_of(sheet)) == sheet
}

test "quotes, line endings and a byte-order mark aren't part of the cells" {
  expect parse("\u{feff}\"a\",\"\"\r\n\"007\",b") == parse("a,\n007,b\n")
}

test "an empty file is an empty sheet, and a blank line in a single column is an empty cell" {
  expect parse("") == Sheet.empty()
  expect csv_of(parse("a\n\nb\n")) == "a\n\"\"\nb\n"
}

test "a file that isn't a table within the limits is refused" {
  expect is_refused("a,b\nc\n", "line 2: the row's width is 1, and should be 2")
  expect is_refused("a\n\"b\n", "line 2")
  expect is_refused("x".repeat(max_cell_bytes + 1), "a cell is over")
  expect is_refused(",".repeat(max_columns), "line 1")
  expect parse(",".repeat(max_columns - 1)).shape.columns == max_columns
}

test "a row that's too wide is told the limit, wherever it is and whatever its cells are" {
  (line, extra, cell) = (each(1, 2, 40), each(1, 5_000), each("", "x", "\"a,b\""))
  text = "a,b\n".repeat(line - 1) + "{cell},".repeat(max_columns + extra - 1) + cell
  expect is_refused(text, "line {line}: a sheet can have at most 2000 columns")
}
