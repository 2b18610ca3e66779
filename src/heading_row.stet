// Finds the row that has a sheet's headings. The rows above it are titles, which stay where they
// are when columns move, and so are no help in recognizing a column.
import ./sheets { Row, Sheet }
import ./wording { code_headings, has_digit, is_number, is_one_of, is_price, looks_like_code }

// How many rows of titles and headings may come before a sheet's first product.
const max_heading_rows = 10

// On a sheet that has no headings, the row that's found is its first product or a title.
pub data HeadingRow {
  at: Row,
  is_product: Bool,
  may_be_product: Bool,
  most_filled: Int,  // the most cells that any of the top rows fills
}

pub fn find(sheet: Sheet) -> HeadingRow {
  rows = List.filled_by(min(max_heading_rows, sheet.shape.rows), row => survey(sheet, row))
  at = choose(sheet, rows)
  row = rows.get(at) else TopRow { at }  // An empty sheet has no rows.
  HeadingRow {
    at,
    is_product: row.is_product(),
    may_be_product: row.has_number and not row.names_price,
    most_filled: rows.map(other => other.filled).max() else 0,
  }
}

// The headings are in the top row, unless a row of words below it fills one of its gaps, and so on
// down. Whatever is above a row that names the code, or else the price, is a title.
fn choose(sheet: Sheet, top_rows: [TopRow]) -> Row {
  rows = top_rows.filter(row => row.goes_past_first_column or row.names_code)
  start = rows.find_where(row => row.names_code) else rows.find_where(row => row.names_price) else 0

  // A product that has no price can be all words too, but is seldom fuller than those above it.
  var top = rows.get(start)?.at else return 0
  var most_between = 0
  for row in rows[start + 1..] {
    if row.is_words() and row.filled > most_between and fills_gap(sheet, top, row.at) {
      top = row.at
      most_between = 0
    } else {
      most_between = max(most_between, row.filled)
    }
  }

  top
}

fn fills_gap(sheet: Sheet, upper: Row, lower: Row) -> Bool {
  any column in 0..sheet.shape.columns {
    below = sheet.cell(lower, column)
    not below.is_blank() and is_gap(sheet.cell(upper, column), below)
  }
}

// `Week 1` is a gap above `Net`, but `per 100g` isn't one above `150p`.
fn is_gap(cell: Str, below: Str) -> Bool {
  cell.is_blank() or is_number(cell) or (has_digit(cell) and not has_digit(below))
}

data TopRow {
  at: Row,
  filled: Int = 0,
  goes_past_first_column: Bool = false,
  begins_with_code: Bool = false,
  has_number: Bool = false,
  names_code: Bool = false,
  names_price: Bool = false,
}

fn TopRow.is_words(self) -> Bool { not @begins_with_code and not @has_number }

fn TopRow.is_product(self) -> Bool { @begins_with_code and @has_number }

fn survey(sheet: Sheet, at: Row) -> TopRow {
  var row = TopRow { at }
  for column in 0..sheet.shape.columns {
    cell = sheet.cell(at, column)
    if cell.is_blank() { continue }

    row.filled += 1
    if column > 0 { row.goes_past_first_column = true }
    if column == 0 { row.begins_with_code = looks_like_code(cell) }
    if is_number(cell) { row.has_number = true }
    if is_one_of(cell, code_headings) { row.names_code = true }
    if is_price(cell) { row.names_price = true }
  }

  if row.is_product() { TopRow { ..row, names_code: false, names_price: false } } else { row }
}
