// What a column is for. Prices and line numbers pass from one product to another, so only the other
// columns can say which product a row is.
import ./heading_row
import ./headings
import ./sheets { Row, Sheet }
import ./wording { has_two_decimals, is_number, mentions_price }

// A column is judged by many rows, since some are blank, or notes, or products that have no price.
const sample_rows = 1_000

// Those that say most about a row come first.
pub type Role = label | price | line_number

pub fn of_columns(sheet: Sheet) -> List<Role> {
  top = heading_row.find(sheet)
  labels = headings.labels(sheet, top)
  List<Role>.filled_by(sheet.shape.columns, column => {
    cells = sample(sheet, column, top)
    if has_line_numbers(sheet, column, top, cells) { return :line_number }
    if has_prices(column, labels[column], cells) { :price } else { :label }
  })
}

// Returns cells from all the way down a column, below its heading.
fn sample(sheet: Sheet, column: Int, top: Row) -> List<Str> {
  var cells = List<Str>()
  for row in top + 1..sheet.shape.rows by 1 + sheet.shape.rows / sample_rows {
    cells.push(sheet.cell(row, column))
  }

  cells
}

// Codes may count up from 1 as well, but a line's number is never repeated.
fn has_line_numbers(sheet: Sheet, column: Int, top: Row, cells: [Str]) -> Bool {
  if not are_many(cells.count(cell => cell.to_int() is not none), cells.size) { return false }

  var previous = -1
  for row in top..sheet.shape.rows {
    number = sheet.cell(row, column).to_int() else continue
    if not (previous < number <= row + 1) { return false }
    previous = number
  }

  true
}

// In the first column, two decimal places are likelier to be part of a code.
fn has_prices(column: Int, heading: Str, cells: [Str]) -> Bool {
  filled = cells.count(cell => not cell.is_empty())
  if mentions_price(heading) {
    return are_many(cells.count(cell => is_number(cell)), filled)
  }

  column > 0 and are_many(cells.count(cell => has_two_decimals(cell)), filled)
}

fn are_many(count: Size, total: Size) -> Bool { count > 0 and 3 * count >= total }
