// What a column is for. Prices and line numbers pass from one product to another, so only the other
// columns can say which product a row is.
import ./headings { HeadedSheet, Heading }
import ./wording { has_two_decimals, is_number }

// A column is judged by many rows, since some are blank, or notes, or products that have no price.
const sample_rows = 1_000

// A label describes its product, as a code, a name or a pack does. The roles that say most about a
// row come first.
pub type Role = label | price | line_number

pub fn of_columns(sheet: HeadedSheet) -> List<Role> {
  List<Role>.filled_by(sheet.shape.columns, column => {
    cells = sample(sheet, column)
    if has_line_numbers(sheet, column, cells) { return :line_number }
    if has_prices(column, sheet.headings[column], cells) { :price } else { :label }
  })
}

// Returns cells from all the way down a column, below its heading.
fn sample(sheet: HeadedSheet, column: Int) -> List<Str> {
  var cells = List<Str>()
  for row in sheet.heading_row + 1..sheet.shape.rows by 1 + sheet.shape.rows / sample_rows {
    cells.push(sheet.cell(row, column))
  }

  cells
}

// Codes may count up from 1 as well, but a line's number is never repeated.
fn has_line_numbers(sheet: HeadedSheet, column: Int, cells: [Str]) -> Bool {
  if not are_many(cells.count(cell => cell.to_int() is not none), cells.size) { return false }

  var previous = -1
  for row in sheet.heading_row..sheet.shape.rows {
    number = sheet.cell(row, column).to_int() else continue
    if not (previous < number <= row + 1) { return false }
    previous = number
  }

  true
}

// In the first column, two decimal places are likelier to be part of a code.
fn has_prices(column: Int, heading: Heading, cells: [Str]) -> Bool {
  filled = cells.count(cell => not cell.is_empty())
  if heading.mentions_price() {
    return are_many(cells.count(cell => is_number(cell)), filled)
  }

  column > 0 and are_many(cells.count(cell => has_two_decimals(cell)), filled)
}

fn are_many(count: Size, total: Size) -> Bool { count > 0 and 3 * count >= total }
