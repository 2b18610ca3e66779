// Finds a sheet's headings. The rows above them are titles, which stay where they are when columns
// move, and so are no help in recognizing a column.
import ./dates
import ./sheets { Column, Row, Sheet }

// How many rows of titles and headings may come before a sheet's first product.
const max_heading_rows = 10

// Values alone can't always tell codes with several packs from families of products, or from names.
pub const code_headings: List<Text> = ["code", "item code", "product code", "sku"]
pub const pack_headings: List<Text> = ["pack", "pack size"]
const price_headings: List<Text> = ["price", "cost"]
const known_headings: List<Text> = code_headings + pack_headings + price_headings

// What the change list calls each column: its heading, or else its first value.
pub fn shown(sheet: Sheet) -> List<Text> {
  top = count_title_rows(sheet)
  found = in_row(sheet, top)
  List<Text>.filled_by(found.size, column => found[column] else first_cell(sheet, column, top))
}

// Each column's heading, if it has one. Where its cell is empty, or several columns have the same,
// it takes in the name above it, such as a depot's.
pub fn of(sheet: Sheet) -> List<Text?> { in_row(sheet, count_title_rows(sheet)) }

fn in_row(sheet: Sheet, top: Row) -> List<Text?> {
  claim result.size == sheet.shape.columns

  if survey(sheet, top).is_product() { return List<Text?>.filled(sheet.shape.columns, none) }

  var counts = Map<Text, Int>()
  for column in 0..sheet.shape.columns { counts.increment(sheet.cell(top, column)) }

  names = names_above(sheet, top)
  List<Text?>.filled_by(sheet.shape.columns, column => {
    cell = sheet.cell(top, column)
    if not cell.is_empty() and counts.get(cell) == 1 { return copy cell }
    under_name(names[column], cell)
  })
}

// Each heading with the name above it, whether or not it needs that.
pub fn in_full(sheet: Sheet) -> List<Text?> {
  claim result.size == sheet.shape.columns

  top = count_title_rows(sheet)
  if survey(sheet, top).is_product() { return List<Text?>.filled(sheet.shape.columns, none) }

  names = names_above(sheet, top)
  List.filled_by(sheet.shape.columns, column => under_name(names[column], sheet.cell(top, column)))
}

// A name that covers every column with some heading tells none of them apart, and may be a title
// that changes each week. This leaves such names out.
pub fn untitled(sheet: Sheet) -> List<Text?> {
  top = count_title_rows(sheet)
  found = in_row(sheet, top)
  var readings = Map<Str, Set<Text?>>()
  for column, heading in found {
    readings.get_or_insert(sheet.cell(top, column), Set()).add(heading)
  }

  List<Text?>.filled_by(found.size, column => {
    (heading, cell) = (try found[column], sheet.cell(top, column))
    if not cell.is_empty() and readings.get(cell)?.size == 1 { copy cell } else { heading }
  })
}

// The first value of each column that has no heading, with its place among such columns. By itself
// the value says too little, since a price may rise to what the next column had.
pub fn placed_first_values(sheet: Sheet) -> List<Text?> {
  top = count_title_rows(sheet)
  found = in_row(sheet, top)
  missing = List.filled_by(found.size, column => column).filter(column => found[column] is none)
  var values = List<Text?>.filled(found.size, none)
  for place, column in missing {
    values[column] = "{place} of {missing.size}: {first_cell(sheet, column, top)}"
  }

  values
}

// Each heading without its date.
pub fn undated(sheet: Sheet) -> List<Text?> { of(sheet).map(heading => without_date(heading)) }

// The same with the name above, but not for headings that only their dates tell apart. A title over
// one of those would pair it by its place.
pub fn undated_in_full(sheet: Sheet) -> List<Text?> {
  (short, full) = (undated(sheet), in_full(sheet))
  var counts = Map<Text?, Int>()
  for heading in short { counts.increment(heading) }

  List<Text?>.filled_by(short.size, column => {
    if counts.get(short[column]) == 1 { without_date(full[column]) } else { none }
  })
}

// On a sheet that may have no headings, a date that has another below it is a product's.
pub fn undated_unless_values(sheet: Sheet) -> List<Text?> {
  if are_certain(sheet) { return undated(sheet) }

  (found, below) = (of(sheet), count_title_rows(sheet) + 1)
  List<Text?>.filled_by(found.size, column => {
    if dates.strip(first_cell(sheet, column, below)) is not none { return found[column] }
    without_date(found[column])
  })
}

pub fn without_date(heading: Text?) -> Text? {
  text = try heading
  copy (dates.strip(text) else text)
}

// A spreadsheet exports a merged name in the first of its columns, so a name covers the empty cells
// to its right. It isn't the heading of a column there that has none.
fn names_above(sheet: Sheet, top: Row) -> List<Str> {
  var names = List<Str>.filled(sheet.shape.columns, "")
  if top == 0 { return names }

  var covering: Str = ""
  for column, edit name in names {
    above = sheet.cell(top - 1, column)
    if not above.is_empty() { covering = above }
    name = if sheet.cell(top, column).is_empty() { above } else { covering }
  }

  names
}

fn under_name(name: Str, cell: Str) -> Text? {
  if name.is_empty() and cell.is_empty() { return none }
  if name.is_empty() or cell.is_empty() { "{name}{cell}" } else { "{name} {cell}" }
}

fn first_cell(sheet: Sheet, column: Int, top: Int) -> Str {
  for row in top..sheet.shape.rows {
    if not sheet.cell(row, column).is_empty() { return sheet.cell(row, column) }
  }

  ""
}

// The headings are in the top row, unless a row of words below it fills one of its gaps, and so on
// down. Whatever is above a row that names the code, or else the price, is a title.
pub fn count_title_rows(sheet: Sheet) -> Row {
  rows = top_rows(sheet).filter(row => row.goes_past_first_column or row.names_code)
  start = rows.find_where(row => row.names_code) else rows.find_where(row => row.names_price) else 0

  // A product that has no price can be all words too, but is seldom fuller than those above it.
  var top = rows.get(start)?.at else return 0
  var most_between = 0
  for row in rows[start + 1..] {
    if row.is_words() and row.filled > most_between and fills_gap(sheet, top, row.at) {
      top = row.at
      most_between = 0
    } else {
      most_between = max(most_between, row.filled)
    }
  }

  top
}

fn fills_gap(sheet: Sheet, upper: Row, lower: Row) -> Bool {
  any column in 0..sheet.shape.columns {
    below = sheet.cell(lower, column)
    not below.is_blank() and is_gap(sheet.cell(upper, column), below)
  }
}

// `Week 1` is a gap above `Net`, but `per 100g` isn't one above `150p`.
fn is_gap(cell: Str, below: Str) -> Bool {
  cell.is_blank() or is_number(cell) or (has_digit(cell) and not has_digit(below))
}

fn looks_like_code(cell: Str) -> Bool { not cell.trim().has(' ') and has_digit(cell) }

// A heading's date doesn't count.
fn has_digit(cell: Str) -> Bool {
  (dates.strip(cell) else cell).bytes.any(byte => byte.is_digit())
}

// On a sheet without headings, that row is the first product, which has a number, or a title, which
// leaves much of its row empty.
pub fn are_certain(sheet: Sheet) -> Bool {
  top = count_title_rows(sheet)
  (row, found) = (survey(sheet, top), labels(sheet, top))
  may_be_product = row.has_number and not row.names_price
  filled = found.count(label => not label.is_empty())
  found.any(label => is_one_of(label, known_headings))
    or (not may_be_product and top_rows(sheet).all(other => other.filled < 2 * filled))
}

data TopRow {
  at: Row,
  filled: Int = 0,
  goes_past_first_column: Bool = false,
  begins_with_code: Bool = false,
  has_number: Bool = false,
  names_code: Bool = false,
  names_price: Bool = false,
}

fn TopRow.is_words(self) -> Bool { not @begins_with_code and not @has_number }

fn TopRow.is_product(self) -> Bool { @begins_with_code and @has_number }

fn top_rows(sheet: Sheet) -> List<TopRow> {
  List.filled_by(min(max_heading_rows, sheet.shape.rows), row => survey(sheet, row))
}

fn survey(sheet: Sheet, at: Row) -> TopRow {
  var row = TopRow { at }
  for column in 0..sheet.shape.columns {
    cell = sheet.cell(at, column)
    if cell.is_blank() { continue }

    row.filled += 1
    if column > 0 { row.goes_past_first_column = true }
    if column == 0 { row.begins_with_code = looks_like_code(cell) }
    if is_number(cell) { row.has_number = true }
    if is_one_of(cell, code_headings) { row.names_code = true }
    if is_price(cell) { row.names_price = true }
  }

  if row.is_product() { TopRow { ..row, names_code: false, names_price: false } } else { row }
}

// It looks at the start first, since a cell can be long.
fn is_price(cell: Str) -> Bool {
  price_headings.any(heading => cell.trim_start().bytes.starts_with_no_case_ascii(heading))
    and is_one_of(dates.strip(cell) else cell, price_headings)
}

// A price counts even if it has its currency beside it.
pub fn is_number(cell: Str) -> Bool {
  cell.to_float() is not none or cell.words().any(word => has_two_decimals(word))
}

pub fn has_two_decimals(text: Str) -> Bool {
  text.bytes.last_items(3) is ['.' | ',', '0'..='9', '0'..='9']
}

// What says which column is the code, the pack or a price: its cell in the row of headings, or else
// the nearest one above, since a heading may be merged down over several rows.
pub fn labels(sheet: Sheet, top: Row) -> List<Str> {
  var found = List<Str>.filled(sheet.shape.columns, "")
  if survey(sheet, top).is_product() { return found }

  for column, edit label in found {
    for row in reverse 0..=top {
      if label.is_empty() { label = sheet.cell(row, column) }
    }
  }

  found
}

pub fn columns_headed(sheet: Sheet, headings: [Text]) -> List<Column> {
  var columns = List<Column>()
  for column, label in labels(sheet, count_title_rows(sheet)) {
    if is_one_of(label, headings) { columns.push(Column(column)) }
  }

  columns
}

pub fn find_headed(sheet: Sheet, columns: [Column], headings: [Text]) -> Column? {
  headed = columns_headed(sheet, headings)
  columns.first_where(column => headed.has(column))
}

pub fn mentions_price(heading: Str) -> Bool {
  heading.words().any(word => is_one_of(word, price_headings))
}

fn is_one_of(text: Str, headings: [Text]) -> Bool {
  headings.any(heading => text.trim().equals_no_case_ascii(heading))
}
