// What a sheet's columns are called.
import ./dates
import ./heading_row { survey, top_rows }
import ./sheets { Column, Row, Sheet }
import ./wording { is_one_of, known_headings }

// What the change list calls each column: its heading, or else its first value.
pub fn shown(sheet: Sheet) -> List<Text> {
  top = heading_row.find(sheet)
  found = in_row(sheet, top)
  List<Text>.filled_by(found.size, column => found[column] else first_cell(sheet, column, top))
}

// Each column's heading, if it has one. Where its cell is empty, or several columns have the same,
// it takes in the name above it, such as a depot's.
pub fn of(sheet: Sheet) -> List<Text?> { in_row(sheet, heading_row.find(sheet)) }

fn in_row(sheet: Sheet, top: Row) -> List<Text?> {
  claim result.size == sheet.shape.columns

  if survey(sheet, top).is_product() { return List<Text?>.filled(sheet.shape.columns, none) }

  var counts = Map<Text, Int>()
  for column in 0..sheet.shape.columns { counts.increment(sheet.cell(top, column)) }

  names = names_above(sheet, top)
  List<Text?>.filled_by(sheet.shape.columns, column => {
    cell = sheet.cell(top, column)
    if not cell.is_empty() and counts.get(cell) == 1 { return copy cell }
    under_name(names[column], cell)
  })
}

// Each heading with the name above it, whether or not it needs that.
pub fn in_full(sheet: Sheet) -> List<Text?> {
  claim result.size == sheet.shape.columns

  top = heading_row.find(sheet)
  if survey(sheet, top).is_product() { return List<Text?>.filled(sheet.shape.columns, none) }

  names = names_above(sheet, top)
  List.filled_by(sheet.shape.columns, column => under_name(names[column], sheet.cell(top, column)))
}

// A name that covers every column with some heading tells none of them apart, and may be a title
// that changes each week. This leaves such names out.
pub fn untitled(sheet: Sheet) -> List<Text?> {
  top = heading_row.find(sheet)
  found = in_row(sheet, top)
  var readings = Map<Str, Set<Text?>>()
  for column, heading in found {
    readings.get_or_insert(sheet.cell(top, column), Set()).add(heading)
  }

  List<Text?>.filled_by(found.size, column => {
    (heading, cell) = (try found[column], sheet.cell(top, column))
    if not cell.is_empty() and readings.get(cell)?.size == 1 { copy cell } else { heading }
  })
}

// The first value of each column that has no heading, with its place among such columns. By itself
// the value says too little, since a price may rise to what the next column had.
pub fn placed_first_values(sheet: Sheet) -> List<Text?> {
  top = heading_row.find(sheet)
  found = in_row(sheet, top)
  missing = List.filled_by(found.size, column => column).filter(column => found[column] is none)
  var values = List<Text?>.filled(found.size, none)
  for place, column in missing {
    values[column] = "{place} of {missing.size}: {first_cell(sheet, column, top)}"
  }

  values
}

// Each heading without its date.
pub fn undated(sheet: Sheet) -> List<Text?> { of(sheet).map(heading => without_date(heading)) }

// The same with the name above, but not for headings that only their dates tell apart. A title over
// one of those would pair it by its place.
pub fn undated_in_full(sheet: Sheet) -> List<Text?> {
  (short, full) = (undated(sheet), in_full(sheet))
  var counts = Map<Text?, Int>()
  for heading in short { counts.increment(heading) }

  List<Text?>.filled_by(short.size, column => {
    if counts.get(short[column]) == 1 { without_date(full[column]) } else { none }
  })
}

// On a sheet that may have no headings, a date that has another below it is a product's.
pub fn undated_unless_values(sheet: Sheet) -> List<Text?> {
  if are_certain(sheet) { return undated(sheet) }

  (found, below) = (of(sheet), heading_row.find(sheet) + 1)
  List<Text?>.filled_by(found.size, column => {
    if dates.strip(first_cell(sheet, column, below)) is not none { return found[column] }
    without_date(found[column])
  })
}

pub fn without_date(heading: Text?) -> Text? {
  text = try heading
  copy (dates.strip(text) else text)
}

// A spreadsheet exports a merged name in the first of its columns, so a name covers the empty cells
// to its right. It isn't the heading of a column there that has none.
fn names_above(sheet: Sheet, top: Row) -> List<Str> {
  var names = List<Str>.filled(sheet.shape.columns, "")
  if top == 0 { return names }

  var covering: Str = ""
  for column, edit name in names {
    above = sheet.cell(top - 1, column)
    if not above.is_empty() { covering = above }
    name = if sheet.cell(top, column).is_empty() { above } else { covering }
  }

  names
}

fn under_name(name: Str, cell: Str) -> Text? {
  if name.is_empty() and cell.is_empty() { return none }
  if name.is_empty() or cell.is_empty() { "{name}{cell}" } else { "{name} {cell}" }
}

fn first_cell(sheet: Sheet, column: Int, top: Int) -> Str {
  for row in top..sheet.shape.rows {
    if not sheet.cell(row, column).is_empty() { return sheet.cell(row, column) }
  }

  ""
}

// On a sheet without headings, that row is the first product, which has a number, or a title, which
// leaves much of its row empty.
pub fn are_certain(sheet: Sheet) -> Bool {
  top = heading_row.find(sheet)
  (row, found) = (survey(sheet, top), labels(sheet, top))
  may_be_product = row.has_number and not row.names_price
  filled = found.count(label => not label.is_empty())
  found.any(label => is_one_of(label, known_headings))
    or (not may_be_product and top_rows(sheet).all(other => other.filled < 2 * filled))
}

// What says which column is the code, the pack or a price: its cell in the row of headings, or else
// the nearest one above, since a heading may be merged down over several rows.
pub fn labels(sheet: Sheet, top: Row) -> List<Str> {
  var found = List<Str>.filled(sheet.shape.columns, "")
  if survey(sheet, top).is_product() { return found }

  for column, edit label in found {
    for row in reverse 0..=top {
      if label.is_empty() { label = sheet.cell(row, column) }
    }
  }

  found
}

pub fn columns_headed(sheet: Sheet, headings: [Text]) -> List<Column> {
  var columns = List<Column>()
  for column, label in labels(sheet, heading_row.find(sheet)) {
    if is_one_of(label, headings) { columns.push(Column(column)) }
  }

  columns
}

pub fn find_headed(sheet: Sheet, columns: [Column], headings: [Text]) -> Column? {
  headed = columns_headed(sheet, headings)
  columns.first_where(column => headed.has(column))
}
