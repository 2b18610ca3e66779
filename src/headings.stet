// What a sheet's columns are called. The headings are found once, and go about with their sheet.
import ./heading_row { HeadingRow }
import ./sheets { Column, Row, Shape, Sheet }
import ./wording { code_headings, is_one_of, known_headings, pack_headings }

// ## One column

// What stands over a column. It's all empty if the column has no heading.
pub type Heading {
  pub readonly cell: Str = "",  // its cell in the row of headings
  is_repeated: Bool = false,    // whether another column has the same cell
  name_above: Str = "",         // such as a depot's
  merged_cell: Str = "",        // the cell, or else the nearest above, which may be merged down
}

// The cell with the name above it, as in `London price`.
pub fn Heading.full(self) -> Text? {
  parts = [@name_above, @cell].filter(part => not part.is_empty())
  if parts.is_empty() { none } else { parts.join(" ") }
}

// The cell alone, unless it's empty or repeated, and so needs the name above it.
pub fn Heading.short(self) -> Text? {
  if @cell.is_empty() or @is_repeated { @full() } else { copy @cell }
}

pub fn Heading.names_code(self) -> Bool { is_one_of(@merged_cell, code_headings) }

pub fn Heading.names_pack(self) -> Bool { is_one_of(@merged_cell, pack_headings) }

pub fn Heading.mentions_price(self) -> Bool { wording.mentions_price(@merged_cell) }

// ## A whole sheet

pub type HeadedSheet {
  pub readonly sheet: read Sheet,
  pub readonly shape: Shape,
  pub readonly heading_row: Row,
  pub readonly headings: List<Heading>,

  // If this is false, what was taken for the headings may be a product or a title.
  pub readonly has_certain_headings: Bool,
}
  claim @shape == @sheet.shape and @headings.size == @shape.columns

pub fn HeadedSheet.new(sheet: Sheet) -> HeadedSheet {
  claim result.sheet == sheet

  row = heading_row.find(sheet)
  headings = if row.is_product {
    List.filled(sheet.shape.columns, Heading {})
  } else {
    read_headings(sheet, row.at)
  }

  HeadedSheet {
    sheet,
    shape: sheet.shape,
    heading_row: row.at,
    has_certain_headings: are_certain(headings, row),
    headings,
  }
}

pub fn both_have_headings(old_sheet: HeadedSheet, new_sheet: HeadedSheet) -> Bool {
  old_sheet.has_certain_headings and new_sheet.has_certain_headings
}

pub fn HeadedSheet.cell(self, row: Int, column: Int) -> Str { @sheet.cell(row, column) }

pub fn HeadedSheet.full_headings(self) -> List<Text?> {
  claim result.size == @shape.columns

  @headings.map(heading => heading.full())
}

pub fn HeadedSheet.short_headings(self) -> List<Text?> {
  claim result.size == @shape.columns

  @headings.map(heading => heading.short())
}

// What the change list calls each column: its short heading, or else its first value.
pub fn HeadedSheet.column_names(self) -> List<Text> {
  List<Text>.filled_by(@headings.size, column => {
    @headings[column].short() else @first_value(column, @heading_row)
  })
}

// Returns a column's first cell that isn't empty, from the row `start` down.
pub fn HeadedSheet.first_value(self, column: Int, start: Int) -> Str {
  for row in start..@shape.rows {
    if not @cell(row, column).is_empty() { return @cell(row, column) }
  }

  ""
}

pub fn HeadedSheet.columns_where(self, matches: fn(Heading) -> Bool) -> List<Column> {
  var columns = List<Column>()
  for column, heading in @headings {
    if matches(heading) { columns.push(Column(column)) }
  }

  columns
}

// Returns the first of these columns whose heading names the code.
pub fn HeadedSheet.find_code(self, columns: [Column]) -> Column? {
  columns.first_where(column => @headings[column].names_code())
}

// ## Reading them

fn read_headings(sheet: Sheet, row: Row) -> List<Heading> {
  var counts = Map<Str, Int>()
  for column in 0..sheet.shape.columns { counts.increment(sheet.cell(row, column)) }

  names = names_above(sheet, row)
  List.filled_by(sheet.shape.columns, column => Heading {
    cell: sheet.cell(row, column),
    is_repeated: counts.get(sheet.cell(row, column)) != 1,
    name_above: names[column],
    merged_cell: nearest_cell(sheet, row, column),
  })
}

// A spreadsheet exports a merged name in the first of its columns, so a name covers the empty cells
// to its right. It isn't the heading of a column there that has none.
fn names_above(sheet: Sheet, row: Row) -> List<Str> {
  var names = List<Str>.filled(sheet.shape.columns, "")
  if row == 0 { return names }

  var covering: Str = ""
  for column, edit name in names {
    above = sheet.cell(row - 1, column)
    if not above.is_empty() { covering = above }
    name = if sheet.cell(row, column).is_empty() { above } else { covering }
  }

  names
}

fn nearest_cell(sheet: Sheet, bottom: Row, column: Int) -> Str {
  for row in reverse 0..=bottom {
    if not sheet.cell(row, column).is_empty() { return sheet.cell(row, column) }
  }

  ""
}

// A product has a number, and a title leaves much of its row empty.
fn are_certain(headings: [Heading], row: HeadingRow) -> Bool {
  filled = headings.count(heading => not heading.merged_cell.is_empty())
  headings.any(heading => is_one_of(heading.merged_cell, known_headings))
    or (not row.may_be_product and row.most_filled < 2 * filled)
}
