// Where both sheets have a heading that names the code, the codes settle which product is which.
import ./headings { HeadedSheet }
import ./pairing { Pairing }
import ./row_keys { partner }
import ./sheets { Column, Row }

pub data Position { row: Row, column: Column }

// Where each sheet's codes are headed. The two columns needn't be paired, since the heading may
// have gone from `code` to `sku` while many products were replaced.
pub data Codes { old_heading: Position, new_heading: Position }

// Of several such headings, say `code` and `sku`, it takes one whose column is in both sheets.
pub fn find(old_sheet: HeadedSheet, new_sheet: HeadedSheet, columns: Pairing) -> Codes? {
  old_columns = old_sheet.columns_where(heading => heading.names_code())
  new_columns = new_sheet.columns_where(heading => heading.names_code())
  in_both = old_columns.first_where(column => {
    columns.target(column) is not none and new_columns.has(partner(column, columns))
  })

  old_column = try (in_both else old_columns.first())
  new_column = try (in_both.map(column => partner(column, columns)) else new_columns.first())
  Codes {
    old_heading: Position { row: old_sheet.heading_row, column: old_column },
    new_heading: Position { row: new_sheet.heading_row, column: new_column },
  }
}

// Titles and headings have no code.
pub fn code_of(sheet: HeadedSheet, heading: Position, row: Int) -> Str {
  if row <= heading.row { "" } else { sheet.cell(row, heading.column) }
}

pub fn Codes.differ(
  self,
  old_sheet: HeadedSheet,
  old_row: Int,
  new_sheet: HeadedSheet,
  new_row: Int,
) -> Bool {
  was = code_of(old_sheet, @old_heading, old_row)
  now = code_of(new_sheet, @new_heading, new_row)
  not was.is_empty() and not now.is_empty() and was != now
}

// Returns the pairs of rows whose codes don't differ.
pub fn Codes.vet(self, rows: Pairing, old_sheet: HeadedSheet, new_sheet: HeadedSheet) -> Pairing {
  claim result.new_count() == rows.new_count()
  claim every new_row in 0..rows.new_count() {
    if result.source(new_row) is some(old_row) {
      not @differ(old_sheet, old_row, new_sheet, new_row)
    }
  }

  var vetted = Pairing(rows.old_count(), rows.new_count())
  for new_row in 0..rows.new_count() {
    old_row = rows.source(new_row) else continue
    if not @differ(old_sheet, old_row, new_sheet, new_row) { vetted.join_if_free(old_row, new_row) }
  }

  vetted
}
