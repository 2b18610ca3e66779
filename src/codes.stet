// Where both sheets have a heading that names the code, the codes settle which product is which.
import ./fingerprints { hash_in_row }
import ./headings { HeadedSheet }
import ./pairing { Pairing }
import ./row_keys { partner }
import ./sheets { Column }

// Which column has the products' codes in each sheet. The two needn't be paired, since the heading
// may have gone from `code` to `sku` while many products were replaced.
pub data Codes { old_column: Column, new_column: Column }

// Of several such headings, say `code` and `sku`, it takes one whose column is in both sheets.
pub fn find_headed(old_sheet: HeadedSheet, new_sheet: HeadedSheet, columns: Pairing) -> Codes? {
  old_columns = old_sheet.columns_where(heading => heading.names_code())
  new_columns = new_sheet.columns_where(heading => heading.names_code())
  in_both = old_columns.first_where(column => {
    columns.target(column) is not none and new_columns.has(partner(column, columns))
  })

  if in_both is some(column) { return Codes.paired(column, columns) }
  Codes { old_column: try old_columns.first(), new_column: try new_columns.first() }
}

pub fn Codes.paired(old_column: Column, columns: Pairing) -> Codes {
  Codes { old_column, new_column: partner(old_column, columns) }
}

// Titles and headings have no code.
fn code_of(sheet: HeadedSheet, row: Int, column: Column) -> Str {
  if row <= sheet.heading_row { "" } else { sheet.cell(row, column) }
}

// Hashes each old row's code and each new row's. A row that has none matches no other.
pub fn Codes.hashes(
  self,
  old_sheet: HeadedSheet,
  new_sheet: HeadedSheet,
) -> (List<u64>, List<u64>) {
  (hash_codes(old_sheet, @old_column, uncoded: 0), hash_codes(new_sheet, @new_column, uncoded: 1))
}

fn hash_codes(sheet: HeadedSheet, column: Column, uncoded: u64) -> List<u64> {
  List<u64>.filled_by(sheet.shape.rows, row => {
    code = code_of(sheet, row, column)
    if code.is_empty() { uncoded } else { hash_in_row(code, 0) }
  })
}

pub fn Codes.differ(
  self,
  old_sheet: HeadedSheet,
  old_row: Int,
  new_sheet: HeadedSheet,
  new_row: Int,
) -> Bool {
  was = code_of(old_sheet, old_row, @old_column)
  now = code_of(new_sheet, new_row, @new_column)
  not was.is_empty() and not now.is_empty() and was != now
}

// Returns the pairs of rows whose codes don't differ.
pub fn Codes.vet(self, rows: Pairing, old_sheet: HeadedSheet, new_sheet: HeadedSheet) -> Pairing {
  claim result.new_count() == rows.new_count()
  claim every new_row in 0..rows.new_count() {
    if result.source(new_row) is some(old_row) {
      not @differ(old_sheet, old_row, new_sheet, new_row)
    }
  }

  var vetted = Pairing(rows.old_count(), rows.new_count())
  for new_row in 0..rows.new_count() {
    old_row = rows.source(new_row) else continue
    if not @differ(old_sheet, old_row, new_sheet, new_row) { vetted.join_if_free(old_row, new_row) }
  }

  vetted
}
