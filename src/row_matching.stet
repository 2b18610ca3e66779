// Works out which new rows are which old ones, for the change list, once the columns are matched.
import ./codes { Codes, Position, code_of }
import ./fingerprints { hash_in_row, hash_row }
import ./headings { HeadedSheet }
import ./packs { PackMatcher }
import ./pairing { Pairing }
import ./roles { Role }
import ./row_keys { RowKeys, choose_keys, count_distinct_rows, find_key, partner, partners }
import ./sheets { Column }

// A Column here is always a position in the old sheet.
pub type RowMatcher {
  old_sheet: read HeadedSheet,
  new_sheet: read HeadedSheet,
  columns: read Pairing,
  steady: [Column],
  compared: List<Column>,
  headed_code: Column?,
  role: List<Role>,
  guessed_rows: read Pairing,
}

// A column can tell two rows apart even if it isn't steady in the rest of the sheet. Line numbers
// are the last resort, and none at all if most have changed.
pub fn RowMatcher.new(
  old_sheet: HeadedSheet,
  new_sheet: HeadedSheet,
  columns: Pairing,
  steady: [Column],
  guessed_rows: Pairing,
) -> RowMatcher {
  role = roles.of_columns(old_sheet)
  var compared = List<Column>()
  for column in 0..old_sheet.shape.columns {
    if columns.target(column) is not none and role[column] != :line_number { compared.push(column) }
  }

  for column in steady { compared.push_unique(column) }
  headed_code = old_sheet.find_code(compared)
  RowMatcher { old_sheet, new_sheet, columns, steady, compared, headed_code, role, guessed_rows }
}

// Pairs the rows that kept their code, then those that kept their key, and then those that kept
// everything else.
pub fn RowMatcher.match_rows(self, headed: Codes?) -> Pairing {
  packs = PackMatcher(@old_sheet, @new_sheet, @columns, @compared, @role, @guessed_rows)
  keys = @keys()
  key = keys.recipe.key
  var rows = Pairing(@old_sheet.shape.rows, @new_sheet.shape.rows)

  // The passes below see only the columns that are compared, and headed codes may not be.
  if headed is some(both) and not @goes_by(both) {
    old_codes = hash_codes(@old_sheet, both.old_heading, uncoded: 0)
    packs.join_by(edit rows, (old_codes, hash_codes(@new_sheet, both.new_heading, uncoded: 1)), key)
  }

  // The codes aren't steady if most were rewritten, but those that remain still count.
  code_column = @headed_code else keys.code
  if code_column is some(code) {
    names = @names_of_uncoded(code)
    if key != [code] {
      packs.join_by(edit rows, @hashes_or_names([code], code, names), key)
    }

    packs.join_by(edit rows, @hashes_or_names(key, code, names), key)
  } else {
    packs.join_by(edit rows, @hashes(key), key)
  }

  // A row whose code was edited has to keep its pack, even where that's in the key.
  edited: List<Column> = if keys.code is some(code) and key.has(code) { [code] } else { key }
  (old_rests, new_rests) = @hashes(@compared.filter(column => not edited.has(column)))
  rows.join_unique(old_rests, new_rests)
  rows
}

fn RowMatcher.goes_by(self, headed: Codes) -> Bool {
  column = headed.old_heading.column
  @headed_code == column and partner(column, @columns) == headed.new_heading.column
}

// Rows that have no code get `uncoded`, which differs between the sheets so that they don't match.
fn hash_codes(sheet: HeadedSheet, heading: Position, uncoded: u64) -> List<u64> {
  List<u64>.filled_by(sheet.shape.rows, row => {
    code = code_of(sheet, heading, row)
    if code.is_empty() { uncoded } else { hash_in_row(code, 0) }
  })
}

// A label that isn't steady may have been rewritten, as a date is. But if the other columns can't
// find the rows without it, it's the products that were replaced.
fn RowMatcher.keys(self) -> RowKeys {
  keys = choose_keys(@old_sheet, @steady)
  unsteady = @compared.filter(column => @role[column] == :label and not @steady.has(column))
  if unsteady.is_empty() or @finds_rows(keys) { return keys }
  choose_keys(@old_sheet, (unsteady + @steady).sorted())
}

fn RowMatcher.finds_rows(self, keys: RowKeys) -> Bool {
  (old_count, new_count) = (@old_sheet.shape.rows, @new_sheet.shape.rows)
  if keys.code is some(code)
      and (@headed_code else code) == code
      and 2 * count_distinct_rows(@old_sheet, [code]) > old_count {
    return true
  }

  var rows = Pairing(old_count, new_count), found = 0
  (old_keys, new_keys) = @hashes(keys.recipe.key.filter(column => @role[column] == :label))
  rows.join_unique(old_keys, new_keys)
  for row in 0..new_count { found += Int(rows.source(row) is not none) }
  2 * found >= min(old_count, new_count)
}

// Returns the columns that identify a row that has no code, if there is such a row.
fn RowMatcher.names_of_uncoded(self, code: Column) -> List<Column> {
  if every row in 0..@old_sheet.shape.rows { not @old_sheet.cell(row, code).is_empty() } {
    return []
  }

  labels = @compared.filter(column => column != code and @role[column] == :label)
  find_key(@old_sheet, labels.sorted_by(column => not @steady.has(column)))
}

// Two rows aren't alike just because neither has a code, so such a row's hash takes in its name.
fn RowMatcher.hashes_or_names(
  self,
  columns: [Column],
  code: Column,
  names: [Column],
) -> (List<u64>, List<u64>) {
  var hashes = @hashes(columns)
  if columns.has(code) {
    add_names(edit hashes.0, @old_sheet, code, names)
    add_names(edit hashes.1, @new_sheet, partner(code, @columns), partners(names, @columns))
  }

  hashes
}

fn add_names(edit hashes: [u64], sheet: HeadedSheet, code: Column, names: [Column]) {
  for row, edit hash in hashes {
    if sheet.cell(row, code).is_empty() { hash +%= hash_row(sheet.sheet, row, names) }
  }
}

// Hashes each old row and each new row over some of the columns.
fn RowMatcher.hashes(self, old_columns: [Column]) -> (List<u64>, List<u64>) {
  new_columns = partners(old_columns, @columns)
  (
    List.filled_by(@old_sheet.shape.rows, row => hash_row(@old_sheet.sheet, row, old_columns)),
    List.filled_by(@new_sheet.shape.rows, row => hash_row(@new_sheet.sheet, row, new_columns)),
  )
}
