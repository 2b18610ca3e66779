// Works out which new rows are which old ones, for the change list, once the columns are matched.
import ./codes { Codes }
import ./dates { without_date }
import ./fingerprints { hash_row }
import ./headings { HeadedSheet, both_have_headings }
import ./packs { PackMatcher }
import ./pairing { Pairing }
import ./roles { Role }
import ./row_keys { RowKeys, choose_keys, count_distinct_rows, find_key, partners }
import ./sheets { Column }

// A Column here is always a position in the old sheet.
pub type RowMatcher {
  old_sheet: read HeadedSheet,
  new_sheet: read HeadedSheet,
  columns: read Pairing,
  steady: [Column],        // those that kept many of their values
  compared: List<Column>,  // those that rows are compared in
  role: List<Role>,
  guessed_rows: read Pairing,
}

// A column can tell two rows apart even if it isn't steady in the rest of the sheet. Line numbers
// are the last resort, and none at all if most have changed.
pub fn RowMatcher.new(
  old_sheet: HeadedSheet,
  new_sheet: HeadedSheet,
  columns: Pairing,
  steady: [Column],
  guessed_rows: Pairing,
) -> RowMatcher {
  role = roles.of_columns(old_sheet)
  var compared = List<Column>()
  for column in 0..old_sheet.shape.columns {
    if columns.target(column) is not none and role[column] != :line_number { compared.push(column) }
  }

  for column in steady { compared.push_unique(column) }
  RowMatcher { old_sheet, new_sheet, columns, steady, compared, role, guessed_rows }
}

// ## The order of the passes

// Each pass pairs only the rows that those before it left free.
pub fn RowMatcher.match_rows(self) -> Pairing {
  clues = @clues()
  packs = PackMatcher(@old_sheet, @new_sheet, @columns, @compared, @role, @guessed_rows)
  var rows = Pairing(@old_sheet.shape.rows, @new_sheet.shape.rows)

  // The later passes see only the columns that are compared, and headed codes may not be in those.
  headed = codes.find_headed(@old_sheet, @new_sheet, @columns)
  if headed is some(both) and headed != clues.codes {
    packs.join_by(edit rows, both.hashes(@old_sheet, @new_sheet), clues.key)
  }

  if clues.codes?.old_column is some(code) and clues.key != [code] {
    packs.join_by(edit rows, @hashes_or_names([code], clues), clues.key)
  }

  packs.join_by(edit rows, @hashes_or_names(clues.key, clues), clues.key)
  @join_by_rest(edit rows, clues.rest)
  @join_dated_headings(edit rows)
  if headed is some(both) { both.vet(rows, @old_sheet, @new_sheet) } else { rows }
}

// A row whose key was edited is known if it alone has all its other cells.
fn RowMatcher.join_by_rest(self, edit rows: Pairing, rest: [Column]) {
  (old_hashes, new_hashes) = @hashes(rest)
  rows.join_unique(old_hashes, new_hashes)
}

// The row of headings is known by its cells like any other, so new dates there could make it a new
// row. A column that was paired across its two dates shows that it's the same one.
fn RowMatcher.join_dated_headings(self, edit rows: Pairing) {
  if not both_have_headings(@old_sheet, @new_sheet) { return }

  for new_at, heading in @new_sheet.headings {
    old_at = @columns.source(new_at) else continue
    (was, now) = (@old_sheet.headings[old_at].short(), heading.short())
    if was != now and without_date(was) == without_date(now) {
      return rows.join_if_free(@old_sheet.heading_row, @new_sheet.heading_row)
    }
  }
}

// ## What the passes compare

data Clues {
  codes: Codes?,
  names: List<Column>,  // They stand in for a code that's empty.
  key: List<Column>,
  rest: List<Column>,
}

fn RowMatcher.clues(self) -> Clues {
  keys = @keys()
  (key, code) = (keys.recipe.key, @code_with(keys))

  // A row whose code was edited has to keep its pack, even where that's in the key.
  editable: List<Column> = if keys.code is some(own) and key.has(own) { [own] } else { key }
  Clues {
    codes: code.map(column => Codes.paired(column, @columns)),
    names: code.map(column => @names_of_uncoded(column)) else [],
    rest: @compared.filter(column => not editable.has(column)),
    key,
  }
}

// A key may leave out the headed codes, since they aren't steady if most were rewritten. Those that
// remain still count for more than the column that it took for the code.
fn RowMatcher.code_with(self, keys: RowKeys) -> Column? {
  @old_sheet.find_code(@compared) else keys.code
}

// A label that isn't steady may have been rewritten, as a date is. But if the other columns can't
// find the rows without it, it's the products that were replaced.
fn RowMatcher.keys(self) -> RowKeys {
  keys = choose_keys(@old_sheet, @steady)
  unsteady = @compared.filter(column => @role[column] == :label and not @steady.has(column))
  if unsteady.is_empty() or @finds_rows(keys) { return keys }
  choose_keys(@old_sheet, (unsteady + @steady).sorted())
}

fn RowMatcher.finds_rows(self, keys: RowKeys) -> Bool {
  (old_count, new_count) = (@old_sheet.shape.rows, @new_sheet.shape.rows)
  if keys.code is some(code)
      and @code_with(keys) == code
      and 2 * count_distinct_rows(@old_sheet, [code]) > old_count {
    return true
  }

  var rows = Pairing(old_count, new_count), found = 0
  (old_keys, new_keys) = @hashes(keys.recipe.key.filter(column => @role[column] == :label))
  rows.join_unique(old_keys, new_keys)
  for row in 0..new_count { found += Int(rows.source(row) is not none) }
  2 * found >= min(old_count, new_count)
}

// Returns the columns that identify a row that has no code, if there is such a row.
fn RowMatcher.names_of_uncoded(self, code: Column) -> List<Column> {
  if every row in 0..@old_sheet.shape.rows { not @old_sheet.cell(row, code).is_empty() } {
    return []
  }

  labels = @compared.filter(column => column != code and @role[column] == :label)
  find_key(@old_sheet, labels.sorted_by(column => not @steady.has(column)))
}

// Two rows aren't alike just because neither has a code, so such a row's hash takes in its name.
fn RowMatcher.hashes_or_names(self, columns: [Column], clues: Clues) -> (List<u64>, List<u64>) {
  var hashes = @hashes(columns)
  if clues.codes is some(Codes { old_column, new_column }) and columns.has(old_column) {
    add_names(edit hashes.0, @old_sheet, old_column, clues.names)
    add_names(edit hashes.1, @new_sheet, new_column, partners(clues.names, @columns))
  }

  hashes
}

fn add_names(edit hashes: [u64], sheet: HeadedSheet, code: Column, names: [Column]) {
  for row, edit hash in hashes {
    if sheet.cell(row, code).is_empty() { hash +%= hash_row(sheet.sheet, row, names) }
  }
}

// Hashes each old row and each new row over some of the columns.
fn RowMatcher.hashes(self, old_columns: [Column]) -> (List<u64>, List<u64>) {
  new_columns = partners(old_columns, @columns)
  (
    List.filled_by(@old_sheet.shape.rows, row => hash_row(@old_sheet.sheet, row, old_columns)),
    List.filled_by(@new_sheet.shape.rows, row => hash_row(@new_sheet.sheet, row, new_columns)),
  )
}
