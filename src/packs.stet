// Tells apart rows that have the same code, such as the packs of one product. That takes their
// cells and not just their fingerprints, so it's done once the server has both sheets.
import ./codes { Codes, Position, code_of }
import ./fingerprints { hash_in_row, hash_row }
import ./headings { HeadedSheet }
import ./pairing { Pairing }
import ./roles { Role }
import ./row_keys { RowKeys, choose_keys, count_distinct_rows, find_key, partner, partners }
import ./sheets { Column }

// A Column here is always a position in the old sheet.
pub type Matcher {
  old_sheet: read HeadedSheet,
  new_sheet: read HeadedSheet,
  columns: read Pairing,
  steady: [Column],
  compared: List<Column>,
  headed_code: Column?,
  pack: Column?,
  role: List<Role>,
  guessed_rows: read Pairing,
}

// Rows that are alike in the columns that have been looked at so far.
data Group { old_rows: List<u32> = [], new_rows: List<u32> = [] }

// A column can tell two rows apart even if it isn't steady in the rest of the sheet. Line numbers
// are the last resort, and none at all if most have changed.
pub fn Matcher.new(
  old_sheet: HeadedSheet,
  new_sheet: HeadedSheet,
  columns: Pairing,
  steady: [Column],
  guessed_rows: Pairing,
) -> Matcher {
  role = roles.of_columns(old_sheet)
  var compared = List<Column>()
  for column in 0..old_sheet.shape.columns {
    if columns.target(column) is not none and role[column] != :line_number { compared.push(column) }
  }

  for column in steady { compared.push_unique(column) }
  headed_code = old_sheet.find_code(compared)
  pack = compared.first_where(column => old_sheet.headings[column].names_pack())
  Matcher { old_sheet, new_sheet, columns, steady, compared, headed_code, pack, role, guessed_rows }
}

// Pairs the rows that kept their code, then those that kept their key, and then those that kept
// everything else.
pub fn Matcher.match_rows(self, headed: Codes?) -> Pairing {
  keys = @keys()
  key = keys.recipe.key
  var rows = Pairing(@old_sheet.shape.rows, @new_sheet.shape.rows)

  // The passes below see only the columns that are compared, and headed codes may not be.
  if headed is some(both) and not @goes_by(both) {
    old_codes = hash_codes(@old_sheet, both.old_heading, uncoded: 0)
    @join_by(edit rows, (old_codes, hash_codes(@new_sheet, both.new_heading, uncoded: 1)), key)
  }

  // The codes aren't steady if most were rewritten, but those that remain still count.
  code_column = @headed_code else keys.code
  if code_column is some(code) {
    names = @names_of_uncoded(code)
    if key != [code] {
      @join_by(edit rows, @hashes_or_names([code], code, names), key)
    }

    @join_by(edit rows, @hashes_or_names(key, code, names), key)
  } else {
    @join_by(edit rows, @hashes(key), key)
  }

  // A row whose code was edited has to keep its pack, even where that's in the key.
  edited: List<Column> = if keys.code is some(code) and key.has(code) { [code] } else { key }
  (old_rests, new_rests) = @hashes(@compared.filter(column => not edited.has(column)))
  rows.join_unique(old_rests, new_rests)
  rows
}

fn Matcher.goes_by(self, headed: Codes) -> Bool {
  column = headed.old_heading.column
  @headed_code == column and partner(column, @columns) == headed.new_heading.column
}

// Rows that have no code get `uncoded`, which differs between the sheets so that they don't match.
fn hash_codes(sheet: HeadedSheet, heading: Position, uncoded: u64) -> List<u64> {
  List<u64>.filled_by(sheet.shape.rows, row => {
    code = code_of(sheet, heading, row)
    if code.is_empty() { uncoded } else { hash_in_row(code, 0) }
  })
}

// A label that isn't steady may have been rewritten, as a date is. But if the other columns can't
// find the rows without it, it's the products that were replaced.
fn Matcher.keys(self) -> RowKeys {
  keys = choose_keys(@old_sheet, @steady)
  unsteady = @compared.filter(column => @role[column] == :label and not @steady.has(column))
  if unsteady.is_empty() or @finds_rows(keys) { return keys }
  choose_keys(@old_sheet, (unsteady + @steady).sorted())
}

fn Matcher.finds_rows(self, keys: RowKeys) -> Bool {
  (old_count, new_count) = (@old_sheet.shape.rows, @new_sheet.shape.rows)
  if keys.code is some(code)
      and (@headed_code else code) == code
      and 2 * count_distinct_rows(@old_sheet, [code]) > old_count {
    return true
  }

  var rows = Pairing(old_count, new_count), found = 0
  (old_keys, new_keys) = @hashes(keys.recipe.key.filter(column => @role[column] == :label))
  rows.join_unique(old_keys, new_keys)
  for row in 0..new_count { found += Int(rows.source(row) is not none) }
  2 * found >= min(old_count, new_count)
}

// Returns the columns that identify a row that has no code, if there is such a row.
fn Matcher.names_of_uncoded(self, code: Column) -> List<Column> {
  if every row in 0..@old_sheet.shape.rows { not @old_sheet.cell(row, code).is_empty() } {
    return []
  }

  labels = @compared.filter(column => column != code and @role[column] == :label)
  find_key(@old_sheet, labels.sorted_by(column => not @steady.has(column)))
}

// Two rows aren't alike just because neither has a code, so such a row's hash takes in its name.
fn Matcher.hashes_or_names(
  self,
  columns: [Column],
  code: Column,
  names: [Column],
) -> (List<u64>, List<u64>) {
  var hashes = @hashes(columns)
  if columns.has(code) {
    add_names(edit hashes.0, @old_sheet, code, names)
    add_names(edit hashes.1, @new_sheet, partner(code, @columns), partners(names, @columns))
  }

  hashes
}

fn add_names(edit hashes: [u64], sheet: HeadedSheet, code: Column, names: [Column]) {
  for row, edit hash in hashes {
    if sheet.cell(row, code).is_empty() { hash +%= hash_row(sheet.sheet, row, names) }
  }
}

// Hashes each old row and each new row over some of the columns.
fn Matcher.hashes(self, old_columns: [Column]) -> (List<u64>, List<u64>) {
  new_columns = partners(old_columns, @columns)
  (
    List.filled_by(@old_sheet.shape.rows, row => hash_row(@old_sheet.sheet, row, old_columns)),
    List.filled_by(@new_sheet.shape.rows, row => hash_row(@new_sheet.sheet, row, new_columns)),
  )
}

// Pairs free rows that have the same hash, each with the one that's most like it.
fn Matcher.join_by(self, edit rows: Pairing, hashes: (List<u64>, List<u64>), key: [Column]) {
  (old_codes, new_codes) = hashes
  rows.join_unique(old_codes, new_codes)

  var groups = Map<u64, Group>()
  for row, hash in new_codes {
    if rows.source(row) is none { groups.get_or_insert(hash, Group {}).new_rows.push(u32(row)) }
  }

  for row, hash in old_codes {
    if edit groups.get(hash) is some(group) { group.old_rows.push(u32(row)) }
  }

  var closest = copy rows
  for _, group in groups {
    if group.old_rows.is_empty() { continue }

    telling = @compared.filter(column => @tells_apart(group, column))
    var budget = group.search_budget(@compared.size)
    @join_closest(edit closest, group, @column_order(telling), edit budget)
    for new_row in group.new_rows {
      old_row = closest.source(new_row) else continue
      is_new = is_new_pack(telling, key, column => @is_kept(old_row, new_row, column))
      if not is_new { rows.join_if_free(old_row, new_row) }
    }
  }
}

// Where the key tells a product's packs apart, a row that kept nothing that marked out the closest
// of them isn't that pack. `telling` has the columns in which the product's old rows differ.
fn is_new_pack(telling: [Column], key: [Column], is_kept: fn(Column) -> Bool) -> Bool {
  telling.any(column => key.has(column)) and not telling.any(column => is_kept(column))
}

fn Matcher.is_kept(self, old_row: u32, new_row: u32, column: Column) -> Bool {
  @old_sheet.cell(old_row, column) == @new_sheet.cell(new_row, partner(column, @columns))
}

// A column that's headed as the pack counts first, and the others from the left. But a name that
// all the old rows had says less than a size that told them apart, and a price says less still.
fn Matcher.column_order(self, telling: [Column]) -> List<Column> {
  first = Set.of(telling.filter(column => @role[column] == :label))
  @compared.sorted_by(column => (@pack != column, Int(@role[column]), not first.has(column)))
}

fn Matcher.tells_apart(self, group: Group, column: Column) -> Bool {
  first = @old_sheet.cell(group.old_rows[0], column)
  group.old_rows.any(row => @old_sheet.cell(row, column) != first)
}

// Pairs as many of a group's rows as it can. Rows that are alike in an earlier column of `order`
// come before those that are alike only in later ones.
fn Matcher.join_closest(self, edit rows: Pairing, group: Group, order: [Column], edit budget: Int) {
  decreases order.size

  var free = group.without_paired(rows)
  for place, column in order {
    if free.old_rows.size * free.new_rows.size <= 1 or budget <= 0 { break }
    budget -= free.size()
    for _, alike in @split(free, column) {
      // allow(deep-input): each level uses up a column, and a sheet has at most 2,000.
      if alike != free {
        @join_closest(edit rows, alike, order[place + 1..], edit budget)
      }
    }

    free = free.without_paired(rows)
  }

  // Nothing tells the rest apart. The guess keeps them with their neighbors, so they don't seem to
  // have moved.
  for new_row in free.new_rows {
    old_row = @guessed_rows.source(new_row) else continue
    if free.has_old_row(old_row) { rows.join_if_free(old_row, new_row) }
  }

  free = free.without_paired(rows)
  for at in 0..min(free.old_rows.size, free.new_rows.size) {
    rows.join_if_free(free.old_rows[at], free.new_rows[at])
  }
}

fn Matcher.split(self, group: Group, column: Column) -> Map<u64, Group> {
  var parts = Map<u64, Group>()
  for row in group.old_rows {
    parts.get_or_insert(hash_row(@old_sheet.sheet, row, [column]), Group {}).old_rows.push(row)
  }

  new_column = partner(column, @columns)
  for row in group.new_rows {
    edit alike = parts.get(hash_row(@new_sheet.sheet, row, [new_column])) else continue
    alike.new_rows.push(row)
  }

  parts
}

fn Group.size(self) -> Int { @old_rows.size + @new_rows.size }

// How many cells a search may look at. A row that's passed over is looked at again, so a full
// search can take the square of a group's size. This is enough for any group of up to 40 rows, and
// for the first column of any at all.
fn Group.search_budget(self, column_count: Size) -> Int { column_count * (4 * @size() + 1_000) }

fn Group.without_paired(self, rows: Pairing) -> Group {
  Group {
    old_rows: @old_rows.filter(row => rows.target(row) is none),
    new_rows: @new_rows.filter(row => rows.source(row) is none),
  }
}

// A group's rows are in order.
fn Group.has_old_row(self, row: u32) -> Bool {
  @old_rows.get(@old_rows.partition_point(earlier => earlier < row)) == row
}
