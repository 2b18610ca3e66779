// Tells apart rows that have the same code or key, such as the packs of one product.
import ./fingerprints { hash_row }
import ./headings { HeadedSheet }
import ./pairing { Pairing }
import ./roles { Role }
import ./row_keys { partner }
import ./sheets { Column }

// A Column here is always a position in the old sheet.
pub type PackMatcher {
  old_sheet: read HeadedSheet,
  new_sheet: read HeadedSheet,
  columns: read Pairing,
  compared: [Column],
  role: [Role],
  guessed_rows: read Pairing,
  pack: Column?,
}

// Rows that are alike in the columns that have been looked at so far.
data Group { old_rows: List<u32> = [], new_rows: List<u32> = [] }

pub fn PackMatcher.new(
  old_sheet: HeadedSheet,
  new_sheet: HeadedSheet,
  columns: Pairing,
  compared: [Column],
  role: [Role],
  guessed_rows: Pairing,
) -> PackMatcher {
  pack = compared.first_where(column => old_sheet.headings[column].names_pack())
  PackMatcher { old_sheet, new_sheet, columns, compared, role, guessed_rows, pack }
}

// Pairs free rows that have the same hash, each with the one that's most like it.
pub fn PackMatcher.join_by(
  self,
  edit rows: Pairing,
  hashes: (List<u64>, List<u64>),
  key: [Column],
) {
  (old_hashes, new_hashes) = hashes
  rows.join_unique(old_hashes, new_hashes)

  var groups = Map<u64, Group>()
  for row, hash in new_hashes {
    if rows.source(row) is none { groups.get_or_insert(hash, Group {}).new_rows.push(u32(row)) }
  }

  for row, hash in old_hashes {
    if edit groups.get(hash) is some(group) { group.old_rows.push(u32(row)) }
  }

  var closest = copy rows
  for _, group in groups {
    if group.old_rows.is_empty() { continue }

    telling = @compared.filter(column => @tells_apart(group, column))
    var budget = group.search_budget(@compared.size)
    @join_closest(edit closest, group, @column_order(telling), edit budget)
    for new_row in group.new_rows {
      old_row = closest.source(new_row) else continue
      is_new = is_new_pack(telling, key, column => @is_kept(old_row, new_row, column))
      if not is_new { rows.join_if_free(old_row, new_row) }
    }
  }
}

// Where the key tells a product's packs apart, a row that kept nothing that marked out the closest
// of them isn't that pack. `telling` has the columns in which the product's old rows differ.
fn is_new_pack(telling: [Column], key: [Column], is_kept: fn(Column) -> Bool) -> Bool {
  telling.any(column => key.has(column)) and not telling.any(column => is_kept(column))
}

fn PackMatcher.is_kept(self, old_row: u32, new_row: u32, column: Column) -> Bool {
  @old_sheet.cell(old_row, column) == @new_sheet.cell(new_row, partner(column, @columns))
}

// A column that's headed as the pack counts first, and the others from the left. But a name that
// all the old rows had says less than a size that told them apart, and a price says less still.
fn PackMatcher.column_order(self, telling: [Column]) -> List<Column> {
  first = Set.of(telling.filter(column => @role[column] == :label))
  @compared.sorted_by(column => (@pack != column, Int(@role[column]), not first.has(column)))
}

fn PackMatcher.tells_apart(self, group: Group, column: Column) -> Bool {
  first = @old_sheet.cell(group.old_rows[0], column)
  group.old_rows.any(row => @old_sheet.cell(row, column) != first)
}

// Pairs as many of a group's rows as it can. Rows that are alike in an earlier column of `order`
// come before those that are alike only in later ones.
fn PackMatcher.join_closest(
  self,
  edit rows: Pairing,
  group: Group,
  order: [Column],
  edit budget: Int,
) {
  decreases order.size

  var free = group.without_paired(rows)
  for place, column in order {
    if free.old_rows.size * free.new_rows.size <= 1 or budget <= 0 { break }
    budget -= free.size()
    for _, alike in @split(free, column) {
      // allow(deep-input): each level uses up a column, and a sheet has at most 2,000.
      if alike != free {
        @join_closest(edit rows, alike, order[place + 1..], edit budget)
      }
    }

    free = free.without_paired(rows)
  }

  // Nothing tells the rest apart. The guess keeps them with their neighbors, so they don't seem to
  // have moved.
  for new_row in free.new_rows {
    old_row = @guessed_rows.source(new_row) else continue
    if free.has_old_row(old_row) { rows.join_if_free(old_row, new_row) }
  }

  free = free.without_paired(rows)
  for at in 0..min(free.old_rows.size, free.new_rows.size) {
    rows.join_if_free(free.old_rows[at], free.new_rows[at])
  }
}

fn PackMatcher.split(self, group: Group, column: Column) -> Map<u64, Group> {
  var parts = Map<u64, Group>()
  for row in group.old_rows {
    parts.get_or_insert(hash_row(@old_sheet.sheet, row, [column]), Group {}).old_rows.push(row)
  }

  new_column = partner(column, @columns)
  for row in group.new_rows {
    edit alike = parts.get(hash_row(@new_sheet.sheet, row, [new_column])) else continue
    alike.new_rows.push(row)
  }

  parts
}

fn Group.size(self) -> Int { @old_rows.size + @new_rows.size }

// How many cells a search may look at. A row that's passed over is looked at again, so a full
// search can take the square of a group's size. This is enough for any group of up to 40 rows, and
// for the first column of any at all.
fn Group.search_budget(self, column_count: Size) -> Int { column_count * (4 * @size() + 1_000) }

fn Group.without_paired(self, rows: Pairing) -> Group {
  Group {
    old_rows: @old_rows.filter(row => rows.target(row) is none),
    new_rows: @new_rows.filter(row => rows.source(row) is none),
  }
}

// A group's rows are in order.
fn Group.has_old_row(self, row: u32) -> Bool {
  @old_rows.get(@old_rows.partition_point(earlier => earlier < row)) == row
}
