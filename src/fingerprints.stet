// The small hashes that both sides compute. They only guide the search, so a collision can cost
// transfer, but can't get past the whole checksum.
import splitmix
import xxh
import ./headings { HeadedSheet }
import ./sheets { Column, Row, Sheet }

// ## Columns

const sample_size = 32

// `sample` has the lowest hashes of the column's distinct values, in order (a MinHash sketch). That
// doesn't depend on the order of the rows, and changes little when some come, go or are edited.
// Titles are left out, and so are empty cells, which would make all sparse columns look alike.
pub data ColumnFingerprint { heading: u32, sample: List<u32> = [] } where sample.size <= sample_size

pub fn of_columns(sheet: HeadedSheet) -> List<ColumnFingerprint> {
  of_aligned_columns(sheet, _ => 0)
}

// Equal cells count as equal only if their rows have the same id. A row with none is left out.
pub fn of_aligned_columns(sheet: HeadedSheet, id_of: fn(Row) -> u32?) -> List<ColumnFingerprint> {
  var columns =
    sheet.column_names().map(heading => ColumnFingerprint { heading: xxh.xxh32(heading) })
  for row in sheet.heading_row..sheet.shape.rows {
    id = id_of(row) else continue
    for column in 0..sheet.shape.columns {
      cell = sheet.cell(row, column)
      if not cell.is_empty() { columns[column].add(xxh.xxh32(cell, id)) }
    }
  }

  columns
}

// A hash of each column's heading, and of all the cells that `of_aligned_columns` samples.
pub fn hash_aligned_columns(sheet: HeadedSheet, id_of: fn(Row) -> u32?) -> List<u64> {
  var sums = sheet.column_names().map(heading => xxh.xxh64(heading))
  for row in sheet.heading_row..sheet.shape.rows {
    id = id_of(row) else continue
    for column, edit sum in sums { sum +%= hash_in_row(sheet.cell(row, column), id) }
  }

  sums
}

fn ColumnFingerprint.add(edit self, hash: u32) {
  if @cutoff() <= hash and @sample.size == sample_size { return }

  at = @sample.partition_point(kept => kept < hash)
  if @sample.get(at) == hash { return }
  @sample.truncate(sample_size - 1)
  @sample.insert(at, hash)
}

// The sample has every one of the column's hashes up to this.
fn ColumnFingerprint.cutoff(self) -> u32 { @sample.get(sample_size - 1) else u32.max_value() }

// How many values each of two columns has in a fair sample, and how many of those they share.
pub data Overlap { left: Size, right: Size, shared: Size }

pub fn overlap(left: ColumnFingerprint, right: ColumnFingerprint) -> Overlap {
  var shared = 0, at = 0
  for hash in left.sample {
    while at < right.sample.size and right.sample[at] < hash { at += 1 }
    if right.sample.get(at) == hash { shared += 1 }
  }

  cutoff = min(left.cutoff(), right.cutoff())
  Overlap {
    left: left.sample.count(hash => hash <= cutoff),
    right: right.sample.count(hash => hash <= cutoff),
    shared,
  }
}

pub fn Overlap.percent_of_both(self) -> Int { percent(2 * @shared, @left + @right) }

// This one stays high when a sheet only grows or only shrinks.
pub fn Overlap.percent_of_smaller(self) -> Int { percent(@shared, min(@left, @right)) }

fn percent(part: Int, whole: Int) -> Int {
  if whole == 0 { 0 } else { 100 * part / whole }
}

// ## Rows

// The columns that go into each half of a row's fingerprint. Each side lists its own positions for
// the columns that they share, so an inserted or a moved column changes no fingerprint.
pub data Recipe { key: List<Column>, rest: List<Column> }

pub data RowFingerprints { keys: List<u64> = [], rests: List<u64> = [] }

pub fn of_rows(sheet: Sheet, recipe: Recipe, start: Row, count: Row) -> RowFingerprints {
  RowFingerprints {
    keys: List.filled_by(count, i => hash_row(sheet, start + i, recipe.key)),
    rests: List.filled_by(count, i => hash_row(sheet, start + i, recipe.rest)),
  }
}

// It's a sum, so a column can be taken out again by subtracting its `hash_in_row`.
pub fn hash_row(sheet: Sheet, row: Int, columns: [Column]) -> u64 {
  var sum: u64 = 0
  for place, column in columns { sum +%= hash_in_row(sheet.cell(row, column), place) }
  sum
}

pub fn hash_in_row(cell: Str, place: Size) -> u64 { xxh.xxh64(cell, splitmix.mix(u64(place))) }

// Cuts each hash to the four bytes that are sent.
pub fn RowFingerprints.shortened(self) -> RowFingerprints {
  RowFingerprints { keys: @keys.map(hash => hash >> 32), rests: @rests.map(hash => hash >> 32) }
}

// ## Rectangles

// A rectangle's checksum is the wrapping sum of this over its cells. `index` is the cell's place in
// the new sheet. The salt is new for each search, so that a collision doesn't come back.
pub fn hash_in_rectangle(cell: Str, index: Size, salt: u64) -> u64 {
  xxh.xxh64(cell, splitmix.mix(salt +% u64(index)))
}
