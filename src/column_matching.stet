// Works out which new columns are which old ones, for the change list.
import xxh
import ./column_scores { Candidate, Scoring }
import ./dates { without_date }
import ./fingerprints { ColumnFingerprint }
import ./headings { HeadedSheet, both_have_headings }
import ./pairing { Pairing }
import ./row_keys
import ./sheets { Column, Row }

// Where there are so many likely pairs that comparing them would take more, rows are skipped.
const max_compared_cells = 40_000_000

// Columns are compared row by row, so this takes a guess at which rows are which.
pub type ColumnMatcher {
  old_sheet: read HeadedSheet,
  new_sheet: read HeadedSheet,
  rows: read Pairing,
  old_columns: List<ColumnFingerprint>,
  new_columns: List<ColumnFingerprint>,
  old_untitled: List<u64?>,
  new_untitled: List<u64?>,
}

pub fn ColumnMatcher.new(
  old_sheet: HeadedSheet,
  new_sheet: HeadedSheet,
  rows: Pairing,
) -> ColumnMatcher {
  ColumnMatcher {
    old_sheet,
    new_sheet,
    rows,
    old_columns: fingerprints.of_aligned_columns(old_sheet, row => paired_old_row(rows, row)),
    new_columns: fingerprints.of_aligned_columns(new_sheet, row => rows.source(row)),
    old_untitled: hashes_without_titles(old_sheet),
    new_untitled: hashes_without_titles(new_sheet),
  }
}

// Two paired rows both have the old one's number as their id.
fn paired_old_row(rows: Pairing, row: Row) -> u32? { rows.target(row).map(_ => u32(row)) }

pub fn ColumnMatcher.steady_columns(self, columns: Pairing) -> List<Column> {
  row_keys.steady_columns(columns, @old_columns, @new_columns)
}

// ## The order of the passes

// Each pass pairs only the columns that those before it left free.
pub fn ColumnMatcher.match_columns(self) -> Pairing {
  claim if both_have_headings(@old_sheet, @new_sheet) {
    goes_by_headings(result, @old_sheet, @new_sheet)
  }

  if both_have_headings(@old_sheet, @new_sheet) { @headings_first() } else { @values_first() }
}

fn ColumnMatcher.headings_first(self) -> Pairing {
  claim goes_by_headings(result, @old_sheet, @new_sheet)

  var columns = pair_full_headings(@old_sheet, @new_sheet)
  @join_short_headings(edit columns)
  spec headed = columns
  @join_by(edit columns, full_without_dates_if_distinct)
  @join_unchanged(edit columns)
  @join_likely(edit columns, :same_heading)
  @join_likely(edit columns, :same_values)
  @join_by(edit columns, first_values_by_place)
  prove columns.extends(headed)
  columns
}

// Cells that may not be headings count only where the values show nothing.
fn ColumnMatcher.values_first(self) -> Pairing {
  var columns = Pairing(@old_sheet.shape.columns, @new_sheet.shape.columns)
  @join_unchanged(edit columns)
  @join_likely(edit columns, :same_values)
  @join_likely(edit columns, :same_heading)
  @join_by(edit columns, without_dates_unless_values)
  @join_by(edit columns, first_values_by_place)
  columns
}

// A column that alone has its heading and its depot's name is compared with its old one. Failing
// that, so is one that keeps a heading of its own, whatever its date.
pub spec fn goes_by_headings(
  columns: Pairing,
  old_sheet: HeadedSheet,
  new_sheet: HeadedSheet,
) -> Bool {
  first = pair_full_headings(old_sheet, new_sheet)
  (old_short, new_short) = (old_sheet.short_headings(), new_sheet.short_headings())
  columns.has_sole_pairs(old_sheet.full_headings(), new_sheet.full_headings())
    and columns.has_sole_pairs_after(first, old_short, new_short)
    and columns.has_sole_pairs_after(first, without_dates(old_short), without_dates(new_short))
}

// ## The passes

fn pair_full_headings(old_sheet: HeadedSheet, new_sheet: HeadedSheet) -> Pairing {
  claim result.has_sole_pairs(old_sheet.full_headings(), new_sheet.full_headings())
  claim every new_at in 0..result.new_count() {
    if result.source(new_at) is some(old_at) {
      old_sheet.full_headings()[old_at] == new_sheet.full_headings()[new_at]
    }
  }

  var columns = Pairing(old_sheet.shape.columns, new_sheet.shape.columns)
  columns.join_known(old_sheet.full_headings(), new_sheet.full_headings())
  columns
}

// Pairs the columns by their short headings as they're written, and then without their dates.
fn ColumnMatcher.join_short_headings(self, edit columns: Pairing) {
  spec old_short = @old_sheet.short_headings()
  spec new_short = @new_sheet.short_headings()
  claim columns.extends(old columns)
  claim columns.has_sole_pairs_after(old columns, old_short, new_short)
  claim columns.has_sole_pairs_after(
    old columns,
    without_dates(old_short),
    without_dates(new_short),
  )

  columns.join_known(@old_sheet.short_headings(), @new_sheet.short_headings())
  old_undated = without_dates(@old_sheet.short_headings())
  new_undated = without_dates(@new_sheet.short_headings())

  // Equal headings are equal without their dates, so they take none of the next step's pairs.
  prove every new_at in 0..columns.new_count() {
    if columns.source(new_at) is some(old_at) and not (old columns).are_paired(old_at, new_at) {
      old_undated[old_at] == new_undated[new_at]
    }
  }

  columns.join_known(old_undated, new_undated)
}

// Pairs the columns that have the same text, where no other in either sheet has it.
fn ColumnMatcher.join_by(self, edit columns: Pairing, texts_of: fn(HeadedSheet) -> List<Text?>) {
  claim columns.extends(old columns)

  columns.join_known(texts_of(@old_sheet), texts_of(@new_sheet))
}

// Pairs the columns that kept their name and every cell.
fn ColumnMatcher.join_unchanged(self, edit columns: Pairing) {
  claim columns.extends(old columns)

  columns.join_equal(
    fingerprints.hash_aligned_columns(@old_sheet, row => paired_old_row(@rows, row)),
    fingerprints.hash_aligned_columns(@new_sheet, row => @rows.source(row)),
  )
}

// Pairs the columns that score enough, beginning with those that differ in the fewest cells. Scores
// come from samples, which can't order columns that are nearly alike, such as two depots' prices.
fn ColumnMatcher.join_likely(self, edit columns: Pairing, scoring: Scoring) {
  claim columns.extends(old columns)

  likely = column_scores.candidates(columns, @old_columns, @new_columns, scoring, (was, now) => {
    @have_same_heading(was, now)
  })

  differences = @count_differences(likely)
  for at in List.filled_by(likely.size, at => at).sorted_by(at => differences[at]) {
    columns.join_if_free(likely[at].old_at, likely[at].new_at)
  }
}

// The name above a repeated heading may be a title or a depot, so it's tried as each. Without it,
// `Week 1 price` is the same as `Week 2 price`. But London, while it's the only depot, is left out
// as a title too, so it takes the name to find `London price` again once York has opened.
fn ColumnMatcher.have_same_heading(self, old_at: Size, new_at: Size) -> Bool {
  was = @old_untitled[old_at] else return false
  now = @new_untitled[new_at] else return false
  was == now or @old_columns[old_at].heading == @new_columns[new_at].heading
}

fn ColumnMatcher.count_differences(self, likely: [Candidate]) -> List<Int> {
  var differences = List.filled(likely.size, 0), row_count = 0
  step = 1 + likely.size * @new_sheet.shape.rows / max_compared_cells
  for row in @new_sheet.heading_row..@new_sheet.shape.rows by step {
    old_row = @rows.source(row) else continue
    row_count += 1
    for at, pair in likely {
      if @old_sheet.cell(old_row, pair.old_at) != @new_sheet.cell(row, pair.new_at) {
        differences[at] += 1
      }
    }
  }

  // Where most cells differ, the rest may agree by chance.
  differences.map(count => min(count, row_count / 2))
}

// ## What the passes compare

fn without_dates(headings: [Text?]) -> List<Text?> {
  headings.map(heading => without_date(heading))
}

// It leaves out the headings that only their dates tell apart. A title over one of those would pair
// it by its place.
fn full_without_dates_if_distinct(sheet: HeadedSheet) -> List<Text?> {
  short = without_dates(sheet.short_headings())
  var counts = Map<Text?, Int>()
  for heading in short { counts.increment(heading) }

  List<Text?>.filled_by(short.size, column => {
    if counts.get(short[column]) == 1 { without_date(sheet.headings[column].full()) } else { none }
  })
}

// On a sheet that may have no headings, a date that has another below it is a product's.
fn without_dates_unless_values(sheet: HeadedSheet) -> List<Text?> {
  List<Text?>.filled_by(sheet.shape.columns, column => {
    is_value = not sheet.has_certain_headings
      and dates.strip(sheet.first_value(column, sheet.heading_row + 1)) is not none
    heading = sheet.headings[column].short()
    if is_value { heading } else { without_date(heading) }
  })
}

// Hashes the short headings, but leaves out a name that covers every column with some cell. That
// tells none of them apart, and may be a title that changes each week.
fn hashes_without_titles(sheet: HeadedSheet) -> List<u64?> {
  hashes = sheet.headings.map(heading => heading.short().map(text => xxh.xxh64(text)))
  var readings = Map<Str, Set<u64?>>()
  for column, heading in sheet.headings {
    readings.get_or_insert(heading.cell, Set()).add(hashes[column])
  }

  List<u64?>.filled_by(hashes.size, column => {
    cell = sheet.headings[column].cell
    is_enough = not cell.is_empty() and readings.get(cell)?.size == 1
    if is_enough { xxh.xxh64(cell) } else { hashes[column] }
  })
}

// The first value of each column that has no heading, with its place among such columns. By itself
// the value says too little, since a price may rise to what the next column had.
fn first_values_by_place(sheet: HeadedSheet) -> List<Text?> {
  unheaded = sheet.columns_where(heading => heading.short() is none)
  var values = List<Text?>.filled(sheet.shape.columns, none)
  for place, column in unheaded {
    values[column] = "{place} of {unheaded.size}: {sheet.first_value(column, sheet.heading_row)}"
  }

  values
}
