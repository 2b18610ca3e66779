// Works out which new columns are which old ones, for the change list.
import xxh
import ./column_scores { Candidate, Scoring }
import ./dates { without_date }
import ./fingerprints { ColumnFingerprint }
import ./headings { HeadedSheet }
import ./pairing { Pairing }

// Where there are so many likely pairs that comparing them would take more, rows are skipped.
const max_compared_cells = 40_000_000

// A column that alone has its heading and its depot's name is compared with its old one. Failing
// that, so is one that keeps a heading of its own, whatever its date.
pub spec fn goes_by_headings(
  columns: Pairing,
  old_sheet: HeadedSheet,
  new_sheet: HeadedSheet,
) -> Bool {
  first = match_in_full(old_sheet, new_sheet)
  columns.has_sole_pairs(old_sheet.full_headings(), new_sheet.full_headings())
    and columns.has_sole_pairs_after(first, old_sheet.short_headings(), new_sheet.short_headings())
    and columns.has_sole_pairs_after(
      first,
      without_dates(old_sheet.short_headings()),
      without_dates(new_sheet.short_headings()),
    )
}

pub fn match_columns(
  old_sheet: HeadedSheet,
  new_sheet: HeadedSheet,
  old_columns: [ColumnFingerprint],
  new_columns: [ColumnFingerprint],
  rows: Pairing,
) -> Pairing {
  claim if both_have_headings(old_sheet, new_sheet) {
    goes_by_headings(result, old_sheet, new_sheet)
  }

  var columns = match_headings(old_sheet, new_sheet)
  spec headed = columns
  columns.join_equal(
    fingerprints.hash_aligned_columns(old_sheet, row => rows.target(row).map(_ => u32(row))),
    fingerprints.hash_aligned_columns(new_sheet, row => rows.source(row)),
  )

  // Cells that may not be headings count only where the values show nothing.
  are_headed = both_have_headings(old_sheet, new_sheet)
  order: [Scoring; 2] = if are_headed {
    [:same_heading, :same_values]
  } else {
    [:same_values, :same_heading]
  }

  (old_untitled, new_untitled) =
    (hashes_without_titles(old_sheet), hashes_without_titles(new_sheet))
  for scoring in order {
    likely = column_scores.candidates(columns, old_columns, new_columns, scoring, (was, now) => {
      old_untitled[was] is some(old_hash)
        and new_untitled[now] is some(new_hash)
        and (old_hash == new_hash or old_columns[was].heading == new_columns[now].heading)
    })

    join_fewest_differences(edit columns, likely, old_sheet, new_sheet, rows)
  }

  if not are_headed {
    columns.join_known(
      without_dates_unless_values(old_sheet),
      without_dates_unless_values(new_sheet),
    )
  }

  columns.join_known(first_values_by_place(old_sheet), first_values_by_place(new_sheet))

  prove columns.extends(headed)
  columns
}

fn match_headings(old_sheet: HeadedSheet, new_sheet: HeadedSheet) -> Pairing {
  claim if both_have_headings(old_sheet, new_sheet) {
    goes_by_headings(result, old_sheet, new_sheet)
  }

  if not both_have_headings(old_sheet, new_sheet) {
    return Pairing(old_sheet.shape.columns, new_sheet.shape.columns)
  }

  var columns = match_in_full(old_sheet, new_sheet)
  spec first = columns
  (old_undated, new_undated) =
    (without_dates(old_sheet.short_headings()), without_dates(new_sheet.short_headings()))
  columns.join_known(old_sheet.short_headings(), new_sheet.short_headings())

  // Equal headings are equal without their dates, so they take none of the next step's pairs.
  prove every new_at in 0..new_undated.size {
    if columns.source(new_at) is some(old_at) and not first.are_paired(old_at, new_at) {
      old_undated[old_at] == new_undated[new_at]
    }
  }

  columns.join_known(old_undated, new_undated)
  prove columns.has_sole_pairs_after(first, old_undated, new_undated)
  columns.join_known(
    full_without_dates_if_distinct(old_sheet),
    full_without_dates_if_distinct(new_sheet),
  )
  columns
}

fn match_in_full(old_sheet: HeadedSheet, new_sheet: HeadedSheet) -> Pairing {
  claim result.has_sole_pairs(old_sheet.full_headings(), new_sheet.full_headings())
  claim every new_at in 0..result.new_count() {
    if result.source(new_at) is some(old_at) {
      old_sheet.full_headings()[old_at] == new_sheet.full_headings()[new_at]
    }
  }

  var columns = Pairing(old_sheet.shape.columns, new_sheet.shape.columns)
  columns.join_known(old_sheet.full_headings(), new_sheet.full_headings())
  columns
}

pub fn both_have_headings(old_sheet: HeadedSheet, new_sheet: HeadedSheet) -> Bool {
  old_sheet.has_certain_headings and new_sheet.has_certain_headings
}

// Pairs first the candidates that differ in the fewest cells. Samples can't do that for columns
// that are nearly alike, such as two depots' prices.
fn join_fewest_differences(
  edit columns: Pairing,
  likely: [Candidate],
  old_sheet: HeadedSheet,
  new_sheet: HeadedSheet,
  rows: Pairing,
) {
  claim columns.extends(old columns)

  differences = count_differences(likely, old_sheet, new_sheet, rows)
  for at in List.filled_by(likely.size, at => at).sorted_by(at => differences[at]) {
    columns.join_if_free(likely[at].old_at, likely[at].new_at)
  }
}

fn count_differences(
  likely: [Candidate],
  old_sheet: HeadedSheet,
  new_sheet: HeadedSheet,
  rows: Pairing,
) -> List<Int> {
  var differences = List.filled(likely.size, 0), row_count = 0
  step = 1 + likely.size * new_sheet.shape.rows / max_compared_cells
  for row in new_sheet.heading_row..new_sheet.shape.rows by step {
    old_row = rows.source(row) else continue
    row_count += 1
    for at, pair in likely {
      if old_sheet.cell(old_row, pair.old_at) != new_sheet.cell(row, pair.new_at) {
        differences[at] += 1
      }
    }
  }

  // Where most cells differ, the rest may agree by chance.
  differences.map(count => min(count, row_count / 2))
}

// ## What the passes compare

fn without_dates(headings: [Text?]) -> List<Text?> {
  headings.map(heading => without_date(heading))
}

// It leaves out the headings that only their dates tell apart. A title over one of those would pair
// it by its place.
fn full_without_dates_if_distinct(sheet: HeadedSheet) -> List<Text?> {
  short = without_dates(sheet.short_headings())
  var counts = Map<Text?, Int>()
  for heading in short { counts.increment(heading) }

  List<Text?>.filled_by(short.size, column => {
    if counts.get(short[column]) == 1 { without_date(sheet.headings[column].full()) } else { none }
  })
}

// On a sheet that may have no headings, a date that has another below it is a product's.
fn without_dates_unless_values(sheet: HeadedSheet) -> List<Text?> {
  List<Text?>.filled_by(sheet.shape.columns, column => {
    is_value = not sheet.has_certain_headings
      and dates.strip(sheet.first_value(column, sheet.heading_row + 1)) is not none
    heading = sheet.headings[column].short()
    if is_value { heading } else { without_date(heading) }
  })
}

// Hashes the short headings, but leaves out a name that covers every column with some cell. That
// tells none of them apart, and may be a title that changes each week.
fn hashes_without_titles(sheet: HeadedSheet) -> List<u64?> {
  hashes = sheet.headings.map(heading => heading.short().map(text => xxh.xxh64(text)))
  var readings = Map<Str, Set<u64?>>()
  for column, heading in sheet.headings {
    readings.get_or_insert(heading.cell, Set()).add(hashes[column])
  }

  List<u64?>.filled_by(hashes.size, column => {
    cell = sheet.headings[column].cell
    is_enough = not cell.is_empty() and readings.get(cell)?.size == 1
    if is_enough { xxh.xxh64(cell) } else { hashes[column] }
  })
}

// The first value of each column that has no heading, with its place among such columns. By itself
// the value says too little, since a price may rise to what the next column had.
fn first_values_by_place(sheet: HeadedSheet) -> List<Text?> {
  unheaded = List
    .filled_by(sheet.shape.columns, column => column)
    .filter(column => sheet.headings[column].short() is none)
  var values = List<Text?>.filled(sheet.shape.columns, none)
  for place, column in unheaded {
    values[column] = "{place} of {unheaded.size}: {sheet.first_value(column, sheet.heading_row)}"
  }

  values
}
