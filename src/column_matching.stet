// Works out which new columns are which old ones, for the change list.
import xxh
import ./column_scores { Candidate, Scoring }
import ./fingerprints { ColumnFingerprint }
import ./heading_row
import ./headings
import ./pairing { Pairing }
import ./sheets { Sheet }

// Where there are so many likely pairs that comparing them would take more, rows are skipped.
const max_compared_cells = 40_000_000

// A column that alone has its heading and its depot's name is compared with its old one. Failing
// that, so is one that keeps a heading of its own, whatever its date.
pub spec fn goes_by_headings(columns: Pairing, old_sheet: Sheet, new_sheet: Sheet) -> Bool {
  first = match_in_full(old_sheet, new_sheet)
  columns.has_sole_pairs(headings.in_full(old_sheet), headings.in_full(new_sheet))
    and columns.has_sole_pairs_after(first, headings.of(old_sheet), headings.of(new_sheet))
    and columns.has_sole_pairs_after(
      first,
      headings.undated(old_sheet),
      headings.undated(new_sheet),
    )
}

pub fn match_columns(
  old_sheet: Sheet,
  new_sheet: Sheet,
  old_columns: [ColumnFingerprint],
  new_columns: [ColumnFingerprint],
  rows: Pairing,
) -> Pairing {
  claim if both_have_headings(old_sheet, new_sheet) {
    goes_by_headings(result, old_sheet, new_sheet)
  }

  var columns = match_headings(old_sheet, new_sheet)
  spec headed = columns
  columns.join_equal(
    fingerprints.hash_labeled_columns(old_sheet, row => rows.target(row).map(_ => u32(row))),
    fingerprints.hash_labeled_columns(new_sheet, row => rows.source(row)),
  )

  // Cells that may not be headings count only where the values show nothing.
  are_headed = both_have_headings(old_sheet, new_sheet)
  order: [Scoring; 2] = if are_headed {
    [:same_heading, :same_values]
  } else {
    [:same_values, :same_heading]
  }

  (old_untitled, new_untitled) = (hash_untitled(old_sheet), hash_untitled(new_sheet))
  for scoring in order {
    likely = column_scores.candidates(columns, old_columns, new_columns, scoring, (was, now) => {
      old_untitled[was] is some(old_hash)
        and new_untitled[now] is some(new_hash)
        and (old_hash == new_hash or old_columns[was].heading == new_columns[now].heading)
    })

    join_fewest_differences(edit columns, likely, old_sheet, new_sheet, rows)
  }

  if not are_headed {
    columns.join_known(
      headings.undated_unless_values(old_sheet),
      headings.undated_unless_values(new_sheet),
    )
  }

  columns.join_known(
    headings.placed_first_values(old_sheet),
    headings.placed_first_values(new_sheet),
  )

  prove columns.extends(headed)
  columns
}

fn match_headings(old_sheet: Sheet, new_sheet: Sheet) -> Pairing {
  claim if both_have_headings(old_sheet, new_sheet) {
    goes_by_headings(result, old_sheet, new_sheet)
  }

  if not both_have_headings(old_sheet, new_sheet) {
    return Pairing(old_sheet.shape.columns, new_sheet.shape.columns)
  }

  var columns = match_in_full(old_sheet, new_sheet)
  spec first = columns
  (old_undated, new_undated) = (headings.undated(old_sheet), headings.undated(new_sheet))
  columns.join_known(headings.of(old_sheet), headings.of(new_sheet))

  // Equal headings are equal without their dates, so they take none of the next step's pairs.
  prove every new_at in 0..new_undated.size {
    if columns.source(new_at) is some(old_at) and not first.are_paired(old_at, new_at) {
      old_undated[old_at] == new_undated[new_at]
    }
  }

  columns.join_known(old_undated, new_undated)
  prove columns.has_sole_pairs_after(first, old_undated, new_undated)
  columns.join_known(headings.undated_in_full(old_sheet), headings.undated_in_full(new_sheet))
  columns
}

fn match_in_full(old_sheet: Sheet, new_sheet: Sheet) -> Pairing {
  claim result.has_sole_pairs(headings.in_full(old_sheet), headings.in_full(new_sheet))
  claim every new_at in 0..result.new_count() {
    if result.source(new_at) is some(old_at) {
      headings.in_full(old_sheet)[old_at] == headings.in_full(new_sheet)[new_at]
    }
  }

  var columns = Pairing(old_sheet.shape.columns, new_sheet.shape.columns)
  columns.join_known(headings.in_full(old_sheet), headings.in_full(new_sheet))
  columns
}

fn hash_untitled(sheet: Sheet) -> List<u64?> {
  headings.untitled(sheet).map(heading => heading.map(text => xxh.xxh64(text)))
}

pub fn both_have_headings(old_sheet: Sheet, new_sheet: Sheet) -> Bool {
  headings.are_certain(old_sheet) and headings.are_certain(new_sheet)
}

// Pairs first the candidates that differ in the fewest cells. Samples can't do that for columns
// that are nearly alike, such as two depots' prices.
fn join_fewest_differences(
  edit columns: Pairing,
  likely: [Candidate],
  old_sheet: Sheet,
  new_sheet: Sheet,
  rows: Pairing,
) {
  claim columns.extends(old columns)

  differences = count_differences(likely, old_sheet, new_sheet, rows)
  for at in List.filled_by(likely.size, at => at).sorted_by(at => differences[at]) {
    columns.join_if_free(likely[at].old_at, likely[at].new_at)
  }
}

fn count_differences(
  likely: [Candidate],
  old_sheet: Sheet,
  new_sheet: Sheet,
  rows: Pairing,
) -> List<Int> {
  var differences = List.filled(likely.size, 0), row_count = 0
  step = 1 + likely.size * new_sheet.shape.rows / max_compared_cells
  for row in heading_row.find(new_sheet)..new_sheet.shape.rows by step {
    old_row = rows.source(row) else continue
    row_count += 1
    for at, pair in likely {
      if old_sheet.cell(old_row, pair.old_at) != new_sheet.cell(row, pair.new_at) {
        differences[at] += 1
      }
    }
  }

  // Where most cells differ, the rest may agree by chance.
  differences.map(count => min(count, row_count / 2))
}
