// Scores how alike an old column and a new one are, for both the guess and the matching.
import ./fingerprints { ColumnFingerprint }
import ./headings { count_title_rows }
import ./pairing { Pairing }
import ./sheets { Sheet }

// Two columns score up to 100 for the values that they share, and a bonus for the same heading.
// Similar values are what saves transfer, but to a reader a column is what its heading says it is.
pub table Scoring | heading_bonus: Int | min_score: Int {
  transfer        | 60                 | 30
  same_heading    | 101                | 101
  same_values     | 0                  | 70
}

// Where there are so many likely pairs that comparing them would take more, rows are skipped.
const max_compared_cells = 40_000_000

pub data Candidate { score: Int, old_at: Size, new_at: Size }

// Returns the likely pairs of columns that are still free, the most alike first.
pub fn candidates(
  columns: Pairing,
  old_columns: [ColumnFingerprint],
  new_columns: [ColumnFingerprint],
  scoring: Scoring,
  have_same_heading: fn(Size, Size) -> Bool,
) -> List<Candidate> {
  var found = List<Candidate>()
  for new_at, new_column in new_columns {
    if columns.source(new_at) is not none { continue }
    for old_at, old_column in old_columns {
      if columns.target(old_at) is not none { continue }
      bonus = if have_same_heading(old_at, new_at) { scoring.heading_bonus } else { 0 }
      score = fingerprints.overlap(old_column, new_column).percent_of_both() + bonus
      if score >= scoring.min_score { found.push(Candidate { score, old_at, new_at }) }
    }
  }

  found.sort_by(candidate => (-candidate.score, (candidate.old_at - candidate.new_at).abs()))
  found
}

// Pairs first the candidates that differ in the fewest cells. Samples can't do that for columns
// that are nearly alike, such as two depots' prices.
pub fn join_closest(
  edit columns: Pairing,
  likely: [Candidate],
  old_sheet: Sheet,
  new_sheet: Sheet,
  rows: Pairing,
) {
  claim columns.extends(old columns)

  differences = count_differences(likely, old_sheet, new_sheet, rows)
  for at in List.filled_by(likely.size, at => at).sorted_by(at => differences[at]) {
    columns.join_if_free(likely[at].old_at, likely[at].new_at)
  }
}

fn count_differences(
  likely: [Candidate],
  old_sheet: Sheet,
  new_sheet: Sheet,
  rows: Pairing,
) -> List<Int> {
  var differences = List.filled(likely.size, 0), row_count = 0
  step = 1 + likely.size * new_sheet.shape.rows / max_compared_cells
  for row in count_title_rows(new_sheet)..new_sheet.shape.rows by step {
    old_row = rows.source(row) else continue
    row_count += 1
    for at, pair in likely {
      if old_sheet.cell(old_row, pair.old_at) != new_sheet.cell(row, pair.new_at) {
        differences[at] += 1
      }
    }
  }

  // Where most cells differ, the rest may agree by chance.
  differences.map(count => min(count, row_count / 2))
}
