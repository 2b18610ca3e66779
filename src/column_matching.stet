// Guesses which new columns are which old ones, from their fingerprints.
import ./fingerprints { ColumnFingerprint }
import ./pairing { Pairing }

// Two columns score up to 100 for the values that they share, and a bonus for the same heading.
// Similar values are what saves transfer, but to a reader a column is what its heading says it is.
pub table Purpose | heading_bonus: Int | min_score: Int {
  transfer        | 60                 | 30
  change_list     | 101                | 70
}

data Candidate { score: Int, old_at: Size, new_at: Size }

pub fn match_columns(
  old_columns: [ColumnFingerprint],
  new_columns: [ColumnFingerprint],
  purpose: Purpose,
) -> Pairing {
  var columns = Pairing(old_columns.size, new_columns.size)
  join_similar(edit columns, old_columns, new_columns, purpose)
  columns
}

// Pairs the columns that are still free, the most alike first.
pub fn join_similar(
  edit columns: Pairing,
  old_columns: [ColumnFingerprint],
  new_columns: [ColumnFingerprint],
  purpose: Purpose,
) {
  claim columns.extends(old columns)

  columns.join_equal(old_columns, new_columns)

  var candidates = List<Candidate>()
  for new_at, new_column in new_columns {
    if columns.source(new_at) is not none { continue }
    for old_at, old_column in old_columns {
      score = purpose.score(old_column, new_column)
      if score >= purpose.min_score { candidates.push(Candidate { score, old_at, new_at }) }
    }
  }

  candidates.sort_by(candidate => (-candidate.score, (candidate.old_at - candidate.new_at).abs()))
  for candidate in candidates { columns.join_if_free(candidate.old_at, candidate.new_at) }
}

fn Purpose.score(self, old_column: ColumnFingerprint, new_column: ColumnFingerprint) -> Int {
  bonus = if old_column.heading == new_column.heading { @heading_bonus } else { 0 }
  fingerprints.overlap(old_column, new_column).percent_of_both() + bonus
}
