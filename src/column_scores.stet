// Scores how alike an old column and a new one are, for both the guess and the matching.
import ./fingerprints { ColumnFingerprint }
import ./pairing { Pairing }

// Two columns score up to 100 for the values that they share, and a bonus for the same heading.
// Similar values are what saves transfer, but to a reader a column is what its heading says it is.
pub table Scoring | heading_bonus: Int | min_score: Int {
  transfer        | 60                 | 30
  same_heading    | 101                | 101
  same_values     | 0                  | 70
}

pub data Candidate { score: Int, old_at: Size, new_at: Size }

// Returns the likely pairs of columns that are still free, the most alike first.
pub fn candidates(
  columns: Pairing,
  old_columns: [ColumnFingerprint],
  new_columns: [ColumnFingerprint],
  scoring: Scoring,
  have_same_heading: fn(Size, Size) -> Bool,
) -> List<Candidate> {
  var found = List<Candidate>()
  for new_at, new_column in new_columns {
    if columns.source(new_at) is not none { continue }
    for old_at, old_column in old_columns {
      if columns.target(old_at) is not none { continue }
      bonus = if have_same_heading(old_at, new_at) { scoring.heading_bonus } else { 0 }
      score = fingerprints.overlap(old_column, new_column).percent_of_both() + bonus
      if score >= scoring.min_score { found.push(Candidate { score, old_at, new_at }) }
    }
  }

  found.sort_by(candidate => (-candidate.score, (candidate.old_at - candidate.new_at).abs()))
  found
}
