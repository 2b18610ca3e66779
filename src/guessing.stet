// The guess that a transfer starts from, which says where in the old sheet to copy each cell from.
// It has only the new sheet's fingerprints to go by, and a mistake in it costs only transfer.
import ./column_scores
import ./fingerprints { ColumnFingerprint, Recipe, RowFingerprints }
import ./headings { HeadedSheet }
import ./pairing { Layout, Pairing }
import ./row_keys
import ./sheets { Shape, Sheet }

// The guess that an honest sender would lead to, for a caller that has both sheets.
pub fn guess_unaided(old_sheet: Sheet, new_sheet: Sheet) -> Layout {
  if old_sheet.shape.rows == 0 { return all_new(new_sheet.shape) }

  (columns, recipe) = guess_columns(old_sheet, fingerprints.of_columns(HeadedSheet(new_sheet)))
  new_recipe = row_keys.for_new_sheet(recipe, columns)
  new_rows = fingerprints.of_rows(new_sheet, new_recipe, 0, new_sheet.shape.rows).shortened()
  Layout { rows: guess_rows(old_sheet, recipe, new_rows), columns }
}

pub fn all_new(shape: Shape) -> Layout {
  Layout { rows: Pairing(0, shape.rows), columns: Pairing(0, shape.columns) }
}

// Pairs the columns whose fingerprints are equal, and then those that score highest. Also returns
// the old columns that rows are to be recognized by.
pub fn guess_columns(old_sheet: Sheet, new_columns: [ColumnFingerprint]) -> (Pairing, Recipe) {
  headed = HeadedSheet(old_sheet)
  old_columns = fingerprints.of_columns(headed)
  var columns = Pairing(old_columns.size, new_columns.size)
  columns.join_equal(old_columns, new_columns)
  likely = column_scores.candidates(columns, old_columns, new_columns, :transfer, (was, now) => {
    old_columns[was].heading == new_columns[now].heading
  })

  for candidate in likely { columns.join_if_free(candidate.old_at, candidate.new_at) }

  steady = row_keys.steady_columns(columns, old_columns, new_columns)
  (columns, row_keys.choose_keys(headed, steady).recipe)
}

// Pairs the rows that are unchanged, then those that kept their key, and then those that kept
// everything else.
pub fn guess_rows(old_sheet: Sheet, recipe: Recipe, new_rows: RowFingerprints) -> Pairing {
  old_rows = fingerprints.of_rows(old_sheet, recipe, 0, old_sheet.shape.rows).shortened()
  var rows = Pairing(old_rows.keys.size, new_rows.keys.size)
  rows.join_equal(both_halves(old_rows), both_halves(new_rows))
  rows.join_equal(old_rows.keys, new_rows.keys)
  rows.join_unique(old_rows.rests, new_rows.rests)
  rows
}

fn both_halves(rows: RowFingerprints) -> List<(u64, u64)> {
  List.filled_by(rows.keys.size, row => (rows.keys[row], rows.rests[row]))
}
