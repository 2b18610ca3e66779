// Guesses which new rows are which old ones, once the columns have been matched.
import ./fingerprints { ColumnFingerprint, Recipe, RowFingerprints }
import ./pairing { Pairing }
import ./sheets { Column, Sheet }

// A column that has kept fewer of its values than this is no help in recognizing rows.
const min_percent_kept = 25

// A key may confuse a few rows. Otherwise one duplicated product would put the price in the key.
const min_percent_told_apart = 95

// How many rows of titles and headings may come before the line that's numbered 1.
const max_heading_rows = 10

// Returns the old columns that have a partner with many of the same values.
pub fn steady_columns(
  columns: Pairing,
  old_columns: [ColumnFingerprint],
  new_columns: [ColumnFingerprint],
) -> List<Column> {
  var steady = List<Column>()
  for old_at, old_column in old_columns {
    new_at = columns.target(old_at) else continue
    overlap = fingerprints.overlap(old_column, new_columns[new_at])
    if overlap.percent_of_smaller() >= min_percent_kept { steady.push(old_at) }
  }

  steady
}

// Finds the columns that identify an old row, such as its product code, by dropping each that the
// others can do without. It starts from the right, since sheets put prices after what they're for.
// But line numbers go first of all, because one inserted row changes all those below it.
pub fn choose_recipe(old_sheet: Sheet, steady: [Column]) -> Recipe {
  ordered = steady.sorted_by(column => has_line_numbers(old_sheet, column))
  var keys =
    List.filled_by(old_sheet.shape.rows, row => fingerprints.hash_row(old_sheet, row, ordered))
  needed = (Set.of(keys).size * min_percent_told_apart).ceil_div(100)

  var recipe = Recipe { key: [], rest: [] }
  for place, column in reverse ordered {
    without = List.filled_by(
      keys.size,
      row => keys[row] -% fingerprints.hash_in_row(old_sheet.cell(row, column), place),
    )
    if Set.of(without).size >= needed {
      keys = without
      recipe.rest.push(column)
    } else {
      recipe.key.push(column)
    }
  }

  recipe
}

fn has_line_numbers(sheet: Sheet, column: Column) -> Bool {
  rows = sheet.shape.rows
  [rows / 2, rows - 1].all(row => {
    sheet.cell(row, column).to_int() is some(number) and row - max_heading_rows < number <= row + 1
  })
}

// Turns a recipe for the old sheet into the same one for the new.
pub fn for_new_sheet(recipe: Recipe, columns: Pairing) -> Recipe {
  Recipe { key: partners(recipe.key, columns), rest: partners(recipe.rest, columns) }
}

fn partners(old_columns: [Column], columns: Pairing) -> List<Column> {
  old_columns.map(old_at => Column(columns.target(old_at) else panic("a steady column is paired")))
}

// Pairs the rows that are unchanged, then those that kept their key, and then those that kept
// everything else.
pub fn match_rows(old_rows: RowFingerprints, new_rows: RowFingerprints) -> Pairing {
  var rows = Pairing(old_rows.keys.size, new_rows.keys.size)
  rows.join_equal(both_halves(old_rows), both_halves(new_rows))
  rows.join_equal(old_rows.keys, new_rows.keys)
  rows.join_unique(old_rows.rests, new_rows.rests)
  rows
}

fn both_halves(rows: RowFingerprints) -> List<(u64, u64)> {
  List.filled_by(rows.keys.size, row => (rows.keys[row], rows.rests[row]))
}
