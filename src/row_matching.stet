// Guesses which new rows are which old ones, once the columns have been matched.
import ./fingerprints { ColumnFingerprint, Recipe, RowFingerprints, hash_in_row, hash_row }
import ./pairing { Pairing }
import ./sheets { Column, Sheet }

// A column that has kept fewer of its values than this is no help in recognizing rows.
const min_percent_kept = 25

// A key may confuse a few rows. Otherwise one duplicated product would put the price in the key.
const min_percent_told_apart = 95

// How many rows of titles and headings may come before the line that's numbered 1.
const max_heading_rows = 10

// Returns the old columns that have a partner with many of the same values.
pub fn steady_columns(
  columns: Pairing,
  old_columns: [ColumnFingerprint],
  new_columns: [ColumnFingerprint],
) -> List<Column> {
  var steady = List<Column>()
  for old_at, old_column in old_columns {
    new_at = columns.target(old_at) else continue
    overlap = fingerprints.overlap(old_column, new_columns[new_at])
    if overlap.percent_of_smaller() >= min_percent_kept { steady.push(old_at) }
  }

  steady
}

// Finds the columns that identify an old row, such as its product code. It takes columns from the
// left until they tell the rows apart, since sheets put prices after what they're for, and then
// drops any that the others can do without. Line numbers come last, because one inserted row
// changes all those below it.
pub fn choose_recipe(old_sheet: Sheet, steady: [Column]) -> Recipe {
  needed = (count_distinct_rows(old_sheet, steady) * min_percent_told_apart).ceil_div(100)
  var key = List<Column>(), hashes = List.filled(old_sheet.shape.rows, u64(0))
  for place, column in steady.sorted_by(candidate => has_line_numbers(old_sheet, candidate)) {
    key.push(column)
    for row in 0..hashes.size {
      hashes[row] +%= hash_in_row(old_sheet.cell(row, column), place)
    }

    if Set.of(hashes).size >= needed { break }
  }

  for place in reverse 0..key.size - 1 {
    without = List.filled_by(
      hashes.size,
      row => hashes[row] -% hash_in_row(old_sheet.cell(row, key[place]), place),
    )
    if Set.of(without).size >= needed {
      hashes = without
      _ = key.remove(place)
    }
  }

  Recipe { rest: steady.filter(column => not key.has(column)), key }
}

fn count_distinct_rows(sheet: Sheet, columns: [Column]) -> Size {
  Set.of(List.filled_by(sheet.shape.rows, row => hash_row(sheet, row, columns))).size
}

pub fn has_line_numbers(sheet: Sheet, column: Column) -> Bool {
  rows = sheet.shape.rows
  [rows / 2, rows - 1].all(row => {
    sheet.cell(row, column).to_int() is some(number) and row - max_heading_rows < number <= row + 1
  })
}

// A price ends in two decimal places, and is never in the first column.
pub fn has_prices(sheet: Sheet, column: Column) -> Bool {
  rows = sheet.shape.rows
  column > 0 and [rows / 2, rows - 1].any(row => {
    sheet.cell(row, column).bytes.last_items(3) is ['.' | ',', '0'..='9', '0'..='9']
  })
}

// Turns a recipe for the old sheet into the same one for the new.
pub fn for_new_sheet(recipe: Recipe, columns: Pairing) -> Recipe {
  Recipe { key: partners(recipe.key, columns), rest: partners(recipe.rest, columns) }
}

pub fn partners(old_columns: [Column], columns: Pairing) -> List<Column> {
  old_columns.map(old_at => Column(columns.target(old_at) else panic("a steady column is paired")))
}

// Pairs the rows that are unchanged, then those that kept their key, and then those that kept
// everything else.
pub fn match_rows(old_rows: RowFingerprints, new_rows: RowFingerprints) -> Pairing {
  var rows = Pairing(old_rows.keys.size, new_rows.keys.size)
  rows.join_equal(both_halves(old_rows), both_halves(new_rows))
  rows.join_equal(old_rows.keys, new_rows.keys)
  rows.join_unique(old_rows.rests, new_rows.rests)
  rows
}

fn both_halves(rows: RowFingerprints) -> List<(u64, u64)> {
  List.filled_by(rows.keys.size, row => (rows.keys[row], rows.rests[row]))
}
