// Chooses the columns that identify the old sheet's rows, for both the guess and the matching.
import ./fingerprints { ColumnFingerprint, Recipe, hash_in_row, hash_row }
import ./headings { HeadedSheet }
import ./pairing { Pairing }
import ./roles
import ./sheets { Column }

// A column that has kept fewer of its values than this is no help in recognizing rows.
const min_percent_kept = 25

// A key may confuse a few rows, which packs.stet tells apart. Otherwise one duplicated product
// would put more columns in every row's key.
const min_percent_told_apart = 95

// A column whose values have more rows than this on average holds categories, and not codes.
const usual_max_packs = 20

// Returns the old columns that have a partner with many of the same values.
pub fn steady_columns(
  columns: Pairing,
  old_columns: [ColumnFingerprint],
  new_columns: [ColumnFingerprint],
) -> List<Column> {
  var steady = List<Column>()
  for old_at, old_column in old_columns {
    new_at = columns.target(old_at) else continue
    overlap = fingerprints.overlap(old_column, new_columns[new_at])
    if overlap.percent_of_smaller() >= min_percent_kept { steady.push(old_at) }
  }

  steady
}

// How rows are recognized. Where many products have several packs, the key has the pack as well as
// the code. A sheet has no `code` if no one column stands for the product.
pub data RowKeys { code: Column?, recipe: Recipe }

pub fn choose_keys(old_sheet: HeadedSheet, steady: [Column]) -> RowKeys {
  role = roles.of_columns(old_sheet)
  labels = steady.filter(column => role[column] == :label)
  if old_sheet.find_code(steady) is some(code) {
    var key = find_key(old_sheet, [code] + labels.filter(column => column != code))
    key.push_unique(code)
    return RowKeys { code, recipe: recipe_with(key, steady) }
  }

  var key = find_key(old_sheet, labels)
  code = infer_code(old_sheet, labels, key) else {
    // Line numbers come last, because one inserted row changes all those below it.
    columns = steady.sorted_by(column => role[column] == :line_number)
    return RowKeys { code: none, recipe: recipe_with(find_key(old_sheet, columns), steady) }
  }

  // A later column that does without the code may be the real code, or just a few products' packs.
  // So it counts only together with the columns in between.
  if not key.has(code) {
    between = labels.filter(column => column > code and key.any(later => later > column))
    for column in between { key.push_unique(column) }
  }

  RowKeys { code, recipe: recipe_with(key, steady) }
}

fn recipe_with(take key: List<Column>, steady: [Column]) -> Recipe {
  Recipe { rest: steady.filter(column => not key.has(column)), key }
}

// Takes the leftmost column whose values are seldom repeated, or that's in the key and is repeated
// no more than packs would explain.
fn infer_code(sheet: HeadedSheet, labels: [Column], key: [Column]) -> Column? {
  // If the key confuses most rows, the real code may have passed for line numbers or prices.
  top = sheet.heading_row
  rows = sheet.shape.rows - top
  if not key.has(0) and 2 * count_distinct_rows(sheet, key) <= rows { return none }

  for column in labels.filter(label => key.any(later => later >= label)) {
    var counts = Map<u64, Int>(), empty_count = 0
    for row in top..sheet.shape.rows {
      cell = sheet.cell(row, column)
      if cell.is_empty() { empty_count += 1 } else { counts.increment(hash_in_row(cell, 0)) }
    }

    // One product with a great many packs mustn't outweigh the others.
    weight = empty_count + counts.values().sum(count => min(count, usual_max_packs))
    if weight < 2 * counts.size { return column }
    if key.has(column) and rows <= usual_max_packs * counts.size { return column }
  }

  none
}

// Finds the columns that identify an old row. It takes columns from the left until they tell the
// rows apart, since sheets put prices after what they're for, and then drops any that the others
// can do without. Titles are left out, since only the first column could tell them apart.
pub fn find_key(old_sheet: HeadedSheet, columns: [Column]) -> List<Column> {
  needed = (count_distinct_rows(old_sheet, columns) * min_percent_told_apart).ceil_div(100)
  top = old_sheet.heading_row
  var key = List<Column>(), hashes = List.filled(old_sheet.shape.rows - top, u64(0))
  for place, column in columns {
    key.push(column)
    for at in 0..hashes.size {
      hashes[at] +%= hash_in_row(old_sheet.cell(top + at, column), place)
    }

    if Set.of(hashes).size >= needed { break }
  }

  for place in reverse 0..key.size - 1 {
    without = List.filled_by(
      hashes.size,
      at => hashes[at] -% hash_in_row(old_sheet.cell(top + at, key[place]), place),
    )
    if Set.of(without).size >= needed {
      hashes = without
      _ = key.remove(place)
    }
  }

  key
}

pub fn count_distinct_rows(sheet: HeadedSheet, columns: [Column]) -> Size {
  top = sheet.heading_row
  hashes = List.filled_by(sheet.shape.rows - top, at => hash_row(sheet.sheet, top + at, columns))
  Set.of(hashes).size
}

// Turns a recipe for the old sheet into the same one for the new.
pub fn for_new_sheet(recipe: Recipe, columns: Pairing) -> Recipe {
  Recipe { key: partners(recipe.key, columns), rest: partners(recipe.rest, columns) }
}

pub fn partners(old_columns: [Column], columns: Pairing) -> List<Column> {
  old_columns.map(old_at => partner(old_at, columns))
}

pub fn partner(old_at: Column, columns: Pairing) -> Column {
  Column(columns.target(old_at) else panic("rows are compared only in paired columns"))
}
