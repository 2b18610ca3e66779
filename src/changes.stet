// Works out the change list between two whole sheets.
import xxh
import ./codes
import ./column_scores { Scoring }
import ./fingerprints { ColumnFingerprint }
import ./headings
import ./packs
import ./pairing { Layout, Pairing }
import ./row_keys
import ./sheets { Column, Row, Sheet }

pub type Kind =
  | column_removed
  | column_inserted
  | column_moved
  | row_removed
  | row_inserted
  | row_moved
  | cell_changed

// `item` is the row's first cell. With the column's heading, it helps a reader place the change.
pub data Change {
  kind: Kind,
  row: Row? = none,
  column: Column? = none,
  old_row: Row? = none,
  old_column: Column? = none,
  item: Text = "",
  heading: Text = "",
  old_value: Text = "",
  new_value: Text = "",
}

// Matches the sheets again, now that the server has both, so that a mistake in the guess doesn't
// reach the change list. Columns are compared row by row, and rows column by column.
pub fn correct_layout(old_sheet: Sheet, new_sheet: Sheet, guess: Layout) -> Layout {
  claim if both_have_headings(old_sheet, new_sheet) {
    goes_by_headings(result.columns, old_sheet, new_sheet)
  }

  // Under a heading that names the code, a product is never compared with one that has another.
  claim if codes.find(old_sheet, new_sheet, result.columns) is some(headed) {
    every new_row in 0..result.rows.new_count() {
      if result.rows.source(new_row) is some(old_row) {
        not headed.differ(old_sheet, old_row, new_sheet, new_row)
      }
    }
  }

  old_columns =
    fingerprints.of_labeled_columns(old_sheet, row => guess.rows.target(row).map(_ => u32(row)))
  new_columns = fingerprints.of_labeled_columns(new_sheet, row => guess.rows.source(row))
  columns = match_columns(old_sheet, new_sheet, old_columns, new_columns, guess.rows)
  steady = row_keys.steady_columns(columns, old_columns, new_columns)
  matcher = packs.Matcher(old_sheet, new_sheet, columns, steady, guess.rows)
  headed_codes = codes.find(old_sheet, new_sheet, columns)
  var rows = matcher.match_rows(headed_codes)

  // A new date in the key's heading would otherwise make the row of headings a new row.
  if both_have_headings(old_sheet, new_sheet) and has_new_date(old_sheet, new_sheet, columns) {
    rows.join_if_free(headings.count_title_rows(old_sheet), headings.count_title_rows(new_sheet))
  }

  if headed_codes is some(headed) { rows = headed.vet(rows, old_sheet, new_sheet) }
  Layout { rows, columns }
}

// A column that alone has its heading and its depot's name is compared with its old one. Failing
// that, so is one that keeps a heading of its own, whatever its date.
spec fn goes_by_headings(columns: Pairing, old_sheet: Sheet, new_sheet: Sheet) -> Bool {
  first = match_in_full(old_sheet, new_sheet)
  columns.has_sole_pairs(headings.in_full(old_sheet), headings.in_full(new_sheet))
    and columns.has_sole_pairs_after(first, headings.of(old_sheet), headings.of(new_sheet))
    and columns.has_sole_pairs_after(
      first,
      headings.undated(old_sheet),
      headings.undated(new_sheet),
    )
}

fn match_columns(
  old_sheet: Sheet,
  new_sheet: Sheet,
  old_columns: [ColumnFingerprint],
  new_columns: [ColumnFingerprint],
  rows: Pairing,
) -> Pairing {
  claim if both_have_headings(old_sheet, new_sheet) {
    goes_by_headings(result, old_sheet, new_sheet)
  }

  var columns = match_headings(old_sheet, new_sheet)
  spec headed = columns
  columns.join_equal(
    fingerprints.hash_labeled_columns(old_sheet, row => rows.target(row).map(_ => u32(row))),
    fingerprints.hash_labeled_columns(new_sheet, row => rows.source(row)),
  )

  // Cells that may not be headings count only where the values show nothing.
  are_headed = both_have_headings(old_sheet, new_sheet)
  order: [Scoring; 2] = if are_headed {
    [:same_heading, :same_values]
  } else {
    [:same_values, :same_heading]
  }

  (old_untitled, new_untitled) = (hash_untitled(old_sheet), hash_untitled(new_sheet))
  for scoring in order {
    likely = column_scores.candidates(columns, old_columns, new_columns, scoring, (was, now) => {
      old_untitled[was] is some(old_hash)
        and new_untitled[now] is some(new_hash)
        and (old_hash == new_hash or old_columns[was].heading == new_columns[now].heading)
    })

    column_scores.join_closest(edit columns, likely, old_sheet, new_sheet, rows)
  }

  if not are_headed {
    columns.join_known(
      headings.undated_unless_values(old_sheet),
      headings.undated_unless_values(new_sheet),
    )
  }

  columns.join_known(
    headings.placed_first_values(old_sheet),
    headings.placed_first_values(new_sheet),
  )

  prove columns.extends(headed)
  columns
}

fn match_headings(old_sheet: Sheet, new_sheet: Sheet) -> Pairing {
  claim if both_have_headings(old_sheet, new_sheet) {
    goes_by_headings(result, old_sheet, new_sheet)
  }

  if not both_have_headings(old_sheet, new_sheet) {
    return Pairing(old_sheet.shape.columns, new_sheet.shape.columns)
  }

  var columns = match_in_full(old_sheet, new_sheet)
  spec first = columns
  (old_undated, new_undated) = (headings.undated(old_sheet), headings.undated(new_sheet))
  columns.join_known(headings.of(old_sheet), headings.of(new_sheet))

  // Equal headings are equal without their dates, so they take none of the next step's pairs.
  prove every new_at in 0..new_undated.size {
    if columns.source(new_at) is some(old_at) and not first.are_paired(old_at, new_at) {
      old_undated[old_at] == new_undated[new_at]
    }
  }

  columns.join_known(old_undated, new_undated)
  prove columns.has_sole_pairs_after(first, old_undated, new_undated)
  columns.join_known(headings.undated_in_full(old_sheet), headings.undated_in_full(new_sheet))
  columns
}

fn match_in_full(old_sheet: Sheet, new_sheet: Sheet) -> Pairing {
  claim result.has_sole_pairs(headings.in_full(old_sheet), headings.in_full(new_sheet))
  claim every new_at in 0..result.new_count() {
    if result.source(new_at) is some(old_at) {
      headings.in_full(old_sheet)[old_at] == headings.in_full(new_sheet)[new_at]
    }
  }

  var columns = Pairing(old_sheet.shape.columns, new_sheet.shape.columns)
  columns.join_known(headings.in_full(old_sheet), headings.in_full(new_sheet))
  columns
}

fn hash_untitled(sheet: Sheet) -> List<u64?> {
  headings.untitled(sheet).map(heading => heading.map(text => xxh.xxh64(text)))
}

fn both_have_headings(old_sheet: Sheet, new_sheet: Sheet) -> Bool {
  headings.are_certain(old_sheet) and headings.are_certain(new_sheet)
}

fn has_new_date(old_sheet: Sheet, new_sheet: Sheet, columns: Pairing) -> Bool {
  (was, now) = (headings.of(old_sheet), headings.of(new_sheet))
  any new_at in 0..now.size {
    columns.source(new_at) is some(old_at)
      and was[old_at] != now[new_at]
      and headings.without_date(was[old_at]) == headings.without_date(now[new_at])
  }
}

// ## Rows and columns

// What happened to a row or a column.
type Shift = removed(old_at: Size) | inserted(new_at: Size) | moved(old_at: Size, new_at: Size)

fn shifts(pairs: Pairing) -> List<Shift> {
  // Each position that has no partner is listed, and everything that's listed is so.
  claim every old_at in 0..pairs.old_count() {
    if pairs.target(old_at) is none { result.has(:removed(old_at)) }
  }

  claim every new_at in 0..pairs.new_count() {
    if pairs.source(new_at) is none { result.has(:inserted(new_at)) }
  }

  claim every shift in result {
    match shift {
      :removed(old_at) => pairs.target(old_at) is none
      :inserted(new_at) => pairs.source(new_at) is none
      :moved(old_at, new_at) => pairs.source(new_at) is some(source) and source == old_at
    }
  }

  var found = List<Shift>()
  for old_at in 0..pairs.old_count() {
    if pairs.target(old_at) is none { found.push(:removed(old_at)) }
  }

  has_stayed = longest_ordered_run(pairs)
  for new_at in 0..pairs.new_count() {
    match pairs.source(new_at) {
      none => found.push(:inserted(new_at))
      some(old_at) => if not has_stayed[new_at] { found.push(:moved(old_at, new_at)) }
    }
  }

  found
}

// Marks the most new positions whose sources are in order (a longest increasing subsequence). The
// others are the fewest that can be said to have moved.
fn longest_ordered_run(pairs: Pairing) -> List<Bool> {
  // for each length of run, the lowest source that ends one, and where
  var ends = List<(u32, Size)>()
  var previous = List<Size?>.filled(pairs.new_count(), none)
  for new_at in 0..pairs.new_count() {
    old_at = pairs.source(new_at) else continue
    length = ends.partition_point(end => end.0 < old_at)
    if length > 0 { previous[new_at] = ends[length - 1].1 }
    if length == ends.size { ends.push((old_at, new_at)) } else { ends[length] = (old_at, new_at) }
  }

  var is_in_run = List.filled(pairs.new_count(), false), next = ends.last().map(end => end.1)
  while next is some(new_at) {
    is_in_run[new_at] = true
    next = previous[new_at]
  }

  is_in_run
}

// ## Cells

data Edit { row: u32, column: u32 }

spec fn differs(old_sheet: Sheet, new_sheet: Sheet, layout: Layout, row: Int, column: Int) -> Bool {
  layout.rows.source(row) is some(old_row)
    and layout.columns.source(column) is some(old_column)
    and old_sheet.cell(old_row, old_column) != new_sheet.cell(row, column)
}

fn edits(old_sheet: Sheet, new_sheet: Sheet, layout: Layout) -> List<Edit> {
  // A cell is listed exactly when it differs from its partner.
  claim every edited in result {
    differs(old_sheet, new_sheet, layout, edited.row, edited.column)
  }

  claim every row in 0..new_sheet.shape.rows {
    every column in 0..new_sheet.shape.columns {
      if differs(old_sheet, new_sheet, layout, row, column) {
        result.has(Edit { row: u32(row), column: u32(column) })
      }
    }
  }

  var found = List<Edit>()
  for row in 0..new_sheet.shape.rows {
    old_row = layout.rows.source(row) else continue
    for column in 0..new_sheet.shape.columns {
      old_column = layout.columns.source(column) else continue
      if old_sheet.cell(old_row, old_column) != new_sheet.cell(row, column) {
        found.push(Edit { row: u32(row), column: u32(column) })
      }
    }
  }

  found
}

// ## The list

// It holds only positions, since the list's text can be many times larger than the sheets.
pub type ChangeList {
  old_sheet: Sheet,
  new_sheet: Sheet,
  layout: Layout,
  old_headings: List<Text>,
  new_headings: List<Text>,
  columns: List<Shift>,
  rows: List<Shift>,
  edits: List<Edit>,
}

pub fn ChangeList.new(
  take old_sheet: Sheet,
  take new_sheet: Sheet,
  take layout: Layout,
) -> ChangeList {
  ChangeList {
    old_headings: headings.shown(old_sheet),
    new_headings: headings.shown(new_sheet),
    columns: shifts(layout.columns),
    rows: shifts(layout.rows),
    edits: edits(old_sheet, new_sheet, layout),
    old_sheet,
    new_sheet,
    layout,
  }
}

pub fn ChangeList.each<E>(self, visit: fn(take Change) fails E) fails E {
  for shift in @columns { visit(@column_change(shift)) }
  for shift in @rows { visit(@row_change(shift)) }
  for edited in @edits { visit(@cell_change(edited)) }
}

fn ChangeList.column_change(self, shift: Shift) -> Change {
  match shift {
    :removed(old_column) => Change {
      kind: :column_removed,
      old_column,
      heading: @old_headings[old_column],
    }
    :inserted(column) => Change { kind: :column_inserted, column, heading: @new_headings[column] }
    :moved(old_column, column) => Change {
      kind: :column_moved,
      column,
      old_column,
      heading: @new_headings[column],
    }
  }
}

fn ChangeList.row_change(self, shift: Shift) -> Change {
  match shift {
    :removed(old_row) => Change { kind: :row_removed, old_row, item: @old_sheet.cell(old_row, 0) }
    :inserted(row) => Change { kind: :row_inserted, row, item: @new_sheet.cell(row, 0) }
    :moved(old_row, row) => Change { kind: :row_moved, row, old_row, item: @new_sheet.cell(row, 0) }
  }
}

fn ChangeList.cell_change(self, edited: Edit) -> Change {
  Edit { row, column } = edited
  old_row = @layout.rows.source(row) else panic("an edit is in a paired row")
  old_column = @layout.columns.source(column) else panic("an edit is in a paired column")
  Change {
    kind: :cell_changed,
    row,
    column,
    old_row,
    old_column,
    item: @new_sheet.cell(row, 0),
    heading: @new_headings[column],
    old_value: @old_sheet.cell(old_row, old_column),
    new_value: @new_sheet.cell(row, column),
  }
}
