// Lists the changes between two sheets, once matching.stet has said which rows and columns are
// which.
import ./headings { HeadedSheet }
import ./pairing { Layout, Pairing }
import ./sheets { Column, Row, Sheet }

pub type Kind =
  | column_removed
  | column_inserted
  | column_moved
  | row_removed
  | row_inserted
  | row_moved
  | cell_changed

// `item` is the row's first cell. With the column's heading, it helps a reader place the change.
pub data Change {
  kind: Kind,
  row: Row? = none,
  column: Column? = none,
  old_row: Row? = none,
  old_column: Column? = none,
  item: Text = "",
  heading: Text = "",
  old_value: Text = "",
  new_value: Text = "",
}

// ## Rows and columns

// What happened to a row or a column.
type Shift = removed(old_at: Size) | inserted(new_at: Size) | moved(old_at: Size, new_at: Size)

fn shifts(pairs: Pairing) -> List<Shift> {
  // Each position that has no partner is listed, and everything that's listed is so.
  claim every old_at in 0..pairs.old_count() {
    if pairs.target(old_at) is none { result.has(:removed(old_at)) }
  }

  claim every new_at in 0..pairs.new_count() {
    if pairs.source(new_at) is none { result.has(:inserted(new_at)) }
  }

  claim every shift in result {
    match shift {
      :removed(old_at) => pairs.target(old_at) is none
      :inserted(new_at) => pairs.source(new_at) is none
      :moved(old_at, new_at) => pairs.source(new_at) is some(source) and source == old_at
    }
  }

  var found = List<Shift>()
  for old_at in 0..pairs.old_count() {
    if pairs.target(old_at) is none { found.push(:removed(old_at)) }
  }

  has_stayed = longest_ordered_run(pairs)
  for new_at in 0..pairs.new_count() {
    match pairs.source(new_at) {
      none => found.push(:inserted(new_at))
      some(old_at) => if not has_stayed[new_at] { found.push(:moved(old_at, new_at)) }
    }
  }

  found
}

// Marks the most new positions whose sources are in order (a longest increasing subsequence). The
// others are the fewest that can be said to have moved.
fn longest_ordered_run(pairs: Pairing) -> List<Bool> {
  // for each length of run, the lowest source that ends one, and where
  var ends = List<(u32, Size)>()
  var previous = List<Size?>.filled(pairs.new_count(), none)
  for new_at in 0..pairs.new_count() {
    old_at = pairs.source(new_at) else continue
    length = ends.partition_point(end => end.0 < old_at)
    if length > 0 { previous[new_at] = ends[length - 1].1 }
    if length == ends.size { ends.push((old_at, new_at)) } else { ends[length] = (old_at, new_at) }
  }

  var is_in_run = List.filled(pairs.new_count(), false), next = ends.last().map(end => end.1)
  while next is some(new_at) {
    is_in_run[new_at] = true
    next = previous[new_at]
  }

  is_in_run
}

// ## Cells

data Edit { row: u32, column: u32 }

spec fn differs(old_sheet: Sheet, new_sheet: Sheet, layout: Layout, row: Int, column: Int) -> Bool {
  layout.rows.source(row) is some(old_row)
    and layout.columns.source(column) is some(old_column)
    and old_sheet.cell(old_row, old_column) != new_sheet.cell(row, column)
}

fn edits(old_sheet: Sheet, new_sheet: Sheet, layout: Layout) -> List<Edit> {
  // A cell is listed exactly when it differs from its partner.
  claim every edited in result {
    differs(old_sheet, new_sheet, layout, edited.row, edited.column)
  }

  claim every row in 0..new_sheet.shape.rows {
    every column in 0..new_sheet.shape.columns {
      if differs(old_sheet, new_sheet, layout, row, column) {
        result.has(Edit { row: u32(row), column: u32(column) })
      }
    }
  }

  var found = List<Edit>()
  for row in 0..new_sheet.shape.rows {
    old_row = layout.rows.source(row) else continue
    for column in 0..new_sheet.shape.columns {
      old_column = layout.columns.source(column) else continue
      if old_sheet.cell(old_row, old_column) != new_sheet.cell(row, column) {
        found.push(Edit { row: u32(row), column: u32(column) })
      }
    }
  }

  found
}

// ## The list

// It holds only positions, since the list's text can be many times larger than the sheets.
pub type ChangeList {
  old_sheet: Sheet,
  new_sheet: Sheet,
  layout: Layout,
  old_headings: List<Text>,
  new_headings: List<Text>,
  columns: List<Shift>,
  rows: List<Shift>,
  edits: List<Edit>,
}

pub fn ChangeList.new(
  take old_sheet: Sheet,
  take new_sheet: Sheet,
  take layout: Layout,
) -> ChangeList {
  ChangeList {
    old_headings: HeadedSheet(old_sheet).column_names(),
    new_headings: HeadedSheet(new_sheet).column_names(),
    columns: shifts(layout.columns),
    rows: shifts(layout.rows),
    edits: edits(old_sheet, new_sheet, layout),
    old_sheet,
    new_sheet,
    layout,
  }
}

pub fn ChangeList.each<E>(self, visit: fn(take Change) fails E) fails E {
  for shift in @columns { visit(@column_change(shift)) }
  for shift in @rows { visit(@row_change(shift)) }
  for edited in @edits { visit(@cell_change(edited)) }
}

fn ChangeList.column_change(self, shift: Shift) -> Change {
  match shift {
    :removed(old_column) => Change {
      kind: :column_removed,
      old_column,
      heading: @old_headings[old_column],
    }
    :inserted(column) => Change { kind: :column_inserted, column, heading: @new_headings[column] }
    :moved(old_column, column) => Change {
      kind: :column_moved,
      column,
      old_column,
      heading: @new_headings[column],
    }
  }
}

fn ChangeList.row_change(self, shift: Shift) -> Change {
  match shift {
    :removed(old_row) => Change { kind: :row_removed, old_row, item: @old_sheet.cell(old_row, 0) }
    :inserted(row) => Change { kind: :row_inserted, row, item: @new_sheet.cell(row, 0) }
    :moved(old_row, row) => Change { kind: :row_moved, row, old_row, item: @new_sheet.cell(row, 0) }
  }
}

fn ChangeList.cell_change(self, edited: Edit) -> Change {
  Edit { row, column } = edited
  old_row = @layout.rows.source(row) else panic("an edit is in a paired row")
  old_column = @layout.columns.source(column) else panic("an edit is in a paired column")
  Change {
    kind: :cell_changed,
    row,
    column,
    old_row,
    old_column,
    item: @new_sheet.cell(row, 0),
    heading: @new_headings[column],
    old_value: @old_sheet.cell(old_row, old_column),
    new_value: @new_sheet.cell(row, column),
  }
}
