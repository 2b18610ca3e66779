// An earlier version is kept as a patch, which has what it takes to get that sheet back from the
// next one. Since patches lead toward the newest version, the oldest can always be dropped.
import ./cells { Cells }
import ./pairing { Layout, Pairing }
import ./sheets { Shape, Sheet }

pub data Patch { outline: Outline, pieces: List<Piece> }

// Where a sheet's rows and columns are in the next one. Those in no run aren't there.
pub data Outline { shape: Shape, next_shape: Shape, rows: List<Run>, columns: List<Run> }

// Rows or columns that stayed together.
pub data Run { start: u32, next_start: u32, count: u32 }

// A batch of the cells that the next sheet lacks or has changed, with their places in reading
// order.
pub data Piece { indexes: List<u32> = [], cells: Cells = Cells() }

pub fn Outline.stored_bytes(self) -> Int { 12 * (@rows.size + @columns.size) }

pub fn Piece.stored_bytes(self) -> Int { 4 * @indexes.size + @cells.stored_bytes() }

// ## Making

// Returns none if the patch would be no smaller than the sheet. Any layout will do, but a wrong one
// makes a larger patch.
pub fn Patch.between(sheet: Sheet, next: Sheet, layout: Layout) -> Patch? {
  outline = Outline {
    shape: sheet.shape,
    next_shape: next.shape,
    rows: runs(layout.rows),
    columns: runs(layout.columns),
  }

  var pieces = List<Piece>(), piece = Piece {}
  var bytes_saved = sheet.cells.stored_bytes() - outline.stored_bytes()
  for row in 0..sheet.shape.rows {
    for column in 0..sheet.shape.columns {
      cell = sheet.cell(row, column)
      if layout.rows.target(row) is some(next_row)
          and layout.columns.target(column) is some(next_column)
          and next.cell(next_row, next_column) == cell {
        continue
      }

      piece.indexes.push(u32(sheet.shape.index(row, column)))
      piece.cells.push(cell) catch _ { panic("a batch is within the limits") }
      if piece.cells.is_full_batch() {
        bytes_saved -= piece.stored_bytes()
        if bytes_saved <= 0 { return none }
        pieces.push(replace(edit piece, Piece {}))
      }
    }
  }

  if bytes_saved <= piece.stored_bytes() { return none }
  if not piece.indexes.is_empty() { pieces.push(piece) }

  // The patch is about to be the only copy of the sheet.
  patch = Patch { outline, pieces }
  var trail = Trail(sheet.shape)
  trail.follow(patch)
  if trail.finish(next) != sheet { panic("a patch gives its sheet back") }
  patch
}

fn runs(pairs: Pairing) -> List<Run> {
  var found = List<Run>()
  for at in 0..pairs.old_count() {
    next_at = pairs.target(at) else continue
    if edit found.last() is some(run)
        and run.start + run.count == at
        and run.next_start + run.count == next_at {
      run.count += 1
    } else {
      found.push(Run { start: u32(at), next_start: next_at, count: 1 })
    }
  }

  found
}

// ## Restoring

// Follows one sheet's cells through its own patch and the later ones, until it reaches a sheet
// that's whole. No sheet in between is built, so a long way back costs little more than a short
// one.
pub type Trail {
  shape: Shape,

  // For each row and column of the version that it has reached, which one that is in its own sheet.
  rows: List<u32?>,
  columns: List<u32?>,

  // The cells that the patches have given, and for each of the sheet's, its place among those.
  found: Cells = Cells(),
  places: List<u32?>,
}

pub fn Trail.new(shape: Shape) -> Trail {
  Trail {
    shape,
    rows: List<u32?>.filled_by(shape.rows, row => u32(row)),
    columns: List<u32?>.filled_by(shape.columns, column => u32(column)),
    places: List.filled(shape.area(), none),
  }
}

pub fn Trail.follow(edit self, patch: Patch) {
  Outline { shape, next_shape, rows, columns } = patch.outline
  for piece in patch.pieces {
    for at, index in piece.indexes {
      row = @rows[index / shape.columns] else continue
      column = @columns[index % shape.columns] else continue

      // A cell that an earlier patch gave has changed since, so this one is a later value.
      own_index = @shape.index(row, column)
      if @places[own_index] is not none { continue }
      @places[own_index] = u32(@found.count())
      @found.push(piece.cells.at(at)) catch _ { panic("a published sheet is within the limits") }
    }
  }

  @rows = carry(@rows, rows, next_shape.rows)
  @columns = carry(@columns, columns, next_shape.columns)
}

fn carry(origins: [u32?], moves: [Run], next_count: Size) -> List<u32?> {
  var carried = List<u32?>.filled(next_count, none)
  for run in moves {
    for at in 0..Int(run.count) { carried[run.next_start + at] = origins[run.start + at] }
  }

  carried
}

// Takes the cells that no patch gave from the version that it has reached.
pub fn Trail.finish(self, reached: Sheet) -> Sheet {
  (rows, columns) = (invert(@rows, @shape.rows), invert(@columns, @shape.columns))
  var all_cells = Cells()
  for row, reached_row in rows {
    for column, reached_column in columns {
      cell = match (@places[@shape.index(row, column)], reached_row, reached_column) {
        (some(at), _, _) => @found.at(at)
        (none, some(its_row), some(its_column)) => reached.cell(its_row, its_column)
        else => panic("a patch has each cell that the next sheet lacks")
      }

      all_cells.push(cell) catch _ { panic("a published sheet is within the limits") }
    }
  }

  Sheet { shape: @shape, cells: all_cells }
}

fn invert(origins: [u32?], count: Size) -> List<u32?> {
  var positions = List<u32?>.filled(count, none)
  for at, origin in origins {
    if origin is some(own_at) { positions[own_at] = u32(at) }
  }

  positions
}
