// The new sheet, as far as the server has been able to put it together.
import ./cells { Cells }
import ./fingerprints
import ./pairing { Layout }
import ./sheets { Rectangle, Row, Shape, Sheet }

// Where a cell's text comes from. A copy is only a guess, and may become missing again. A cell that
// has been received is final.
type Origin =
  | missing
  | copied(u32)    // an index in the old sheet
  | received(u32)  // an index in `received`

pub type Draft {
  pub readonly shape: Shape,
  old_sheet: Frozen<Sheet>,
  origins: List<Origin>,  // in reading order
  received: Cells = Cells(),
  batches: ProofOnly<List<Batch>> = proof_only([]),  // all that it has been filled with
}
  claim @origins.size == @shape.rows * @shape.columns
  claim every origin in @origins {
    if origin is :received(at) { at < @received.count() }
  }

  // An honest sender's cells are all in their right places.
  claim every sheet: Sheet {
    if @is_filled_from(sheet) {
      every index, origin in @origins {
        if origin is :received(at) { @received.bytes_at(at) == sheet.cells.bytes_at(index) }
      }
    }
  }

  claim every method { @shape == old @shape }

  // No cell that has been received is ever given up.
  claim every method {
    every index, origin in old @origins {
      if origin is :received(_) { @has_received(index) }
    }
  }

pub spec fn Draft.has_received(self, index: Int) -> Bool {
  @origins.get(index) is some(:received(_))
}

pub spec fn Draft.has_copy(self, index: Int) -> Bool { @origins.get(index) is some(:copied(_)) }

pub spec fn Draft.is_filled_from(self, sheet: Sheet) -> Bool {
  sheet.shape == @shape and every batch in @batches { batch.is_from(sheet) }
}

pub spec fn Draft.is_all_from(self, sheet: Sheet) -> Bool {
  @is_filled_from(sheet) and every index in 0..@origins.size { @has_received(index) }
}

pub spec fn Draft.lacks(self, index: Int) -> Bool { @origins.get(index) is some(:missing) }

pub spec fn Draft.lacks_all(self, rectangle: Rectangle) -> Bool {
  every row in rectangle.top..rectangle.top + rectangle.height {
    every column in rectangle.left..rectangle.left + rectangle.width {
      column < @shape.columns and @lacks(row * @shape.columns + column)
    }
  }
}

pub spec fn Draft.lacks_none_between(self, top: Int, bottom: Int) -> Bool {
  every index in top * @shape.columns..bottom * @shape.columns { not @lacks(index) }
}

// The cells of some rectangles, one rectangle after another. They may stop short, so that a batch
// of long cells stays small.
pub data Batch { rectangles: List<Rectangle>, cells: Cells }

// Whether each of its cells is the one that the sheet has in that place.
pub spec fn Batch.is_from(self, sheet: Sheet) -> Bool {
  every at, index in sheet.shape.indexes(@rectangles) {
    if at < @cells.count() { @cells.bytes_at(at) == sheet.cells.bytes_at(index) }
  }
}

// Keeps only the rectangles that the cells reach, so that a short answer takes little room to save.
// Returns none if there are no cells, or more than were asked for.
pub fn Batch.of(asked: [Rectangle], received: Cells) -> Batch? {
  claim every sheet: Sheet {
    if result is some(batch) and Batch { rectangles: asked, cells: received }.is_from(sheet) {
      batch.is_from(sheet)
    }
  }

  if received.count() == 0 { return none }

  var covered = 0
  for at, rectangle in asked {
    covered += rectangle.area()
    if covered >= received.count() {
      return Batch { rectangles: asked[..at + 1], cells: received }
    }
  }

  none
}

// Copies each cell whose row and column both have a partner in the old sheet.
pub fn Draft.new(old_sheet: Frozen<Sheet>, layout: Layout) -> Draft {
  claim result.batches.size == 0

  shape = Shape { rows: layout.rows.new_count(), columns: layout.columns.new_count() }
  var origins = List.filled(shape.area(), Origin.missing)
  for row in 0..shape.rows {
    old_row = layout.rows.source(row) else continue
    for column in 0..shape.columns {
      old_column = layout.columns.source(column) else continue
      origins[shape.index(row, column)] = :copied(u32(old_sheet.shape.index(old_row, old_column)))
    }
  }

  Draft { shape, old_sheet, origins }
}

// Returns none if the cell is missing.
pub fn Draft.cell(self, index: Int) -> Str? {
  match @origins[index] {
    :missing => none
    :copied(at) => @old_sheet.cells.at(at)
    :received(at) => @received.at(at)
  }
}

// Returns rectangles that cover the missing cells from `first_row` on, and no other cells. It stops
// after the row that brings their number to `enough`.
pub fn Draft.missing_rectangles(self, first_row: Row, enough: Size) -> List<Rectangle> {
  proved require enough > 0
  claim every rectangle in result { @lacks_all(rectangle) }

  // No missing cell is passed over.
  claim @lacks_none_between(first_row, result.first()?.top else @shape.rows)

  var rectangles = List<Rectangle>(), count = 0
  var latest = List<Size?>.filled(@shape.columns, none)  // the last rectangle with each left edge
  for row in first_row..@shape.rows {
    // The rectangles hold only missing cells, and none is missing above the first.
    invariant if rectangles.size == 0 { count == 0 }
    invariant @lacks_none_between(first_row, rectangles.first()?.top else row)
    invariant every rectangle in rectangles { @lacks_all(rectangle) }
    invariant every left, last in latest {
      if last is some(at) { at < rectangles.size and rectangles[at].left == left }
    }

    gaps = @gaps_in(row)
    for done, gap in gaps {
      invariant if rectangles.size == 0 { count == 0 and done == 0 }
      invariant @lacks_none_between(first_row, rectangles.first()?.top else row)
      invariant every rectangle in rectangles { @lacks_all(rectangle) }

      count += gap.width
      if latest[gap.left] is some(at) and continues(rectangles[at], gap) {
        rectangles[at].height += 1
      } else {
        latest[gap.left] = rectangles.size
        rectangles.push(gap)
      }
    }

    if count >= enough { break }
  }

  rectangles
}

// Returns each run of missing cells in a row.
fn Draft.gaps_in(self, row: Row) -> List<Rectangle> {
  claim every gap in result { gap.top == row and gap.height == 1 and @lacks_all(gap) }
  claim if result.size == 0 { @lacks_none_between(row, row + 1) }

  var gaps = List<Rectangle>()
  for column in 0..@shape.columns {
    if @origins[@shape.index(row, column)] is not :missing { continue }
    if edit gaps.last() is some(gap) and gap.left + gap.width == column {
      gap.width += 1
    } else {
      gaps.push(Rectangle { top: row, left: column, height: 1, width: 1 })
    }
  }

  gaps
}

fn continues(above: Rectangle, gap: Rectangle) -> Bool {
  above.top + above.height == gap.top and above.width == gap.width
}

pub fn Draft.fill(edit self, batch: Batch) {
  claim if succeeds {
    every at, index in @shape.indexes(batch.rectangles) {
      if at < batch.cells.count() { @has_received(index) }
    }
  }

  // Each cell is left as it was, or received.
  claim every index, origin in @origins {
    origin == (old @origins)[index] or origin is :received(_)
  }

  claim @batches == old @batches + [batch]

  @batches = proof_only(@batches + [batch])
  for at, index in @shape.first_indexes(batch.rectangles, batch.cells.count()) {
    @received.push(batch.cells.at(at))
    @origins[index] = :received(u32(@received.count() - 1))
  }
}

// Gives up on the copies in a rectangle, so that they're asked for.
pub fn Draft.distrust(edit self, rectangle: Rectangle) {
  // A cell that has been received is never given up.
  claim every index, origin in old @origins {
    if origin is :received(_) { @origins[index] == origin }
  }

  shape = @shape
  shape.each_index(rectangle, index => {
    if @origins[index] is :copied(_) { @origins[index] = :missing }
  })
}

pub fn Draft.distrust_all(edit self) {
  claim every index in 0..@origins.size { not @has_copy(index) }

  for edit origin in @origins {
    if origin is :copied(_) { origin = :missing }
  }
}

pub fn Draft.checksum(self, rectangle: Rectangle, salt: u64) -> u64 {
  var sum: u64 = 0
  @shape.each_index(rectangle, index => {
    cell = @cell(index) else panic("a rectangle is filled before it's compared")
    sum +%= fingerprints.hash_in_rectangle(cell, index, salt)
  })

  sum
}

pub fn Draft.assemble(self) -> Sheet {
  claim every sheet: Sheet {
    if @is_all_from(sheet) { succeeds and result == sheet }
  }

  var all_cells = Cells()
  for index in 0..@shape.area() {
    invariant all_cells.count() == index
    invariant every sheet: Sheet {
      if @is_all_from(sheet) { sheet.cells.holds(0, all_cells) }
    }

    prove every sheet: Sheet {
      if @is_all_from(sheet) { all_cells.has_room_for(sheet.cells.bytes_at(index)) }
    } by {
      cells.next_cell_fits(sheet.cells, all_cells)
    }

    all_cells.push(@cell(index) else panic("a draft is filled before it's assembled"))
  }

  prove every sheet: Sheet {
    if @is_all_from(sheet) { all_cells == sheet.cells }
  } by {
    cells.same_cells_are_equal(sheet.cells, all_cells)
  }

  Sheet { shape: @shape, cells: all_cells }
}
