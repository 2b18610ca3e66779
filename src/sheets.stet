// A sheet is a rectangular table of text.
import leb128
import sha256
import ./cells { Cells }

pub const max_rows = 2_000_000
pub const max_columns = 2_000
pub const max_cells = 40_000_000

// A number of rows or columns, or the position of one, counting from 0.
pub type Row = Int where 0 <= it <= max_rows
pub type Column = Int where 0 <= it <= max_columns

pub data Shape { rows: Row, columns: Column }
  where rows * columns <= max_cells and (rows == 0) == (columns == 0)

pub fn Shape.area(self) -> Size { @rows * @columns }

// Returns a cell's place in reading order, which is one row after another.
pub fn Shape.index(self, row: Int, column: Int) -> Size {
  require 0 <= row < @rows, 0 <= column < @columns

  row * @columns + column
}

pub data Rectangle { top: Row, left: Column, height: Row, width: Column }

pub fn Rectangle.area(self) -> Size { @height * @width }

pub fn Shape.whole(self) -> Rectangle {
  Rectangle { top: 0, left: 0, height: @rows, width: @columns }
}

pub fn Shape.contains(self, rectangle: Rectangle) -> Bool {
  rectangle.top + rectangle.height <= @rows and rectangle.left + rectangle.width <= @columns
}

// Calls `visit` with the index of each cell of a rectangle, in reading order.
pub fn Shape.each_index<E>(self, rectangle: Rectangle, visit: fn(Size) fails E) fails E {
  for row in rectangle.top..rectangle.top + rectangle.height {
    for column in rectangle.left..rectangle.left + rectangle.width { visit(@index(row, column)) }
  }
}

// The order in which the cells of some rectangles are sent.
pub spec fn Shape.indexes(self, rectangles: [Rectangle]) -> [Int] {
  rectangles.flat_map(rectangle => @indexes_above(rectangle, rectangle.top + rectangle.height))
}

spec fn Shape.indexes_above(self, rectangle: Rectangle, bottom: Int) -> [Int] {
  decreases bottom - rectangle.top

  if bottom <= rectangle.top { return [] }
  start = (bottom - 1) * @columns + rectangle.left
  @indexes_above(rectangle, bottom - 1) + range_list(start, start + rectangle.width)
}

pub fn Shape.first_indexes(self, rectangles: [Rectangle], limit: Size) -> List<Int> {
  require rectangles.all(rectangle => @contains(rectangle))
  claim result == @indexes(rectangles)[..min(limit, @indexes(rectangles).size)]

  var found = List<Int>()
  for at, rectangle in rectangles {
    spec earlier = @indexes(rectangles[..at])

    for row in rectangle.top..rectangle.top + rectangle.height {
      spec above = earlier + @indexes_above(rectangle, row)

      invariant found == above[..min(limit, above.size)]

      start = row * @columns + rectangle.left
      for index in start..start + min(rectangle.width, limit - found.size) { found.push(index) }
    }
  }

  found
}

pub type Checksum = [u8; 32]

// All that it takes to tell one sheet from any other.
pub data Identity { shape: Shape, checksum: Checksum }

// The cells are in reading order.
pub data Sheet { shape: Shape, cells: Cells } where cells.count() == shape.area()

pub fn Sheet.empty() -> Sheet {
  Sheet { shape: Shape { rows: 0, columns: 0 }, cells: Cells() }
}

pub fn Sheet.cell(self, row: Int, column: Int) -> Str { @cells.at(@shape.index(row, column)) }

pub fn Sheet.identity(self) -> Identity {
  claim @has_identity(result)

  Identity { shape: @shape, checksum: @checksum() }
}

pub spec fn Sheet.has_identity(self, identity: Identity) -> Bool {
  identity.shape == @shape and identity.checksum[..] == sha256.sha256_of(@checksum_input())
}

// The checksum is the SHA-256 of the shape and of each cell's size and text. The sizes keep text
// from sliding into an empty neighbor unnoticed.
spec fn Sheet.checksum_input(self) -> [u8] {
  big_endian_bytes(@shape.rows, 4) + big_endian_bytes(@shape.columns, 4) + sized_cells(@cells, 0)
}

spec fn sized_cells(cells: Cells, start: Int) -> [u8] {
  decreases cells.count() - start
  claim result.size <= max(cells.count() - start, 0) * (1 << 33)

  if start >= cells.count() { return [] }
  cell = cells.bytes_at(start)
  size_is_short(cell.size)
  leb128.encoding(cell.size) + cell + sized_cells(cells, start + 1)
}

proof fn size_is_short(size: Int) {
  require size >= 0
  claim leb128.encoding(size).size <= size + 1

  if size >= 128 { size_is_short(size / 128) }
}

fn Sheet.checksum(self) -> Checksum {
  claim result[..] == sha256.sha256_of(@checksum_input())

  var hash = sha256.Sha256.new(), pending = List<u8>()
  pending.put_be32(u32(@shape.rows))
  pending.put_be32(u32(@shape.columns))
  proof hash.digest_after_new(@checksum_input())
  for index in 0..@cells.count() {
    invariant hash.digest_after(pending + sized_cells(@cells, index))
      == sha256.sha256_of(@checksum_input())

    cell = @cells.at(index)
    leb128.put(edit pending, u64(cell.size))
    pending.extend(cell)
    if pending.size >= 1 << 16 {
      spec before = hash
      hash.add(pending)
      proof hash.digest_after_add(before, pending, sized_cells(@cells, index + 1))
      pending.clear()
    }
  }

  hash.digest_with(pending)
}

// A sheet with the checksum that was computed from its cells. Publishing takes one.
pub type Checksummed { pub readonly sheet: Frozen<Sheet>, pub readonly identity: Identity }
  claim @sheet.value.has_identity(@identity)

pub fn Checksummed.new(take sheet: Sheet) -> Checksummed {
  claim result.sheet.value == old sheet

  Checksummed { identity: sheet.identity(), sheet: Frozen.of(sheet) }
}
