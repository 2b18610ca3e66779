// A sheet is a rectangular table of text.
import leb128
import sha256
import ./cells { Cells }

pub const max_rows = 2_000_000
pub const max_columns = 2_000
pub const max_cells = 40_000_000

// A number of rows or columns, or the position of one, counting from 0.
pub type Row = Int where 0 <= it <= max_rows
pub type Column = Int where 0 <= it <= max_columns

pub data Shape { rows: Row, columns: Column }
  where rows * columns <= max_cells and (rows == 0) == (columns == 0)

pub fn Shape.area(self) -> Size { @rows * @columns }

pub type Checksum = [u8; 32]

// All that it takes to tell one sheet from any other.
pub data Identity { shape: Shape, checksum: Checksum }

// The cells are in reading order, one row after another.
pub data Sheet { shape: Shape, cells: Cells } where cells.count() == shape.area()

pub fn Sheet.empty() -> Sheet {
  Sheet { shape: Shape { rows: 0, columns: 0 }, cells: Cells() }
}

pub fn Sheet.cell(self, row: Int, column: Int) -> Str {
  require 0 <= row < @shape.rows, 0 <= column < @shape.columns

  @cells.at(row * @shape.columns + column)
}

pub fn Sheet.identity(self) -> Identity { Identity { shape: @shape, checksum: @checksum() } }

// The SHA-256 of the shape and of each cell's size and text. The sizes keep text from sliding into
// an empty neighbor unnoticed.
fn Sheet.checksum(self) -> Checksum {
  var hash = sha256.Sha256.new(), pending = List<u8>()
  pending.put_be32(u32(@shape.rows))
  pending.put_be32(u32(@shape.columns))
  for index in 0..@cells.count() {
    cell = @cells.at(index)
    leb128.put(edit pending, u64(cell.size))
    pending.extend(cell)
    if pending.size >= 1 << 16 {
      hash.add(pending)
      pending.clear()
    }
  }

  hash.digest_with(pending)
}
