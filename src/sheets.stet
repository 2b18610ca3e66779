// A sheet is a rectangular table of text.

pub const max_rows = 2_000_000
pub const max_columns = 2_000
pub const max_cells = 40_000_000

// A number of rows or columns, or the position of one, counting from 0.
pub type Row = Int where 0 <= it <= max_rows
pub type Column = Int where 0 <= it <= max_columns

pub data Shape { rows: Row, columns: Column }
  where rows * columns <= max_cells and (rows == 0) == (columns == 0)

pub type Checksum = [u8; 32]

// All that it takes to tell one sheet from any other.
pub data Identity { shape: Shape, checksum: Checksum }
