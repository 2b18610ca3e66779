// A list of cells, packed so that tens of millions of them take little more room than their text.
// Nothing ever parses, trims or converts a cell.

pub const max_cell_bytes = 256 << 10
pub const max_text_bytes = 512 << 20

// Cells are sent and saved in batches, which end once they reach either of these.
pub const batch_cells = 65_536
pub const batch_bytes = 1 << 20

pub data TooMuchText {}

pub type Cells {
  text: Text = "",
  ends: List<u32> = [],  // where each cell ends in `text`
}
  claim @text.size == (@ends.last() else 0)
  claim every end in @ends { end <= @text.size }
  claim every index in 1..@ends.size { @ends[index - 1] <= @ends[index] }

pub fn Cells.new() -> Cells { Cells {} }

pub fn Cells.count(self) -> Size { @ends.size }

pub fn Cells.text_bytes(self) -> Size { @text.size }

pub fn Cells.at(self, index: Int) -> Str {
  require 0 <= index < @count()

  start = if index == 0 { 0 } else { @ends[index - 1] }
  @text[start..@ends[index]]
}

pub fn Cells.push(edit self, cell: Str) {
  // A cell within the limits reads back exactly as it was written, and disturbs no other.
  claim succeeds == (cell.size <= max_cell_bytes and old @text.size + cell.size <= max_text_bytes)
  claim if succeeds { @count() == old @count() + 1 and @at(old @count()) == cell }
  claim every index in 0..old @count() { @at(index) == (old self).at(index) }

  if cell.size > max_cell_bytes or @text.size + cell.size > max_text_bytes { fail TooMuchText {} }
  @text.add(cell)
  @ends.push(u32(@text.size))
}

pub fn Cells.extend(edit self, more: Cells) {
  for index in 0..more.count() { @push(more.at(index)) }
}

pub fn Cells.is_full_batch(self) -> Bool { @count() >= batch_cells or @text.size >= batch_bytes }

// Returns the cells from `start` on, up to a full batch.
pub fn Cells.batch_from(self, start: Size) -> Cells {
  var batch = Cells()
  for index in start..@count() {
    if batch.is_full_batch() { break }
    batch.push(@at(index)) catch _ { panic("a batch is within the limits") }
  }

  batch
}

// Cells are sent and saved with their sizes and not their ends, since a size usually takes a byte.
pub Cells is StandIn {
  fn stand_in(self) -> (List<Size>, Text) {
    (List.filled_by(@count(), index => @at(index).size), @text)
  }

  fn from_stand_in(take packed: (List<Size>, Text)) -> Cells? {
    (sizes, text) = packed
    var cells = Cells()
    for size in sizes {
      start = cells.text_bytes()
      cells.push(try text.slice(start, start + size)) catch _ { return none }
    }

    if cells.text_bytes() == text.size { cells } else { none }
  }
}
