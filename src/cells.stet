// A list of cells, packed so that tens of millions of them take little more room than their text.
// Nothing ever parses, trims or converts a cell.

pub const max_cell_bytes = 256 << 10
pub const max_text_bytes = 512 << 20

// Cells are sent and saved in batches, which end once they reach either of these.
pub const batch_cells = 65_536
pub const batch_bytes = 1 << 20

pub data TooMuchText {}

pub type Cells {
  text: Text = "",
  ends: List<u32> = [],  // where each cell ends in `text`
}
  claim @text.size == (@ends.last() else 0)
  claim every end in @ends { end <= @text.size }
  claim every index in 1..@ends.size { @ends[index - 1] <= @ends[index] }
  claim @text.size <= max_text_bytes
  claim every index, end in @ends { end <= (@ends.get(index - 1) else 0) + max_cell_bytes }

pub fn Cells.new() -> Cells { Cells {} }

pub fn Cells.count(self) -> Size { @ends.size }

pub fn Cells.text_bytes(self) -> Size { @text.size }

// The room that they take in memory. On disk they take a little less.
pub fn Cells.stored_bytes(self) -> Int { @text.size + 4 * @ends.size }

pub fn Cells.at(self, index: Int) -> Str {
  require 0 <= index < @count()
  claim result.bytes == @bytes_at(index)

  start = if index == 0 { 0 } else { @ends[index - 1] }
  @text[start..@ends[index]]
}

// Where a cell begins in `text`, or for the position after the last, where the text ends.
spec fn Cells.start_of(self, index: Int) -> Int {
  if index == 0 { 0 } else { @ends[index - 1] }
}

pub spec fn Cells.bytes_at(self, index: Int) -> [u8] {
  if 0 <= index < @ends.size { @text.bytes[@start_of(index)..@ends[index]] } else { [] }
}

// Whether the cells from `start` on begin with those of `part`.
pub spec fn Cells.holds(self, start: Int, part: Cells) -> Bool {
  0 <= start
    and start + part.count() <= @count()
    and every index in 0..part.count() { part.bytes_at(index) == @bytes_at(start + index) }
}

// Compares the text all at once, which is several times as fast as a cell at a time.
pub fn Cells.has_run(self, start: Size, part: Cells) -> Bool {
  claim if result { @holds(start, part) }

  if part.count() > @count() - start { return false }
  offset = if start == 0 { 0 } else { Int(@ends[start - 1]) }
  @text.bytes[offset..].starts_with(part.text)
    and every index, end in part.ends { @ends[start + index] == offset + end }
}

// There's only one way to pack a list of cells.
pub proof fn same_cells_are_equal(left: Cells, right: Cells) {
  require left.count() == right.count(), left.holds(0, right)
  claim left == right

  same_up_to(left, right, left.count())
}

// A list that's being copied a cell at a time always has room for the next.
pub proof fn next_cell_fits(whole: Cells, part: Cells) {
  require whole.holds(0, part), part.count() < whole.count()
  claim part.has_room_for(whole.bytes_at(part.count()))
}

pub spec fn Cells.has_room_for(self, cell: [u8]) -> Bool {
  cell.size <= max_cell_bytes and @text.size + cell.size <= max_text_bytes
}

proof fn same_up_to(left: Cells, right: Cells, count: Int) {
  require 0 <= count <= right.count(), left.holds(0, right)
  claim left.ends[..count] == right.ends[..count]
  claim left.text.bytes[..left.start_of(count)] == right.text.bytes[..right.start_of(count)]

  if count > 0 { same_up_to(left, right, count - 1) }
}

pub fn Cells.push(edit self, cell: Str) {
  // A cell within the limits reads back exactly as it was written, and disturbs no other.
  claim succeeds == (cell.size <= max_cell_bytes and old @text.size + cell.size <= max_text_bytes)
  claim if succeeds { @count() == old @count() + 1 and @at(old @count()) == cell }
  claim every index in 0..old @count() { @at(index) == (old self).at(index) }
  claim @holds(0, old self)
  claim if succeeds {
    @text == old @text + cell and @ends[..old @count()] == old @ends
  }

  claim if succeeds { @bytes_at(old @count()) == cell.bytes } else { self == old self }

  if cell.size > max_cell_bytes or @text.size + cell.size > max_text_bytes { fail TooMuchText {} }
  @text.add(cell)
  @ends.push(u32(@text.size))
}

pub fn Cells.extend(edit self, more: Cells) {
  claim @holds(0, old self)
  claim if succeeds {
    @count() == old @count() + more.count() and @holds(old @count(), more)
  }

  offset = @text.size
  if offset + more.text.size > max_text_bytes { fail TooMuchText {} }
  @text.add(more.text)
  for end in more.ends { @ends.push(u32(offset + end)) }
}

pub fn Cells.is_full_batch(self) -> Bool { @count() >= batch_cells or @text.size >= batch_bytes }

// Returns the cells from `start` on, up to a full batch.
pub fn Cells.batch_from(self, start: Size) -> Cells {
  claim if start < @count() { result.count() > 0 and @holds(start, result) }

  var batch = Cells()
  for index in start..@count() {
    if batch.is_full_batch() { break }
    batch.push(@at(index)) catch _ { panic("a batch is within the limits") }
  }

  batch
}

pub fn Cells.each_batch<E>(self, visit: fn(take Cells) fails E) fails E {
  var start = 0
  while start < @count() {
    batch = @batch_from(start)
    start += batch.count()
    visit(batch)
  }
}

// Cells are sent and saved with their sizes and not their ends, since a size usually takes a byte.
pub Cells is StandIn {
  fn stand_in(self) -> (List<Size>, Text) {
    claim @is_packed_as(result.0, result.1)

    (List.filled_by(@count(), index => @at(index).size), @text)
  }

  fn from_stand_in(take packed: (List<Size>, Text)) -> Cells? {
    claim if result is some(cells) { cells.is_packed_as((old packed).0, (old packed).1) }

    (sizes, text) = packed
    var cells = Cells()
    for size in sizes {
      invariant text.starts_with(cells.text)

      start = cells.text_bytes()
      cells.push(try text.slice(start, start + size)) catch _ { return none }
    }

    if cells.text_bytes() == text.size { cells } else { none }
  }
}

// Cells that are saved or sent are never read back as other cells.
pub proof fn cells_read_back(cells: Cells) {
  claim if Cells.from_stand_in(cells.stand_in()) is some(loaded) { loaded == cells }

  if Cells.from_stand_in(cells.stand_in()) is some(loaded) {
    same_ends(loaded, cells, cells.stand_in().0, cells.count())
  }
}

spec fn Cells.is_packed_as(self, sizes: [Size], text: Str) -> Bool {
  text == @text
    and sizes.size == @ends.size
    and every index, size in sizes { @ends[index] == @start_of(index) + size }
}

proof fn same_ends(left: Cells, right: Cells, sizes: [Size], count: Int) {
  require 0 <= count <= sizes.size,
    left.is_packed_as(sizes, left.text),
    right.is_packed_as(sizes, right.text)
  claim left.ends[..count] == right.ends[..count]

  if count > 0 { same_ends(left, right, sizes, count - 1) }
}
