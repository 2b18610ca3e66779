// Narrows a checksum mismatch to the rectangles that cause it, by halving.
//
// A rectangle's *difference* is the sender's checksum of it less the server's. Checksums are sums
// over cells, so only one half has to be asked about: the other has what's left of the difference.
import ./sheets { Rectangle }

const max_probes = 16_384

// Changes are crowded where this many splits in a row found some in both halves. There, a short
// strip of cells costs less to fetch than to search.
const crowded_splits = 3
pub const max_strip_cells = 16

data Suspect { rectangle: Rectangle, difference: u64, crowding: Int = 0 }

pub type Search { suspects: List<Suspect> = [], found: List<Rectangle> = [] }

pub fn Search.new(whole: Rectangle, difference: u64) -> Search {
  var search = Search {}
  search.consider(Suspect { rectangle: whole, difference })
  search
}

// Returns the rectangles whose differences are needed next. There are none once the search is over.
pub fn Search.probes(self) -> List<Rectangle> {
  @suspects.last_items(max_probes).map(suspect => halves(suspect.rectangle).0)
}

// Takes a difference for each of `probes`.
pub fn Search.learn(edit self, differences: [u64]) {
  require differences.size == min(@suspects.size, max_probes)

  for at, suspect in @suspects.split_off(@suspects.size - differences.size) {
    (first, second) = halves(suspect.rectangle)
    in_first = differences[at]
    in_second = suspect.difference -% in_first
    is_crowded = suspect.rectangle.width == 1 and in_first != 0 and in_second != 0
    crowding = if is_crowded { suspect.crowding + 1 } else { 0 }
    @consider(Suspect { rectangle: first, difference: in_first, crowding })
    @consider(Suspect { rectangle: second, difference: in_second, crowding })
  }
}

// Returns the mismatches that have been found since the last call.
pub fn Search.take_found(edit self) -> List<Rectangle> { replace(edit @found, []) }

fn Search.consider(edit self, suspect: Suspect) {
  if suspect.difference == 0 { return }

  small_enough = if suspect.crowding >= crowded_splits { max_strip_cells } else { 1 }
  if suspect.rectangle.area() <= small_enough {
    @found.push(suspect.rectangle)
  } else {
    @suspects.push(suspect)
  }
}

spec fn covers(rectangle: Rectangle, row: Int, column: Int) -> Bool {
  rectangle.top <= row < rectangle.top + rectangle.height
    and rectangle.left <= column < rectangle.left + rectangle.width
}

// Columns are split first, since a week's edits are mostly in a few of them.
fn halves(whole: Rectangle) -> (Rectangle, Rectangle) {
  // Each cell of the whole is in just one half, and no other cell is in either.
  claim every row: Int {
    every column: Int {
      Int(covers(result.0, row, column)) + Int(covers(result.1, row, column))
        == Int(covers(whole, row, column))
    }
  }

  if whole.width > 1 {
    width = whole.width / 2
    return (
      Rectangle { ..whole, width },
      Rectangle { ..whole, left: whole.left + width, width: whole.width - width },
    )
  }

  height = whole.height / 2
  (
    Rectangle { ..whole, height },
    Rectangle { ..whole, top: whole.top + height, height: whole.height - height },
  )
}
