import ./fingerprints
import ./samples { numbers }
import ./sheets { Shape }

const shape = Shape { rows: 256, columns: 5 }

data Outcome { found: List<Int>, probes: Int }

// Searches a sheet in which the cells at these indexes differ.
fn search_for(wrong: [Int]) -> Outcome {
  var by_cell = List.filled(shape.area(), u64(0))
  for index in wrong {
    by_cell[index] = fingerprints.hash_in_rectangle("", index, 1)
  }

  var search = Search(shape.whole(), difference_of(by_cell, shape.whole())), probes = 0
  while not search.probes().is_empty() {
    probes += search.probes().size
    search.learn(search.probes().map(probe => difference_of(by_cell, probe)))
  }

  var found = List<Int>()
  for rectangle in search.take_found() { shape.each_index(rectangle, index => found.push(index)) }
  Outcome { found: found.sorted(), probes }
}

fn difference_of(by_cell: [u64], rectangle: Rectangle) -> u64 {
  var sum: u64 = 0
  shape.each_index(rectangle, index => sum +%= by_cell[index])
  sum
}

test "a lone mismatch is narrowed to its cell, by one probe for each halving" {
  expect search_for([]) == Outcome { found: [], probes: 0 }
  expect search_for([0]) == Outcome { found: [0], probes: 2 + 8 }
  expect search_for([1279]) == Outcome { found: [1279], probes: 3 + 8 }
}

test "a column that's all wrong is taken in strips" {
  column = numbers(0, 256).map(row => Int(shape.index(row, 1)))
  expect search_for(column) == Outcome { found: column, probes: 2 + 15 }
}

type Index = Int where 0 <= it < 1280

test "each mismatch is found once, with at most a strip around it" (wrong: List<Index>) {
  found = search_for(wrong.map(index => Int(index))).found
  expect wrong.all(index => found.count(other => other == index) == 1)
  expect found.size <= wrong.size * max_strip_cells
}
