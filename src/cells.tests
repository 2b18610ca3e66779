import bytes { Bytes }

data Message is Bytes { cells: Cells }
data Forged is Bytes { cells: (List<Size>, Text) }

test "cells come through their bytes as they were written" (texts: List<Text>) {
  var cells = Cells()
  for text in texts { cells.push(text) }

  expect bytes.try_decode<Message>(bytes.encode(Message { cells })) is some(message)
    and List<Text>.filled_by(message.cells.count(), index => message.cells.at(index)) == texts
}

fn is_accepted(sizes: List<Size>, text: Str) -> Bool {
  bytes.try_decode<Message>(bytes.encode(Forged { cells: (sizes, text) })) is not none
}

test "sizes have to cover the text exactly, and split no character" {
  expect is_accepted([0, 3, 1], "€5")
  expect not is_accepted([3], "€5")
  expect not is_accepted([3, 2], "€5")
  expect not is_accepted([2, 2], "€5")
}

test "a cell may be as long as the limit, and no longer" {
  expect is_accepted([max_cell_bytes], "x".repeat(max_cell_bytes))
  expect not is_accepted([max_cell_bytes + 1], "x".repeat(max_cell_bytes + 1))
}

fn cells_of(texts: [Text]) -> Cells {
  var cells = Cells()
  for text in texts { cells.push(text) }
  cells
}

test "a run of cells is found just where it is" (whole: List<Bool>, part: List<Bool>) {
  texts = whole.map(is_zero => if is_zero { Text("0") } else { "" })
  run = part.first_items(3).map(is_zero => if is_zero { Text("0") } else { "" })
  for start in 0..=texts.size {
    expect cells_of(texts).has_run(start, cells_of(run))
      == (texts[start..].first_items(run.size) == run)
  }
}
