import ./pairing { Pairing }
import ./sheet_csv { parse }

// The rows are swapped, and a column is inserted in the middle and a row at the end.
fn rearranged() -> Draft {
  var rows = Pairing(2, 3), columns = Pairing(2, 3)
  rows.join_equal("ab".bytes, "bax".bytes)
  columns.join_equal("ab".bytes, "axb".bytes)
  Draft(Frozen.of(parse("a,1\nb,2")), Layout { rows, columns })
}

fn fill_with(edit draft: Draft, cells_csv: Str) {
  draft.fill(Batch { rectangles: draft.missing_rectangles(0, 99), cells: parse(cells_csv).cells })
}

test "an inserted column and an inserted row are each one rectangle" {
  expect rearranged().missing_rectangles(0, 99) == [
    Rectangle { top: 0, left: 1, height: 2, width: 1 },
    Rectangle { top: 2, left: 0, height: 1, width: 3 },
  ]
  expect rearranged().missing_rectangles(1, 1)
    == [Rectangle { top: 1, left: 1, height: 1, width: 1 }]
}

test "a batch that stops short leaves the rest missing" {
  var draft = rearranged()
  fill_with(edit draft, "x,,c")
  expect draft.missing_rectangles(0, 99) == [Rectangle { top: 2, left: 1, height: 1, width: 2 }]

  fill_with(edit draft, "0,03")
  expect draft.assemble() == parse("b,x,2\na,,1\nc,0,03")
}

test "a batch keeps only the rectangles that its cells reach" {
  asked = rearranged().missing_rectangles(0, 99)
  expect Batch.of(asked, parse("x,y").cells)?.rectangles == [asked[0]]
  expect Batch.of(asked, parse("x,y,c").cells)?.rectangles == asked
}

test "distrust drops the copies, and keeps what was received" {
  var draft = rearranged()
  fill_with(edit draft, "x,y,c,z,3")
  draft.distrust(draft.shape.whole())
  fill_with(edit draft, "B,A,20,10")  // Each of the two columns is a rectangle.
  expect draft.assemble() == parse("B,x,20\nA,y,10\nc,z,3")
}

test "the rectangles cover each missing cell once, and no other" (is_missing: [Bool; 20]) {
  origins = is_missing.map(missing => if missing { Origin.missing } else { Origin.copied(0) })
  draft = Draft { shape: Shape { rows: 5, columns: 4 }, old_sheet: Frozen.of(parse("a")), origins }

  var times_covered = List.filled(20, 0)
  for rectangle in draft.missing_rectangles(0, 99) {
    draft.shape.each_index(rectangle, index => times_covered[index] += 1)
  }

  expect times_covered == is_missing.map(missing => Int(missing))
}
