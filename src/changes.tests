import ./lists { changes_between, lines_between, origins }
import ./samples { Confusing, numbers }
import ./sheet_csv { parse }

test "each kind of change is listed, and what was only pushed along isn't" {
  before =
    parse("code,name,unit,note,price\n01,salt,kg,a,1\n02,oil,l,b,0\n03,rice,kg,c,3\n04,tea,g,d,4")
  after =
    parse("code,brand,price,name,unit\n04,w,4,tea,g\n01,x,1,salt,kg\n02,y,,oil,l\n05,z,5,jam,g")
  expect lines_between(before, after) == [
    "column_removed,,,,4,,note,,",
    "column_inserted,,2,,,,brand,,",
    "column_moved,,3,,5,,price,,",
    "row_removed,,,4,,03,,,",
    "row_moved,2,,5,,04,,,",
    "row_inserted,5,,,,05,,,",
    "cell_changed,4,3,3,5,02,price,0,",
  ]
}

test "following the list turns the old sheet into the new one" (from: Confusing, to: Confusing) {
  (before, after) = (from.sheet(), to.sheet())
  var listed_rows = List<(Int?, Int?)>(), listed_columns = List<(Int?, Int?)>()
  var listed_cells = List<(Int, Int, Text, Text)>()
  for change in changes_between(before, after) {
    match change.kind {
      :row_removed | :row_inserted | :row_moved => listed_rows.push((change.old_row, change.row))
      :column_removed | :column_inserted | :column_moved =>
        listed_columns.push((change.old_column, change.column))
      :cell_changed => listed_cells.push(
        (change.row else -1, change.column else -1, change.old_value, change.new_value)
      )
    }
  }

  rows = origins(listed_rows, before.shape.rows)
  columns = origins(listed_columns, before.shape.columns)
  expect rows.size == after.shape.rows and columns.size == after.shape.columns

  var differing = List<(Int, Int, Text, Text)>()
  for row, old_row in rows {
    for column, old_column in columns {
      was = before.cell(old_row else continue, old_column else continue)
      now = after.cell(row, column)
      if was != now { differing.push((row, column, was, now)) }
    }
  }

  expect listed_cells == differing
}

test "no fewer moves would do" (ranks: [u8; 7]) {
  order = numbers(0, 7).sorted_by(at => ranks[at])
  var pairs = Pairing(7, 7)
  pairs.join_equal(numbers(0, 7), order)

  var most_kept = 0
  for subset in 0..128 {
    kept = order.filter(at => (subset >> at) % 2 == 1)
    if kept.is_sorted() { most_kept = max(most_kept, kept.size) }
  }

  expect shifts(pairs).size == 7 - most_kept
}
