import ./matching { layout_between }
import ./samples { Confusing, any_pairing, numbers, price_sheet, sheet_by }

// Padding keeps the cells alike or unlike, and makes a patch worthwhile if any of them stays.
fn padded(sheet: Sheet) -> Sheet {
  sheet_by(
    sheet.shape.rows,
    sheet.shape.columns,
    (row, column) => sheet.cell(row, column) + ".".repeat(500),
  )
}

fn patch_between(sheet: Sheet, next: Sheet) -> Patch {
  Patch.between(sheet, next, layout_between(sheet, next)) else panic("the sheets are alike")
}

fn restore(patches: [Patch], newest: Sheet) -> Sheet {
  var trail = Trail(patches[0].outline.shape)
  for patch in patches { trail.follow(patch) }
  trail.finish(newest)
}

data Week { values: Confusing, row_pairs: List<(u8, u8)>, column_pairs: List<(u8, u8)> }

test "however its rows and columns were matched, each sheet comes back through the later patches" (
  weeks: [Week; 6],
) {
  var newest = Sheet.empty(), earlier = List<Sheet>(), patches = List<Patch>()
  for week in weeks {
    next = padded(week.values.sheet())
    layout = Layout {
      rows: any_pairing(newest.shape.rows, next.shape.rows, week.row_pairs),
      columns: any_pairing(newest.shape.columns, next.shape.columns, week.column_pairs),
    }

    if Patch.between(newest, next, layout) is some(patch) {
      earlier.push(newest)
      patches.push(patch)
    } else {
      earlier.clear()
      patches.clear()
    }

    newest = next
    for at, sheet in earlier { expect restore(patches[at..], newest) == sheet }
  }
}

test "a patch has just the cells that changed or went, and nothing for those that moved or came" {
  sheet = price_sheet("code name depot price", numbers(0, 300))
  products = numbers(200, 299) + [900] + numbers(0, 200)
  next = price_sheet("price brand code name depot", products, repriced: [7])
  patch = patch_between(sheet, next)
  expect patch.pieces.flat_map(piece => copy piece.indexes) == [35, 1200, 1201, 1202, 1203]
  expect patch.outline.rows.size == 3 and patch.outline.columns.size == 2
  expect restore([patch], next) == sheet
}

test "a price that changes twice, and a row that goes and returns, come back as they first were" {
  sheets = [
    price_sheet("code name price", numbers(0, 50), repriced: [3, 9]),
    price_sheet("code name price", numbers(5, 50)),
    price_sheet("code name price", numbers(0, 50), repriced: [9]),
    price_sheet("code price", numbers(0, 50)),
  ]

  patches = List.filled_by(3, at => patch_between(sheets[at], sheets[at + 1]))
  at = each(0..3)
  expect restore(patches[at..], sheets[3]) == sheets[at]
}

test "long cells take several pieces" {
  long = "x".repeat(cells.max_cell_bytes - 9)
  sheet = sheet_by(12, 1, (row, _) => "{row}{long}")
  next = sheet_by(2, 1, (row, _) => "{row}{long}")
  patch = patch_between(sheet, next)
  expect patch.pieces.size == 2 and restore([patch], next) == sheet
}

test "there's no patch where it would save nothing" {
  sheet = each(Sheet.empty(), price_sheet("code price", numbers(0, 9)))
  expect Patch.between(sheet, Sheet.empty(), layout_between(sheet, Sheet.empty())) is none
}
