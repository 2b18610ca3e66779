import random
import ./guessing { guess_unaided }
import ./pairing { Pairing }
import ./samples { Confusing, Title, any_pairing, numbers, price_sheet, sheet_by }
import ./sender
import ./sheet_csv { parse }

fn guess(before: Sheet, after: Sheet) -> Layout {
  guess_layout(before, after.shape, question => sender.answer(after, question))
}

// Checks that an update ends with the sender's sheet, and asks for no cell twice. Returns the
// number of cells that it asked for. The rectangles' checksums are taken from `summed`.
fn cost_with(before: Sheet, after: Sheet, layout: Layout, summed: Sheet) -> Int {
  var draft = Draft(Frozen.of(before), layout), asked = Set<Size>()
  verified = complete(edit draft, after.identity(), save: _ => {}, ask: question => {
    if question is :cells(rectangles) {
      for rectangle in rectangles {
        after.shape.each_index(rectangle, index => {
          is_first_time = asked.add(index)
          expect is_first_time
        })
      }
    }

    sender.answer(if question is :checksums(_, _) { summed } else { after }, question)
  })

  expect verified is some(found) and found.sheet.value == after
  asked.size
}

fn cost(before: Sheet, after: Sheet) -> Int {
  cost_with(before, after, guess(before, after), after)
}

fn in_place(count: Size) -> Pairing {
  var same = Pairing(count, count)
  for at in 0..count { same.join_if_free(at, at) }
  same
}

test "moving and removing rows and columns costs no cells" {
  before = price_sheet("code name depot price", numbers(0, 300))
  expect cost(
    before,
    price_sheet("price code name", numbers(200, 290) + numbers(0, 150).reversed()),
  ) == 0
}

test "a week of every kind of change costs just the new cells" {
  before = price_sheet("code name depot price", numbers(0, 300))
  products = numbers(10, 100) + [900, 901] + numbers(105, 300) + numbers(0, 10)
  after = price_sheet("name code brand price", products, repriced: [3, 50, 250])
  (brand_column, two_new_rows, new_prices) = (after.shape.rows, 2 * 3, 3)
  expect cost(before, after) == brand_column + two_new_rows + new_prices
}

test "a cell that only looks the same is sent" {
  before = parse("code,a,b\nx,,0\ny,007,0.0\nz,1,1")
  expect cost(before, parse("code,a,b\nx,0,\ny,7,0\nz,1,1")) == 4
}

test "a mistaken match between columns costs those columns, and is corrected" {
  sheet = price_sheet("code name price", numbers(0, 99))
  var crossed = Pairing(3, 3)
  crossed.join_equal("abc".bytes, "acb".bytes)
  expect cost_with(sheet, sheet, Layout { rows: in_place(100), columns: crossed }, sheet) == 200
}

test "a change that every rectangle's checksum misses is still corrected" {
  before = parse("a,1\nb,2")
  layout = Layout { rows: in_place(2), columns: in_place(2) }
  expect cost_with(before, parse("a,1\nb,3"), layout, summed: before) == 4
}

test "any sheet can be updated to any other" (before: Confusing, after: Confusing) {
  _ = cost(before.sheet(), after.sheet())
}

test "the server guesses by itself just as it does with an honest sender" (
  from: Confusing,
  to: Confusing,
) {
  (before, after) = (from.sheet(), to.sheet())
  expect guess_unaided(before, after) == guess(before, after)
}

const fields: List<Text> = ["line", "code", "name", "family", "depot", "organic", "price", "was"]

// One week of a sheet that has some of those columns and some of 120 products, in any order.
fn drawn_sheet(title: Title, week: Size, seed: u64) -> Sheet {
  var rng = random.new(seed +% u64(week)), headings = copy fields, products = numbers(0, 120)
  rng.shuffle(edit headings)
  rng.shuffle(edit products)
  headings.truncate(1 + rng.below(headings.size))
  products.truncate(rng.below(products.size))

  plain = price_sheet(headings.join(" "), products, repriced: products.first_items(20))
  title.above(week, headings, products.size, (at, column) => plain.cell(1 + at, column))
}

test "a sender leads to the same guess under titles and headings" (title: Title, seed: u64) {
  (before, after) = (drawn_sheet(title, 0, seed), drawn_sheet(title, 1, seed))
  expect guess_unaided(before, after) == guess(before, after)
}

test "no shuffle of rows and headed columns costs a cell" (values: Confusing, seed: u64) {
  body = values.sheet()
  Shape { rows, columns } = body.shape
  var rng = random.new(seed), row_order = numbers(0, rows), column_order = numbers(0, columns)
  before = with_headings(body, row_order, column_order)
  rng.shuffle(edit row_order)
  rng.shuffle(edit column_order)
  expect cost(before, with_headings(body, row_order, column_order)) == 0
}

fn with_headings(body: Sheet, rows: [Int], columns: [Int]) -> Sheet {
  sheet_by(rows.size + 1, columns.size, (row, column) => {
    if row == 0 { return "heading {columns[column]}" }
    body.cell(rows[row - 1], columns[column])
  })
}

test "however wrong the matching is, the sender's sheet comes out" (
  from: Confusing,
  to: Confusing,
  row_pairs: List<(u8, u8)>,
  column_pairs: List<(u8, u8)>,
) {
  (before, after) = (from.sheet(), to.sheet())
  layout = Layout {
    rows: any_pairing(before.shape.rows, after.shape.rows, row_pairs),
    columns: any_pairing(before.shape.columns, after.shape.columns, column_pairs),
  }

  _ = cost_with(before, after, layout, after)
}

test "long cells take several batches, each of which fits in a frame" {
  after = sheet_by(10, 2, (row, column) => "{row}{column}".repeat(cells.max_cell_bytes / 2))
  var draft = Draft(Frozen.of(Sheet.empty()), guess(Sheet.empty(), after)), batches = 0
  fetch_missing(edit draft, save: _ => {}, ask: question => {
    answer = sender.answer(after, question)
    expect wire.frame(answer).size <= wire.max_frame_bytes
    batches += 1
    answer
  })

  expect batches == 5 and draft.assemble() == after
}

test "an answer of the wrong kind or size is refused" {
  (before, after) = (parse("a,1\nb,2"), parse("a,1\nb,3"))
  wrong: Answer =
    each(:columns([]), :rows(RowFingerprints {}), :checksums([]), :cells(before.cells))
  var honest_answers = each(0..6)
  expect update_with(before, after, question => {
    honest_answers -= 1
    if honest_answers < 0 { wrong } else { sender.answer(after, question) }
  }) fails BadMessage {}
}

fn update_with(before: Sheet, after: Sheet, ask: fn(Question) -> Answer fails BadMessage) {
  var draft = Draft(Frozen.of(before), guess_layout(before, after.shape, ask))
  _ = complete(edit draft, after.identity(), save: _ => {}, ask)
}

test "only the sheet that was offered is verified" {
  draft = Draft(Frozen.of(parse("007")), Layout { rows: in_place(1), columns: in_place(1) })
  expect verify(draft, parse("007").identity()) is not none
  expect verify(draft, parse("7").identity()) is none
}
