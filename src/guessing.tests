import ./matching
import ./samples { numbers, price_sheet, sources }
import ./sheet_csv { parse }

// ## Columns

fn guessed_columns(before: Sheet, after: Sheet) -> List<u32?> {
  sources(guess_unaided(before, after).columns)
}

test "columns are found though rows have come, gone and moved" {
  before = price_sheet("code name origin price", numbers(0, 500))
  after = price_sheet("price code brand name", numbers(50, 600).reversed())
  expect guessed_columns(before, after) == [3, 0, none, 1]
}

test "a renamed column is known by its values, and a rewritten one by its heading" {
  products = numbers(0, 200)
  before = price_sheet("code price", products)
  expect guessed_columns(before, price_sheet("was code", products)) == [1, 0]
  expect guessed_columns(before, price_sheet("price code", products, repriced: products)) == [1, 0]
}

test "headings tell apart columns that have the same values" {
  products = numbers(0, 200)
  expect guessed_columns(
    price_sheet("organic vegan", products),
    price_sheet("vegan organic", products),
  ) == [1, 0]
}

test "when old prices move to a new column, the transfer follows them and the change list doesn't" {
  products = numbers(0, 200)
  before = price_sheet("code price", products)
  after = price_sheet("code price was", products, repriced: products)
  expect guessed_columns(before, after) == [0, none, 1]
  expect sources(matching.layout_between(before, after).columns) == [0, 1, none]
}

// ## Rows

fn guessed_rows(before: Sheet, after: Sheet) -> List<u32?> {
  sources(guess_unaided(before, after).rows)
}

test "rows are found though columns have changed, prices are new and lines are renumbered" {
  before = price_sheet("line code name price", [101, 102, 103, 104])
  after = price_sheet("line price brand code", [104, 101, 900, 103], repriced: [101])
  expect guessed_rows(before, after) == [0, 4, 1, none, 3]
}

test "two products that swap prices stay where they are" {
  expect guessed_rows(parse("code,price\na,5\nb,6"), parse("code,price\na,6\nb,5")) == [0, 1, 2]
}

test "a row whose key was edited is known by the rest of it" {
  before = parse("code,name\n0070,salt\n0080,oil")
  expect guessed_rows(before, parse("code,name\n0080,oil\n70,salt")) == [0, 2, 1]
}
