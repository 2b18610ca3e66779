import ./reconcile
import ./samples { numbers, price_sheet, sources }
import ./sheets { Sheet }

fn matched(before: Sheet, after: Sheet) -> List<u32?> {
  sources(match_columns(fingerprints.of_columns(before), fingerprints.of_columns(after)))
}

test "columns are found though rows have come, gone and moved" {
  before = price_sheet("code name origin price", numbers(0, 500))
  after = price_sheet("price code brand name", numbers(50, 600).reversed())
  expect matched(before, after) == [3, 0, none, 1]
}

test "a renamed column is known by its values, and a rewritten one by its heading" {
  products = numbers(0, 200)
  before = price_sheet("code price", products)
  expect matched(before, price_sheet("was code", products)) == [1, 0]
  expect matched(before, price_sheet("price code", products, repriced: products)) == [1, 0]
}

test "headings tell apart columns that have the same values" {
  products = numbers(0, 200)
  expect matched(price_sheet("organic vegan", products), price_sheet("vegan organic", products))
    == [1, 0]
}

test "when old prices move to a new column, the transfer follows them and the change list doesn't" {
  products = numbers(0, 200)
  before = price_sheet("code price", products)
  after = price_sheet("code price was", products, repriced: products)
  expect matched(before, after) == [0, none, 1]
  expect sources(reconcile.layout_between(before, after).columns) == [0, 1, none]
}
