import ./samples { numbers, price_sheet }
import ./sheet_csv { parse }

fn keys_of(headings: Str) -> RowKeys {
  sheet = price_sheet(headings, numbers(100, 300))
  choose_keys(HeadedSheet(sheet), List.filled_by(sheet.shape.columns, at => Column(at)))
}

fn key_of(headings: Str) -> List<Column> { keys_of(headings).recipe.key.sorted() }

test "the key is the leftmost columns that tell the rows apart, and not a line number" {
  expect key_of("depot code name price") == [1]
  expect key_of("family depot organic price") == [0, 1]
  expect key_of("line code price") == [1]
  expect key_of("depot ref name price") == [1]
  expect key_of("line ref price") == [1]
}

test "the code is neither a category, a line number nor a price" {
  expect keys_of("line family ref name price").code == 2
  expect keys_of("depot family price").code == 1
  expect keys_of("line family price").code is none
}

test "one product's many packs hide neither the code nor the name" {
  products = numbers(0, 40).map(at => "p{at},item{at},each")
  packs = numbers(0, 2_000).map(grams => "007,salt,{grams}g")
  keys = choose_keys(HeadedSheet(parse((products + packs).join("\n"))), [0, 1, 2])
  expect keys.code == 0 and keys.recipe.key.sorted() == [1, 2]
}
