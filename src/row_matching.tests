import ./column_matching
import ./samples { numbers, price_sheet, sources }
import ./sheet_csv { parse }

fn keys_of(headings: Str) -> RowKeys {
  sheet = price_sheet(headings, numbers(100, 300))
  choose_keys(sheet, List.filled_by(sheet.shape.columns, at => Column(at)))
}

fn key_of(headings: Str) -> List<Column> { keys_of(headings).recipe.key.sorted() }

test "the key is the leftmost columns that tell the rows apart, and not a line number" {
  expect key_of("depot code name price") == [1]
  expect key_of("family depot organic price") == [0, 1]
  expect key_of("line code price") == [1]
  expect key_of("depot ref name price") == [1]
  expect key_of("line ref price") == [1]
}

test "the code is neither a category, a line number nor a price" {
  expect keys_of("line family ref name price").code == 2
  expect keys_of("depot family price").code == 1
  expect keys_of("line family price").code is none
}

test "one product's many packs hide neither the code nor the name" {
  products = numbers(0, 40).map(at => "p{at},item{at},each")
  packs = numbers(0, 2_000).map(grams => "007,salt,{grams}g")
  keys = choose_keys(parse((products + packs).join("\n")), [0, 1, 2])
  expect keys.code == 0 and keys.recipe.key.sorted() == [1, 2]
}

fn matched(before: Sheet, after: Sheet) -> List<u32?> {
  old_columns = fingerprints.of_columns(before)
  new_columns = fingerprints.of_columns(after)
  columns = column_matching.match_columns(old_columns, new_columns)
  recipe = choose_keys(before, steady_columns(columns, old_columns, new_columns)).recipe
  old_rows = fingerprints.of_rows(before, recipe, 0, before.shape.rows)
  new_rows = fingerprints.of_rows(after, for_new_sheet(recipe, columns), 0, after.shape.rows)
  sources(match_rows(old_rows.shortened(), new_rows.shortened()))
}

test "rows are found though columns have changed, prices are new and lines are renumbered" {
  before = price_sheet("line code name price", [101, 102, 103, 104])
  after = price_sheet("line price brand code", [104, 101, 900, 103], repriced: [101])
  expect matched(before, after) == [0, 4, 1, none, 3]
}

test "two products that swap prices stay where they are" {
  expect matched(parse("code,price\na,5\nb,6"), parse("code,price\na,6\nb,5")) == [0, 1, 2]
}

test "a row whose key was edited is known by the rest of it" {
  before = parse("code,name\n0070,salt\n0080,oil")
  expect matched(before, parse("code,name\n0080,oil\n70,salt")) == [0, 2, 1]
}
