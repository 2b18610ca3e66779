import ./sheet_csv { parse }

fn headings_of(text: Str) -> List<Text> { HeadedSheet(parse(text)).column_names() }

test "a title isn't a heading" {
  expect headings_of("Acme,\n,\ncode,price\n007,1") == ["code", "price"]
  expect headings_of(",price\n007,1") == ["007", "price"]
  expect headings_of(",rate\n007,1") == ["007", "rate"]
  expect headings_of("code\n007") == ["code"]
  expect headings_of("code,\n007,") == ["code", ""]
}

test "above a known heading, a title may fill its row or have a number" {
  expect headings_of("VAT,20.00\nref,price\n007,1") == ["ref", "price"]
}

test "a dated price marks the headings, but not from a title" {
  expect headings_of("VAT,20.00\nref,price 8 Jan\n007,1") == ["ref", "price 8 Jan"]
  expect headings_of("Price 8 Jan,\nref,rate\n007,1") == ["ref", "rate"]
  expect headings_of("Acme,Price 8 Jan\ncode,rate\n007,1") == ["code", "rate"]
}

test "a heading that's missing doesn't turn the others into a title" {
  expect headings_of("ref,rate,\nA7,1.50 EUR,new") == ["ref", "rate", "new"]
}

test "columns that have the same heading are told apart by the cells above them" {
  expect headings_of(",London,,Leeds,\ncode,price,stock,price,stock\n007,1,2,3,4")
    == ["code", "London price", "London stock", "Leeds price", "Leeds stock"]
}

test "headings may be split over two rows" {
  expect headings_of("ref,London,\n,price,stock\n007,1,2") == ["ref", "price", "stock"]
}

test "only a heading names the code or the pack, even if it's merged down" {
  sheet = parse("Pack,,,\ngroup,code,Price,\n,,London,York\npack,A1,1.50,1.55")
  found = HeadedSheet(sheet).headings
  expect found.map(heading => heading.names_code()) == [false, true, false, false]
  expect not found.any(heading => heading.names_pack())

  unheaded = parse("A1,pack,1.50\nB2,kg,3.00")
  expect not HeadedSheet(unheaded).headings.any(heading => heading.names_pack())
}
