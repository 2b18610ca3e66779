import ./samples { slashed }
import ./sheet_csv { parse }

fn headings_of(text: Str) -> List<Text> { shown(parse(text)) }

test "a title isn't a heading" {
  expect headings_of("Acme,\n,\ncode,price\n007,1") == ["code", "price"]
  expect headings_of(",price\n007,1") == ["007", "price"]
  expect headings_of(",rate\n007,1") == ["007", "rate"]
  expect headings_of("code\n007") == ["code"]
  expect headings_of("code,\n007,") == ["code", ""]
}

test "above a known heading, a title may fill its row or have a number" {
  expect headings_of("VAT,20.00\nref,price\n007,1") == ["ref", "price"]
}

test "a dated price marks the headings, but not from a title" {
  expect headings_of("VAT,20.00\nref,price 8 Jan\n007,1") == ["ref", "price 8 Jan"]
  expect headings_of("Price 8 Jan,\nref,rate\n007,1") == ["ref", "rate"]
  expect headings_of("Acme,Price 8 Jan\ncode,rate\n007,1") == ["code", "rate"]
}

test "a heading that's missing doesn't turn the others into a title" {
  expect headings_of("ref,rate,\nA7,1.50 EUR,new") == ["ref", "rate", "new"]
}

test "columns that have the same heading are told apart by the cells above them" {
  expect headings_of(",London,,Leeds,\ncode,price,stock,price,stock\n007,1,2,3,4")
    == ["code", "London price", "London stock", "Leeds price", "Leeds stock"]
}

test "headings may be split over two rows" {
  expect headings_of("ref,London,\n,price,stock\n007,1,2") == ["ref", "price", "stock"]
}

// A star marks the row that has the headings.
fn finds_starred_row(text: Str) -> Bool {
  slashed(text).cell(count_title_rows(slashed(text.replace("*", ""))), 0).starts_with("*")
}

test "a row is a title if a row of words below it fills one of its gaps" {
  expect finds_starred_row(
    each(
      "Acme,,08.01.27 / *Ref,Name,Net / A1,salt,1.50",
      "Acme,Leeds,Week 1 / *Ref,Name,Net / A1,salt,1.50",
      "Acme,Week,1 / *ref,1kg,5kg / A1,1.50,6.00",
      "From:,Acme, / Account,12345, / ,, / *Ref,Name,Net / A1,salt,1.50",
      ",Price / *ref,London / A1,1.50",
      ",Acme, / *price of week 0,ref,name / 1.50,A1,salt",
      "Code,AC01 / *sku,price / A1,1.50",
      "code,Price, / *,London,York / A1,1.50,1.55",
    )
  )
}

test "whatever is above a row that names the code or the price is a title" {
  expect finds_starred_row(
    each(
      "From:,Acme / Week,1 / *code,rate / A1,1.50",
      "From:,Acme / *ref,cost 8 Jan / A1,1.50",
      ",Price, / *code,10,100 / A1,1.50,1.40",
    )
  )
}

test "a product that has no price, or a section's name, doesn't have the headings" {
  expect finds_starred_row(
    each(
      "*item,unit,York 1 Jan / lobster,pack,POA / salt,kg,1.50",
      "*code,name,price, / A1,lobster,POA,new / B2,salt,1.50,",
      "*,unit,net / salt,kg,1.50 / lobster,each,POA",
      "*,name,net / Dry goods,, / A1,salt,1.50",
      "*heading 0,heading 1 /  ,  / 0,7",
      "*,Name,Net / A1,salt,150p",
      "*item,per 100g / salt,150p",
      "*ref,10,100 / salt,1.50,1.40 / lobster,POA,POA",
    )
  )
}

test "only a heading names the code or the pack, even if it's merged down" {
  sheet = parse("Pack,,,\ngroup,code,Price,\n,,London,York\npack,A1,1.50,1.55")
  expect columns_headed(sheet, code_headings) == [1]
  expect columns_headed(sheet, pack_headings).is_empty()
  expect columns_headed(parse("A1,pack,1.50\nB2,kg,3.00"), pack_headings).is_empty()
}
