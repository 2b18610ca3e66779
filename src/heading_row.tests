import ./samples { slashed }

// A star marks the row that has the headings.
fn finds_starred_row(text: Str) -> Bool {
  slashed(text).cell(find(slashed(text.replace("*", ""))).at, 0).starts_with("*")
}

test "a row is a title if a row of words below it fills one of its gaps" {
  expect finds_starred_row(
    each(
      "Acme,,08.01.27 / *Ref,Name,Net / A1,salt,1.50",
      "Acme,Leeds,Week 1 / *Ref,Name,Net / A1,salt,1.50",
      "Acme,Week,1 / *ref,1kg,5kg / A1,1.50,6.00",
      "From:,Acme, / Account,12345, / ,, / *Ref,Name,Net / A1,salt,1.50",
      ",Price / *ref,London / A1,1.50",
      ",Acme, / *price of week 0,ref,name / 1.50,A1,salt",
      "Code,AC01 / *sku,price / A1,1.50",
      "code,Price, / *,London,York / A1,1.50,1.55",
    )
  )
}

test "whatever is above a row that names the code or the price is a title" {
  expect finds_starred_row(
    each(
      "From:,Acme / Week,1 / *code,rate / A1,1.50",
      "From:,Acme / *ref,cost 8 Jan / A1,1.50",
      ",Price, / *code,10,100 / A1,1.50,1.40",
    )
  )
}

test "a product that has no price, or a section's name, doesn't have the headings" {
  expect finds_starred_row(
    each(
      "*item,unit,York 1 Jan / lobster,pack,POA / salt,kg,1.50",
      "*code,name,price, / A1,lobster,POA,new / B2,salt,1.50,",
      "*,unit,net / salt,kg,1.50 / lobster,each,POA",
      "*,name,net / Dry goods,, / A1,salt,1.50",
      "*heading 0,heading 1 /  ,  / 0,7",
      "*,Name,Net / A1,salt,150p",
      "*item,per 100g / salt,150p",
      "*ref,10,100 / salt,1.50,1.40 / lobster,POA,POA",
    )
  )
}
