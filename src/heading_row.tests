import ./lists { changes_between, lines_between }
import ./matching { layout_between }
import ./samples { numbers, slashed, sources }
import ./sheet_csv { parse }

// A star marks the row that has the headings.
fn finds_starred_row(text: Str) -> Bool {
  slashed(text).cell(find(slashed(text.replace("*", ""))).at, 0).starts_with("*")
}

test "a row is a title if a row of words below it fills one of its gaps" {
  expect finds_starred_row(
    each(
      "Acme,,08.01.27 / *Ref,Name,Net / A1,salt,1.50",
      "Acme,Leeds,Week 1 / *Ref,Name,Net / A1,salt,1.50",
      "Acme,Week,1 / *ref,1kg,5kg / A1,1.50,6.00",
      "From:,Acme, / Account,12345, / ,, / *Ref,Name,Net / A1,salt,1.50",
      ",Price / *ref,London / A1,1.50",
      ",Acme, / *price of week 0,ref,name / 1.50,A1,salt",
      "Code,AC01 / *sku,price / A1,1.50",
      "code,Price, / *,London,York / A1,1.50,1.55",
    )
  )
}

test "whatever is above a row that names the code or the price is a title" {
  expect finds_starred_row(
    each(
      "From:,Acme / Week,1 / *code,rate / A1,1.50",
      "From:,Acme / *ref,cost 8 Jan / A1,1.50",
      ",Price, / *code,10,100 / A1,1.50,1.40",
    )
  )
}

test "a product that has no price, or a section's name, doesn't have the headings" {
  expect finds_starred_row(
    each(
      "*item,unit,York 1 Jan / lobster,pack,POA / salt,kg,1.50",
      "*code,name,price, / A1,lobster,POA,new / B2,salt,1.50,",
      "*,unit,net / salt,kg,1.50 / lobster,each,POA",
      "*,name,net / Dry goods,, / A1,salt,1.50",
      "*heading 0,heading 1 /  ,  / 0,7",
      "*,Name,Net / A1,salt,150p",
      "*item,per 100g / salt,150p",
      "*ref,10,100 / salt,1.50,1.40 / lobster,POA,POA",
    )
  )
}

// ## Titles and units in the change list

test "when every price changes under a title, each is listed" {
  before = parse("Week 1,,\ncode,name,price\n01,salt,1\n02,oil,2\n03,rice,3")
  after = parse("Week 1,,\ncode,name,price\n01,salt,4\n02,oil,5\n03,rice,6")
  expect lines_between(before, after) == [
    "cell_changed,3,3,3,3,01,price,1,4",
    "cell_changed,4,3,4,3,02,price,2,5",
    "cell_changed,5,3,5,3,03,price,3,6",
  ]
}

test "a product that's sold by the pack doesn't hide the new prices" {
  before = slashed("ref,unit,price 1 Jan / A1,kg,1.50 / B2,pack,3.00")
  after = slashed("ref,unit,price 8 Jan / A1,kg,1.60 / B2,pack,3.10")
  expect lines_between(before, after) == [
    "cell_changed,1,3,1,3,ref,price 8 Jan,price 1 Jan,price 8 Jan",
    "cell_changed,2,3,2,3,A1,price 8 Jan,1.50,1.60",
    "cell_changed,3,3,3,3,B2,price 8 Jan,3.00,3.10",
  ]
}

test "a product that's sold by the pack doesn't cross two depots" {
  before = slashed("ref,unit,London,York / A1,kg,1.50,1.60 / B2,pack,3.00,3.10")
  after = slashed("ref,unit,London,York / A1,kg,1.55,1.65 / B2,pack,3.10,3.20")
  expect lines_between(before, after) == [
    "cell_changed,2,3,2,3,A1,London,1.50,1.55",
    "cell_changed,2,4,2,4,A1,York,1.60,1.65",
    "cell_changed,3,3,3,3,B2,London,3.00,3.10",
    "cell_changed,3,4,3,4,B2,York,3.10,3.20",
  ]
}

test "a number in a title doesn't hide the new prices" {
  before = slashed("Acme,,Week,1 / Ref,Name,Unit,Net price / A1,salt,kg,1.50 / B2,oil,l,3.00")
  after = slashed("Acme,,Week,2 / Ref,Name,Unit,Net price / A1,salt,kg,1.60 / B2,oil,l,3.10")
  expect lines_between(before, after) == [
    "cell_changed,1,4,1,4,Acme,Net price,1,2",
    "cell_changed,3,4,3,4,A1,Net price,1.50,1.60",
    "cell_changed,4,4,4,4,B2,Net price,3.00,3.10",
  ]
}

test "with Price above the depots' names, a new depot doesn't pass for a price rise" {
  before = slashed(",Price, / code,London,York / A1,1.50,1.55 / B2,4.00,4.05")
  after = slashed(",Price,, / code,Leeds,London,York / A1,1.90,1.50,1.55 / B2,4.40,4.00,4.05")
  expect lines_between(before, after)
    == ["column_inserted,,2,,,,Leeds,,", "cell_changed,1,3,1,2,,London,Price,"]
}

test "a unit of pack doesn't make its column the pack" {
  before = slashed("code,size,unit,price / A1,1kg,each,1.50 / A1,5kg,pack,6.00")
  after = slashed("code,size,unit,price / A1,1kg,pack,1.50 / A1,5kg,case,6.00")
  expect lines_between(before, after)
    == ["cell_changed,2,3,2,3,A1,unit,each,pack", "cell_changed,3,3,3,3,A1,unit,pack,case"]
}

test "a title that has the supplier's Code doesn't make its column the code" {
  before = slashed("Code,AC01, / group,sku,price / dry,A1,1.50 / dry,B2,3.00 / wet,C3,4.25")
  after = slashed("Code,AC01, / group,sku,price / dry,A1,1.50 / dry,Z9,3.00 / wet,C3,4.25")
  expect lines_between(before, after) == ["row_removed,,,4,,dry,,,", "row_inserted,4,,,,dry,,,"]
}

test "headings in the tenth row are found" {
  titles = "Acme, / ".repeat(9)
  before = slashed(titles + "code,price / A1,1.50 / B2,3.00 / C3,4.25")
  after = slashed(titles + "code,price / A1,1.50 / Z9,3.00 / C3,4.25")
  expect lines_between(before, after) == ["row_removed,,,12,,B2,,,", "row_inserted,12,,,,Z9,,,"]
}

// Titles and units may read like headings, and titles like products.
const title_cells: List<Text> = [
  "", "Acme", "Week 1", "1", "12345", "08.01.27", "20.00", "Price", "Code", "pack", "price 8 Jan",
]

const units: List<Text> = ["kg", "pack", "Pack size", "each", "sku", "price", "cost"]

type TitleCell = Int where 0 <= it < 11
type Unit = Int where 0 <= it < 7
type Gap = Int where 0 <= it < 5

// A title leaves at least one cell empty.
data TitleLine { cells: [TitleCell; 5], gap: Gap }

table Wording | old_headings: Str               | new_headings: Str {
  named       | "code,size,unit,price,cost"     | "code,size,unit,price,cost"
  coded       | "SKU,size,unit,London,York"     | "SKU,size,unit,London,York"
  unnamed     | "Ref,Size,Unit,Net price,Last"  | "Ref,Size,Unit,Net price,Last"
  dated       | "ref,size,unit,York 1 Jan,Hull" | "ref,size,unit,York 8 Jan,Hull"
  numbered    | "ref,size,unit,Depot 1,Depot 2" | "ref,size,unit,Depot 1,Depot 2"
}

// Two weeks of a sheet whose products come in two sizes. Its titles and units change freely, and
// each price rises to what the next column had. One product may have no price yet.
data Circular {
  titles: [[TitleLine?; 3]; 2],
  wording: Wording,
  units: [[Unit; 4]; 2],
  unpriced: Gap?,
}

fn Circular.rows(self, week: Size, count: Size) -> List<Text> {
  List<Text>.filled_by(count, at => {
    (labels, unit) = ("A{at / 2},{1 + at % 2}kg", @units[week][at % 4])
    if @unpriced is some(row) and row == at { return "{labels},{units[unit % 4]},POA,POA" }
    "{labels},{units[unit]},{at}.{week + 1}0,{at}.{week + 2}0"
  })
}

fn Circular.sheet(self, week: Size, count: Size) -> Sheet {
  titles = @titles[week].filter_map(title => title.map(line => {
    numbers(0, 5)
      .map(at => copy title_cells[if at == line.gap { 0 } else { line.cells[at] }])
      .join(",")
  }))

  wording = if week == 0 { @wording.old_headings } else { @wording.new_headings }
  parse((titles + [copy wording] + @rows(week, count)).join("\n"))
}

test "whatever the titles and the units say, each price is compared with its own old one" (
  circular: Circular,
) {
  for count in [2, 4, 60] {
    (before, after) = (circular.sheet(0, count), circular.sheet(1, count))
    layout = layout_between(before, after)
    expect sources(layout.columns) == [0, 1, 2, 3, 4]

    (old_top, new_top) = (before.shape.rows - count, after.shape.rows - count)
    for at in 0..count { expect layout.rows.source(new_top + at) == u32(old_top + at) }
  }
}

// ## Long sheets

// Each column that's in `prices` has figures of its own, and half of them rise by the week.
fn long_sheet(top: Str, prices: [Int], week: Size) -> Sheet {
  rows = numbers(0, 2_000).map(row => {
    cells = prices.map(column => "{row}{column}.{10 + week * (row % 2)}").join(",")
    "p{row},{if row == 2 { "pack" } else { "kg" }},{cells}"
  })

  slashed(top + " / " + rows.join("\n"))
}

test "every rise is listed among 2,000 products, under any of those titles and headings" {
  top = each(
    "ref,unit,London,York",
    "Acme,,Week,DAY / Ref,Unit,Net price,Last",
    "Acme,,,0DAY.01.27 / Ref,Unit,Net price,Last",
    ",,Price, / ref,unit,London,York",
    "code,unit,Price, / ,,London,York",
    ",,London, / code,unit,each,case",
  )

  before = long_sheet(top.replace("DAY", "1"), [2, 3], 0)
  after = long_sheet(top.replace("DAY", "8"), [2, 3], 1)
  listed = changes_between(before, after)
  expect listed.all(change => {
    change.kind == :cell_changed
      and (change.row, change.column) == (change.old_row, change.old_column)
  })

  expect listed.count(change => change.item.starts_with("p")) == 2_000
}

test "a new depot is just a new column among 2,000 products" {
  (old_top, new_top) = each(
    (",,Price, / ref,unit,London,York", ",,Price,, / ref,unit,Leeds,London,York"),
    ("code,unit,Price, / ,,London,York", "code,unit,Price,, / ,,Leeds,London,York"),
  )

  listed = changes_between(long_sheet(old_top, [2, 3], 0), long_sheet(new_top, [4, 2, 3], 0))
  expect listed.map(change => "{change.kind.name} {change.heading} {change.old_value}")
    == ["column_inserted Leeds ", "cell_changed London Price"]
}
