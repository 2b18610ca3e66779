import random
import ./catalogs { Pounds }
import ./lists { changes_between, column_lines, lines_between, origins }
import ./matching { layout_between }
import ./samples { Title, numbers, sheet_by, slashed, sources }
import ./sheet_csv { parse }
import ./sheets { Sheet }

// ## Columns that come, go and move

test "a column that's inserted under the title isn't taken for the one that was there" {
  before = parse("Acme,,\ncode,pack,price\n007,1kg,1.50\n007,25kg,20.00\n008,1kg,3.00")
  after = parse("Acme,,,\nbrand,code,pack,price\nx,007,1kg,1.60\nx,007,25kg,20.00\ny,008,1kg,3.00")
  expect lines_between(before, after) == [
    "column_inserted,,1,,,,brand,,",
    "cell_changed,1,2,1,1,Acme,code,Acme,",
    "cell_changed,3,4,3,3,x,price,1.50,1.60",
  ]
}

test "a date at the top right doesn't hide the new prices below it" {
  before = parse("Acme,,1 May\ncode,name,price\n007,salt,1.50\n008,oil,3.00")
  after = parse("Acme,,8 May\ncode,name,price\n007,salt,1.60\n008,oil,3.10")
  expect lines_between(before, after) == [
    "cell_changed,1,3,1,3,Acme,price,1 May,8 May",
    "cell_changed,3,3,3,3,007,price,1.50,1.60",
    "cell_changed,4,3,4,3,008,price,3.00,3.10",
  ]
}

test "columns that swap places under a title of two cells aren't taken for each other" {
  before = parse("Supplier:,Acme,\ncode,name,price\n007,salt,1.50\n008,oil,3.00")
  after = parse("Supplier:,Acme,\ncode,price,name\n007,1.60,salt\n008,3.00,oil")
  expect lines_between(before, after).filter(line => not line.contains("Supplier:"))
    == ["column_moved,,2,,3,,price,,", "cell_changed,3,2,3,3,007,price,1.50,1.60"]
}

test "a heading whose capitals change is another heading" {
  before = slashed("code,price / A1,1.50 / B2,3.00")
  expect lines_between(before, slashed("code,Price / A1,1.60 / B2,3.10"))
    == ["column_removed,,,,2,,price,,", "column_inserted,,2,,,,Price,,"]
}

// What becomes of a column from one week to the next. One that's rewritten keeps just its heading.
type Fate = kept | renamed | rewritten | removed | inserted | absent

// Grades and sizes draw on the same few values, so only their rows tell them apart.
const fields: List<Text> = ["name", "price", "cost", "grade", "size", "currency", "note"]

table CodeHeadings | old_heading: Str | new_heading: Str {
  usual            | "code"           | "code"
  dropped          | "code"           | "ref"
  unusual          | "ref"            | "ref"
  changed          | "ref"            | "item"
}

// Two weeks of a sheet whose rows and columns are shuffled. Its codes stay, under any heading.
data Redesign { fates: [Fate; 7], code: CodeHeadings, title: Title, seed: u64 }

fn Redesign.fate(self, field: Str) -> Fate {
  if fields.find_where(other => other == field) is some(at) { return @fates[at] }
  if @code.old_heading == @code.new_heading { :kept } else { :renamed }
}

fn Redesign.fields_in(self, week: Size) -> List<Text> {
  missing: Fate = if week == 0 { :inserted } else { :removed }
  var present = fields.filter(field => @fate(field) != missing and @fate(field) != :absent)
  present.push("code")

  var rng = random.new(@seed +% u64(week))
  rng.shuffle(edit present)
  present
}

fn Redesign.heading(self, field: Str, week: Size) -> Text {
  if field == "code" {
    return if week == 0 { @code.old_heading } else { @code.new_heading }
  }

  if @fate(field) == :renamed { "{field} of week {week}" } else { field }
}

fn Redesign.value(self, field: Str, product: Int, week: Size) -> Text {
  edition = if @fate(field) == :rewritten { week } else { 0 }
  match field {
    "price" => "{product + edition}.50"
    "cost" => "{product + edition}.25"
    "grade" => "{(product + edition) % 8}"
    "size" => "{(product / 8 + edition) % 8}"
    "currency" => "currency {edition}"
    "note" if product % 4 != 0 => ""
    else => "{field} {product}/{edition}"
  }
}

fn Redesign.sheet(self, week: Size, product_count: Size) -> Sheet {
  // A tenth of the products are replaced.
  var products = numbers(0, product_count).map(at => at + week * product_count / 10)
  var rng = random.new(@seed +% u64(week + 2))
  rng.shuffle(edit products)

  present = @fields_in(week)
  names = present.map(field => @heading(field, week))
  @title.above(week, names, products.size, (at, column) => {
    @value(present[column], products[at], week)
  })
}

// Where no heading names the code, it's looked for from the left (NOTES.md). Values that pass from
// one product to another can then mislead the rows, unless they're prices.
fn Redesign.has_false_code(self) -> Bool {
  present = @fields_in(0)
  before_code = present[..present.find("code") else 0]
  @code.old_heading != "code"
    and before_code.any(field => { field is "grade" | "size" and @fate(field) == :rewritten })
}

fn Redesign.expect_own_old_columns(self, product_count: Size) {
  (before, after) = (@sheet(0, product_count), @sheet(1, product_count))
  (old_fields, new_fields) = (@fields_in(0), @fields_in(1))
  listed = changes_between(before, after)

  column_lines =
    listed.filter(change => change.kind is :column_removed | :column_inserted | :column_moved)
  found = origins(column_lines.map(line => (line.old_column, line.column)), old_fields.size)
  own = new_fields.map(field => old_fields.find(field))

  if @has_false_code() {
    for at, field in new_fields {
      expect found[at] == own[at] or (found[at] is none and @fate(field) == :renamed)
    }

    return
  }

  expect found == own

  // The kitchen is shown the old and the new price of each product that's still sold.
  if @fate("price") == :rewritten {
    shown = listed.filter(change => change.kind == :cell_changed and change.heading == "price")
    for product in product_count / 10..product_count {
      prices = (@value("price", product, 0), @value("price", product, 1))
      expect shown.count(change => (change.old_value, change.new_value) == prices) == 1
    }
  }
}

test "a column that keeps its heading or its values is compared with its old one, and no other" (
  redesign: Redesign,
) {
  for product_count in [20, 120] { redesign.expect_own_old_columns(product_count) }
}

// ## Columns that their headings don't tell apart

test "when one of two depots is dropped, the other's prices aren't listed as changed" {
  london = numbers(0, 1_000).map(product => "{product}.00")
  var leeds = copy london
  leeds[500] = "0.99"

  before = numbers(0, 1_000).map(at => "p{at},{london[at]},{leeds[at]}\n").join("")
  after = numbers(0, 1_000).map(at => "p{at},{leeds[at]}\n").join("")
  expect lines_between(parse("code,price,price\n" + before), parse("code,price\n" + after))
    == ["column_removed,,,,2,,price,,"]
}

test "when every price rises, one that happens to match doesn't swap the depots" {
  before = numbers(0, 1_000).map(at => "p{at},{at}.10,{at}.{if at == 500 { 20 } else { 50 }}\n")
  after = numbers(0, 1_000).map(at => "p{at},{at}.20,{at}.60\n")
  top = "code,price,price\n"
  listed = changes_between(parse(top + before.join("")), parse(top + after.join("")))
  expect listed.size == 2_000 and listed.all(change => change.kind == :cell_changed)
}

type DepotHeadings = repeated | dated

// Two weeks of a sheet with a price for each depot, in any order. The depots charge the same, but
// for a few offers of their own.
data Depots { stay_open: [Bool; 4], headings: DepotHeadings, are_repriced: Bool, seed: u64 }

fn Depots.order(self, week: Size) -> List<Int> {
  var depots = numbers(0, 4).filter(depot => week == 0 or @stay_open[depot])
  var rng = random.new(@seed +% u64(week))
  rng.shuffle(edit depots)
  depots
}

fn Depots.sheet(self, week: Size) -> Sheet {
  depots = @order(week)
  sheet_by(500, 1 + depots.size, (row, column) => {
    if column == 0 {
      return if row == 0 { "code" } else { "p{row}" }
    }

    depot = depots[column - 1]
    if row == 0 {
      return if @headings == :dated { "depot {depot}, week {week}" } else { "price" }
    }

    pounds = if @are_repriced and row % 50 == 0 { row + week } else { row }
    if row % 200 == 1 + depot { "{pounds}.00" } else { "{pounds}.50" }
  })
}

test "of several columns that are nearly alike, each is compared with its own old one" (
  depots: Depots,
) {
  (before, after) = (depots.sheet(0), depots.sheet(1))
  columns = layout_between(before, after).columns
  for at, depot in depots.order(1) {
    expect columns.source(1 + at) is some(old_at) and depots.order(0)[old_at - 1] == depot
  }
}

// ## Sheets that have no headings

test "a new first product doesn't make two columns swap places" {
  rest = "p1,salt,Y,N,1.50\np2,oil,Y,N,3.00\np3,tea,N,Y,4.00"
  expect lines_between(parse(rest), parse("p0,jam,N,Y,2.00\n" + rest))
    == ["row_inserted,1,,,,p0,,,"]
}

test "the first product's old price can move to the next column, and leave the others alone" {
  rest = numbers(2, 20).map(at => "\np{at},{at}.50,{at}.40").join("")
  expect lines_between(parse("p1,1.50,1.40" + rest), parse("p1,1.60,1.50" + rest))
    == ["cell_changed,1,2,1,2,p1,1.60,1.50,1.60", "cell_changed,1,3,1,3,p1,1.50,1.40,1.50"]
}

test "headings that are numbers still count when every price changes" {
  before = parse("ref,10,100\np1,1.50,1.40\np2,3.00,2.90")
  listed = changes_between(before, parse("ref,10,100\np1,1.65,1.55\np2,3.15,3.05"))
  expect listed.map(change => "{change.old_value} {change.new_value}")
    == ["1.50 1.65", "1.40 1.55", "3.00 3.15", "2.90 3.05"]
}

test "a title doesn't stand in for headings that a sheet doesn't have" {
  before = numbers(1, 20).map(at => "\np{at},item{at},each,{at}.50").join("")
  after = before.replace("\np", "\nbrand,p")
  lines = lines_between(parse("From:,Acme,," + before), parse("From:,Acme,,," + after))
  expect lines.filter(line => line.starts_with("column")) == ["column_inserted,,1,,,,From:,,"]
}

// Beside a code and a price, its columns have few values, so the first row's are often another
// column's from the week before. Its rows and those columns are shuffled.
fn unheaded_sheet(seed: u64, week: Size) -> Sheet {
  var rng = random.new(seed)
  var products = numbers(0, 200).map(product => {
    flags = List<Text>.filled_by(3, _ => if rng.below(2) == 0 { "Y" } else { "N" })
    counts = List.filled_by(3, _ => "{rng.below(3)}")
    ["p{product}", "{product}.50"] + flags + counts
  })

  var others = numbers(2, 8)
  rng = random.new(seed +% u64(1 + week))
  rng.shuffle(edit products)
  rng.shuffle(edit others)
  order = [0, 1] + others
  sheet_by(products.size, order.size, (row, column) => products[row][order[column]])
}

test "without headings, a shuffle of rows and columns is still listed as just moves" (seed: u64) {
  listed = changes_between(unheaded_sheet(seed, 0), unheaded_sheet(seed, 1))
  expect listed.count(change => change.kind is not :row_moved | :column_moved) == 0
}

// ## Columns that have no heading

const seven_unchanged = "B2,3.00,3.20 / C3,4.00,4.30 / D4,5.00,5.40 / E5,6.00,6.50 / F6,7.00,7.60 / G7,8.00,8.70 / H8,9.00,9.80"

test "two edits in columns that have no heading aren't listed as a fall in every price" {
  before = slashed("code,, / A1,1.50,1.60 / {seven_unchanged}")
  expect lines_between(before, slashed("code,, / A1,1.60,1.70 / {seven_unchanged}"))
    == ["cell_changed,2,2,2,2,A1,1.60,1.50,1.60", "cell_changed,2,3,2,3,A1,1.70,1.60,1.70"]
}

test "a date in a column that has no heading doesn't hide a dated column's prices" {
  before = slashed("code,1 Jan, / A1,1.50, / B2,3.00,")
  lines = lines_between(before, slashed("code,8 Jan, / A1,1.60, / B2,3.10,5 Feb"))
  expect lines.filter(line => line.contains(",8 Jan,")) == [
    "cell_changed,1,2,1,2,code,8 Jan,1 Jan,8 Jan",
    "cell_changed,2,2,2,2,A1,8 Jan,1.50,1.60",
    "cell_changed,3,2,3,2,B2,8 Jan,3.00,3.10",
  ]
}

// Where there's no `code`, the sheet may have no headings at all.
table Corner | top: Str {
  named      | "code,,,\n"
  titled     | "Acme,,,\ncode,,,\n"
  unnamed    | "ref,,,\n"
  partial    | "code,,net,\n"
  bare       | ""
}

// One week of a sheet with three prices, whose first product draws on just a few.
fn unlabeled_sheet(corner: Corner, first: [Pounds; 3], order: [Int], pence: Int) -> Sheet {
  rows = numbers(0, 60).map(row => {
    prices = order.map(at => if row == 0 { "{first[at]}.00" } else { "{row}{at}.{pence}" })
    "p{row},{prices.join(",")}"
  })

  parse(corner.top + rows.join("\n"))
}

test "whatever the first product costs, columns that have no heading aren't crossed" (
  corner: Corner,
  was: [Pounds; 3],
  now: [Pounds; 3],
) {
  before = unlabeled_sheet(corner, was, [0, 1, 2], 50)

  // Those that keep their other prices are found, even if they move.
  for order in [[0, 1, 2], [2, 1, 0]] {
    after = unlabeled_sheet(corner, now, order, 50)
    columns = layout_between(before, after).columns
    expect sources(columns)[1..] == order.map(at => some(u32(1 + at)))
  }

  // In a general rise, a column is still found if its first price stays.
  after = unlabeled_sheet(corner, now, [0, 1, 2], 75)
  columns = layout_between(before, after).columns
  for at in 0..3 {
    source = columns.source(1 + at)
    expect source == u32(1 + at) or (source is none and was[at] != now[at])
  }
}
