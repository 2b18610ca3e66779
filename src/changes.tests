import random
import ./catalogs { Pounds }
import ./guessing { guess_unaided }
import ./lists { changes_between, lines_between }
import ./matching { layout_between }
import ./samples { Confusing, Title, numbers, price_sheet, sheet_by, slashed, sources }
import ./sheet_csv { parse }

test "each kind of change is listed, and what was only pushed along isn't" {
  before =
    parse("code,name,unit,note,price\n01,salt,kg,a,1\n02,oil,l,b,0\n03,rice,kg,c,3\n04,tea,g,d,4")
  after =
    parse("code,brand,price,name,unit\n04,w,4,tea,g\n01,x,1,salt,kg\n02,y,,oil,l\n05,z,5,jam,g")
  expect lines_between(before, after) == [
    "column_removed,,,,4,,note,,",
    "column_inserted,,2,,,,brand,,",
    "column_moved,,3,,5,,price,,",
    "row_removed,,,4,,03,,,",
    "row_moved,2,,5,,04,,,",
    "row_inserted,5,,,,05,,,",
    "cell_changed,4,3,3,5,02,price,0,",
  ]
}

test "columns that were mistaken for each other are listed as a move, and not as edits" {
  before = parse("a,1,1\nb,0,1\nc,1,0\nd,0,1")
  after = parse("a,1,1\nb,1,0\nc,0,1\nd,1,0")
  expect sources(guess_unaided(before, after).columns) == [0, 1, 2]
  expect lines_between(before, after) == ["column_moved,,2,,3,,1,,"]
}

test "a new column that was mistaken for a removed one is listed as new" {
  before = price_sheet("code organic", numbers(0, 200))
  after = price_sheet("code vegan", numbers(0, 200))
  expect sources(guess_unaided(before, after).columns) == [0, 1]
  expect lines_between(before, after)
    == ["column_removed,,,,2,,organic,,", "column_inserted,,2,,,,vegan,,"]
}

test "when every price changes under a title, each is listed" {
  before = parse("Week 1,,\ncode,name,price\n01,salt,1\n02,oil,2\n03,rice,3")
  after = parse("Week 1,,\ncode,name,price\n01,salt,4\n02,oil,5\n03,rice,6")
  expect lines_between(before, after) == [
    "cell_changed,3,3,3,3,01,price,1,4",
    "cell_changed,4,3,4,3,02,price,2,5",
    "cell_changed,5,3,5,3,03,price,3,6",
  ]
}

// Works out where each row or column came from, as a reader of the list would. `listed` has the old
// and new positions in the list, and the others keep their order.
fn origins(listed: [(Int?, Int?)], old_count: Size) -> List<Int?> {
  var order = List<Int?>()
  for old_at in 0..old_count {
    if not listed.any(entry => entry.0 == old_at) { order.push(old_at) }
  }

  for (old_at, new_at) in listed {
    if new_at is some(at) { order.insert(at, old_at) }
  }

  order
}

test "following the list turns the old sheet into the new one" (from: Confusing, to: Confusing) {
  (before, after) = (from.sheet(), to.sheet())
  var listed_rows = List<(Int?, Int?)>(), listed_columns = List<(Int?, Int?)>()
  var listed_cells = List<(Int, Int, Text, Text)>()
  for change in changes_between(before, after) {
    match change.kind {
      :row_removed | :row_inserted | :row_moved => listed_rows.push((change.old_row, change.row))
      :column_removed | :column_inserted | :column_moved =>
        listed_columns.push((change.old_column, change.column))
      :cell_changed => listed_cells.push(
        (change.row else -1, change.column else -1, change.old_value, change.new_value)
      )
    }
  }

  rows = origins(listed_rows, before.shape.rows)
  columns = origins(listed_columns, before.shape.columns)
  expect rows.size == after.shape.rows and columns.size == after.shape.columns

  var differing = List<(Int, Int, Text, Text)>()
  for row, old_row in rows {
    for column, old_column in columns {
      was = before.cell(old_row else continue, old_column else continue)
      now = after.cell(row, column)
      if was != now { differing.push((row, column, was, now)) }
    }
  }

  expect listed_cells == differing
}

test "no fewer moves would do" (ranks: [u8; 7]) {
  order = numbers(0, 7).sorted_by(at => ranks[at])
  var pairs = Pairing(7, 7)
  pairs.join_equal(numbers(0, 7), order)

  var most_kept = 0
  for subset in 0..128 {
    kept = order.filter(at => (subset >> at) % 2 == 1)
    if kept.is_sorted() { most_kept = max(most_kept, kept.size) }
  }

  expect shifts(pairs).size == 7 - most_kept
}

// ## Columns

test "a column that's inserted under the title isn't taken for the one that was there" {
  before = parse("Acme,,\ncode,pack,price\n007,1kg,1.50\n007,25kg,20.00\n008,1kg,3.00")
  after = parse("Acme,,,\nbrand,code,pack,price\nx,007,1kg,1.60\nx,007,25kg,20.00\ny,008,1kg,3.00")
  expect lines_between(before, after) == [
    "column_inserted,,1,,,,brand,,",
    "cell_changed,1,2,1,1,Acme,code,Acme,",
    "cell_changed,3,4,3,3,x,price,1.50,1.60",
  ]
}

test "a date at the top right doesn't hide the new prices below it" {
  before = parse("Acme,,1 May\ncode,name,price\n007,salt,1.50\n008,oil,3.00")
  after = parse("Acme,,8 May\ncode,name,price\n007,salt,1.60\n008,oil,3.10")
  expect lines_between(before, after) == [
    "cell_changed,1,3,1,3,Acme,price,1 May,8 May",
    "cell_changed,3,3,3,3,007,price,1.50,1.60",
    "cell_changed,4,3,4,3,008,price,3.00,3.10",
  ]
}

test "columns that swap places under a title of two cells aren't taken for each other" {
  before = parse("Supplier:,Acme,\ncode,name,price\n007,salt,1.50\n008,oil,3.00")
  after = parse("Supplier:,Acme,\ncode,price,name\n007,1.60,salt\n008,3.00,oil")
  expect lines_between(before, after).filter(line => not line.contains("Supplier:"))
    == ["column_moved,,2,,3,,price,,", "cell_changed,3,2,3,3,007,price,1.50,1.60"]
}

test "a depot's prices are still compared when it's the only depot left" {
  before = parse(",London,Leeds\ncode,price,price\n007,1.50,1.40\n008,3.00,2.90")
  expect lines_between(before, parse(",Leeds\ncode,price\n007,1.50\n008,3.00")) == [
    "column_removed,,,,2,,London price,,",
    "cell_changed,3,2,3,3,007,price,1.40,1.50",
    "cell_changed,4,2,4,3,008,price,2.90,3.00",
  ]
}

test "a heading whose capitals change is another heading" {
  before = slashed("code,price / A1,1.50 / B2,3.00")
  expect lines_between(before, slashed("code,Price / A1,1.60 / B2,3.10"))
    == ["column_removed,,,,2,,price,,", "column_inserted,,2,,,,Price,,"]
}

// What becomes of a column from one week to the next. One that's rewritten keeps just its heading.
type Fate = kept | renamed | rewritten | removed | inserted | absent

// Grades and sizes draw on the same few values, so only their rows tell them apart.
const fields: List<Text> = ["name", "price", "cost", "grade", "size", "currency", "note"]

table CodeHeadings | old_heading: Str | new_heading: Str {
  usual            | "code"           | "code"
  dropped          | "code"           | "ref"
  unusual          | "ref"            | "ref"
  changed          | "ref"            | "item"
}

// Two weeks of a sheet whose rows and columns are shuffled. Its codes stay, under any heading.
data Redesign { fates: [Fate; 7], code: CodeHeadings, title: Title, seed: u64 }

fn Redesign.fate(self, field: Str) -> Fate {
  if fields.find_where(other => other == field) is some(at) { return @fates[at] }
  if @code.old_heading == @code.new_heading { :kept } else { :renamed }
}

fn Redesign.fields_in(self, week: Size) -> List<Text> {
  missing: Fate = if week == 0 { :inserted } else { :removed }
  var present = fields.filter(field => @fate(field) != missing and @fate(field) != :absent)
  present.push("code")

  var rng = random.new(@seed +% u64(week))
  rng.shuffle(edit present)
  present
}

fn Redesign.heading(self, field: Str, week: Size) -> Text {
  if field == "code" {
    return if week == 0 { @code.old_heading } else { @code.new_heading }
  }

  if @fate(field) == :renamed { "{field} of week {week}" } else { field }
}

fn Redesign.value(self, field: Str, product: Int, week: Size) -> Text {
  edition = if @fate(field) == :rewritten { week } else { 0 }
  match field {
    "price" => "{product + edition}.50"
    "cost" => "{product + edition}.25"
    "grade" => "{(product + edition) % 8}"
    "size" => "{(product / 8 + edition) % 8}"
    "currency" => "currency {edition}"
    "note" if product % 4 != 0 => ""
    else => "{field} {product}/{edition}"
  }
}

fn Redesign.sheet(self, week: Size, product_count: Size) -> Sheet {
  // A tenth of the products are replaced.
  var products = numbers(0, product_count).map(at => at + week * product_count / 10)
  var rng = random.new(@seed +% u64(week + 2))
  rng.shuffle(edit products)

  present = @fields_in(week)
  names = present.map(field => @heading(field, week))
  @title.above(week, names, products.size, (at, column) => {
    @value(present[column], products[at], week)
  })
}

// Where no heading names the code, it's looked for from the left (NOTES.md). Values that pass from
// one product to another can then mislead the rows, unless they're prices.
fn Redesign.has_false_code(self) -> Bool {
  present = @fields_in(0)
  before_code = present[..present.find("code") else 0]
  @code.old_heading != "code"
    and before_code.any(field => { field is "grade" | "size" and @fate(field) == :rewritten })
}

fn Redesign.expect_own_old_columns(self, product_count: Size) {
  (before, after) = (@sheet(0, product_count), @sheet(1, product_count))
  (old_fields, new_fields) = (@fields_in(0), @fields_in(1))
  listed = changes_between(before, after)

  column_lines =
    listed.filter(change => change.kind is :column_removed | :column_inserted | :column_moved)
  found = origins(column_lines.map(line => (line.old_column, line.column)), old_fields.size)
  own = new_fields.map(field => old_fields.find(field))

  if @has_false_code() {
    for at, field in new_fields {
      expect found[at] == own[at] or (found[at] is none and @fate(field) == :renamed)
    }

    return
  }

  expect found == own

  // The kitchen is shown the old and the new price of each product that's still sold.
  if @fate("price") == :rewritten {
    shown = listed.filter(change => change.kind == :cell_changed and change.heading == "price")
    for product in product_count / 10..product_count {
      prices = (@value("price", product, 0), @value("price", product, 1))
      expect shown.count(change => (change.old_value, change.new_value) == prices) == 1
    }
  }
}

test "a column that keeps its heading or its values is compared with its old one, and no other" (
  redesign: Redesign,
) {
  for product_count in [20, 120] { redesign.expect_own_old_columns(product_count) }
}

// ## Dated headings

test "a heading whose date changes doesn't hide the new prices" {
  before = parse("code,price 1 Jan\n007,1.50\n008,2.00")
  expect lines_between(before, parse("code,price 8 Jan\n007,1.60\n008,2.10")) == [
    "cell_changed,1,2,1,2,code,price 8 Jan,price 1 Jan,price 8 Jan",
    "cell_changed,2,2,2,2,007,price 8 Jan,1.50,1.60",
    "cell_changed,3,2,3,2,008,price 8 Jan,2.00,2.10",
  ]
}

test "a depot's dated column isn't taken for another's whose price it now has" {
  before = parse("code,York 2027-01-01,Hull 2027-01-01\n007,1.50,1.60")
  expect lines_between(before, parse("code,York 2027-01-08,Hull 2027-01-08\n007,1.60,1.70")) == [
    "cell_changed,1,2,1,2,code,York 2027-01-08,York 2027-01-01,York 2027-01-08",
    "cell_changed,1,3,1,3,code,Hull 2027-01-08,Hull 2027-01-01,Hull 2027-01-08",
    "cell_changed,2,2,2,2,007,York 2027-01-08,1.50,1.60",
    "cell_changed,2,3,2,3,007,Hull 2027-01-08,1.60,1.70",
  ]
}

test "headings that only their dates tell apart keep their dates" {
  before = parse("code,price 1 Jan,price 8 Jan\n007,1.50,1.60\n008,2.00,2.10")
  expect lines_between(before, parse("code,price 8 Jan,price 15 Jan\n007,1.60,1.70\n008,2.10,2.20"))
    == ["column_removed,,,,2,,price 1 Jan,,", "column_inserted,,3,,,,price 15 Jan,,"]
}

test "a number in a heading isn't a date" {
  before = parse("code,price per 10\n007,1.50\n008,2.00")
  expect lines_between(before, parse("code,price per 100\n007,14.00\n008,19.00"))
    == ["column_removed,,,,2,,price per 10,,", "column_inserted,,2,,,,price per 100,,"]
}

fn two_products_under(top: Str, week: Size) -> Sheet {
  width = parse(top).shape.columns
  rows = [1, 2].map(row => "p{row}" + numbers(1, width).map(at => ",{week}{at}.{row}0").join(""))
  parse(top + "\n" + rows.join("\n"))
}

// Returns the lines about columns, when all the figures change under these headings.
fn column_lines(old_top: Str, new_top: Str) -> List<Text> {
  (before, after) = (two_products_under(old_top, 1), two_products_under(new_top, 2))
  lines_between(before, after).filter(line => line.starts_with("column"))
}

test "a date is no bar under any title, beside any heading, or as the whole heading" {
  top = each(
    "code,DATE",
    "ref,10,York DATE",
    "Week,1\nref,cost DATE",
    ",York,Hull\ncode,price DATE,price DATE",
  )
  expect column_lines(top.replace("DATE", "1 Jan"), top.replace("DATE", "8 Jan")).is_empty()
}

test "beside a heading that's a number, a dated price still outranks its old values" {
  before = parse("ref,10,price 1 Jan\np1,a,1.50\np2,b,2.50\np3,c,3.50")
  after = parse("ref,10,price 8 Jan,was\np1,a,1.60,1.50\np2,b,2.60,2.50\np3,c,3.60,3.50")
  expect sources(layout_between(before, after).columns) == [0, 1, 2, none]
}

test "a depot's dated prices are still compared when it's the only depot left" {
  expect column_lines(",York,Hull\ncode,price 1 Jan,price 1 Jan", ",Hull\ncode,price 8 Jan")
    == ["column_removed,,,,2,,York price 1 Jan,,"]
}

test "a dated column that isn't alone in both sheets isn't paired by its place" {
  title = each("", ",Acme,\n")
  (two, one) = (title + "code,price 1 Jan,price 8 Jan", title + "code,price 15 Jan,stock")
  expect column_lines(two, one).size == 4 and column_lines(one, two).size == 4
}

test "an empty column isn't the one that's headed with just a date" {
  expect lines_between(parse("code,,1 Jan\np1,,1.50"), parse("code,,8 Jan\np1,,1.60"))
    == ["cell_changed,1,3,1,3,code,8 Jan,1 Jan,8 Jan", "cell_changed,2,3,2,3,p1,8 Jan,1.50,1.60"]
}

test "without headings, the first product's date isn't a dated heading" {
  before = each("p1", "pa") + ",salt,1.50,due 1 Jan\np2,oil,3.00,due 1 Jan"
  expect lines_between(parse(before), parse(before.replace("1 Jan", "8 Jan")))
    == ["column_removed,,,,4,,due 1 Jan,,", "column_inserted,,4,,,,due 8 Jan,,"]
}

type DateStyle = undated | day_first | month_first | in_full | dashed | slashed

fn DateStyle.after(self, heading: Str, week: Size) -> Text {
  day = 1 + 7 * week
  match self {
    :undated => heading
    :day_first => "{heading} {day} Jan"
    :month_first => "{heading} MAY {day} 2027"
    :in_full => "{heading} 0{day} september 2027"
    :dashed => "{heading} 2027-01-0{day}"
    :slashed => "{heading} {day}/1/27"
  }
}

const dated_fields: List<Text> = ["price", "York", "Hull"]

// Two weeks of a sheet whose columns are shuffled, and have a date in any style. Each column's
// figures all change, to those that the next one had.
data Reissue { styles: [[DateStyle; 2]; 3], has_dated_key: Bool, title: Title, seed: u64 }

fn Reissue.heading(self, field: Int, week: Size) -> Text {
  if field < 3 { return @styles[field][week].after(dated_fields[field], week) }
  if @has_dated_key { DateStyle.day_first.after("ref", week) } else { "code" }
}

fn Reissue.order(self, week: Size) -> List<Int> {
  var order = numbers(0, 3), rng = random.new(@seed +% u64(week))
  rng.shuffle(edit order)
  [3] + order
}

fn Reissue.sheet(self, week: Size, product_count: Size) -> Sheet {
  order = @order(week)
  @title.above(0, order.map(field => @heading(field, week)), product_count, (at, column) => {
    if column == 0 { "p{at + 1}" } else { "{at + 1}.{order[column] + week}0" }
  })
}

test "a column whose heading changes only in its date has every changed cell listed" (
  reissue: Reissue,
) {
  for product_count in [1, 3, 60] {
    (before, after) = (reissue.sheet(0, product_count), reissue.sheet(1, product_count))
    listed = changes_between(before, after)
    expect listed.all(change => change.kind is :cell_changed | :column_moved)

    for column, field in reissue.order(1) {
      old_column = reissue.order(0).find(field) else panic("each week has every field")
      rows = numbers(0, after.shape.rows)
        .filter(row => before.cell(row, old_column) != after.cell(row, column))
      shown = listed.filter(change => change.kind == :cell_changed and change.column == column)
      expect shown.map(change => Int(change.row else panic("a cell has a row"))) == rows
      expect shown.all(change => change.old_column == old_column and change.old_row == change.row)
    }
  }
}

// ## Columns that their headings don't tell apart

test "when one of two depots is dropped, the other's prices aren't listed as changed" {
  london = numbers(0, 1_000).map(product => "{product}.00")
  var leeds = copy london
  leeds[500] = "0.99"

  before = numbers(0, 1_000).map(at => "p{at},{london[at]},{leeds[at]}\n").join("")
  after = numbers(0, 1_000).map(at => "p{at},{leeds[at]}\n").join("")
  expect lines_between(parse("code,price,price\n" + before), parse("code,price\n" + after))
    == ["column_removed,,,,2,,price,,"]
}

test "when every price rises, one that happens to match doesn't swap the depots" {
  before = numbers(0, 1_000).map(at => "p{at},{at}.10,{at}.{if at == 500 { 20 } else { 50 }}\n")
  after = numbers(0, 1_000).map(at => "p{at},{at}.20,{at}.60\n")
  top = "code,price,price\n"
  listed = changes_between(parse(top + before.join("")), parse(top + after.join("")))
  expect listed.size == 2_000 and listed.all(change => change.kind == :cell_changed)
}

type DepotHeadings = repeated | dated

// Two weeks of a sheet with a price for each depot, in any order. The depots charge the same, but
// for a few offers of their own.
data Depots { stay_open: [Bool; 4], headings: DepotHeadings, are_repriced: Bool, seed: u64 }

fn Depots.order(self, week: Size) -> List<Int> {
  var depots = numbers(0, 4).filter(depot => week == 0 or @stay_open[depot])
  var rng = random.new(@seed +% u64(week))
  rng.shuffle(edit depots)
  depots
}

fn Depots.sheet(self, week: Size) -> Sheet {
  depots = @order(week)
  sheet_by(500, 1 + depots.size, (row, column) => {
    if column == 0 {
      return if row == 0 { "code" } else { "p{row}" }
    }

    depot = depots[column - 1]
    if row == 0 {
      return if @headings == :dated { "depot {depot}, week {week}" } else { "price" }
    }

    pounds = if @are_repriced and row % 50 == 0 { row + week } else { row }
    if row % 200 == 1 + depot { "{pounds}.00" } else { "{pounds}.50" }
  })
}

test "of several columns that are nearly alike, each is compared with its own old one" (
  depots: Depots,
) {
  (before, after) = (depots.sheet(0), depots.sheet(1))
  columns = layout_between(before, after).columns
  for at, depot in depots.order(1) {
    expect columns.source(1 + at) is some(old_at) and depots.order(0)[old_at - 1] == depot
  }
}

// ## Sheets that have no headings

test "a new first product doesn't make two columns swap places" {
  rest = "p1,salt,Y,N,1.50\np2,oil,Y,N,3.00\np3,tea,N,Y,4.00"
  expect lines_between(parse(rest), parse("p0,jam,N,Y,2.00\n" + rest))
    == ["row_inserted,1,,,,p0,,,"]
}

test "the first product's old price can move to the next column, and leave the others alone" {
  rest = numbers(2, 20).map(at => "\np{at},{at}.50,{at}.40").join("")
  expect lines_between(parse("p1,1.50,1.40" + rest), parse("p1,1.60,1.50" + rest))
    == ["cell_changed,1,2,1,2,p1,1.60,1.50,1.60", "cell_changed,1,3,1,3,p1,1.50,1.40,1.50"]
}

test "headings that are numbers still count when every price changes" {
  before = parse("ref,10,100\np1,1.50,1.40\np2,3.00,2.90")
  listed = changes_between(before, parse("ref,10,100\np1,1.65,1.55\np2,3.15,3.05"))
  expect listed.map(change => "{change.old_value} {change.new_value}")
    == ["1.50 1.65", "1.40 1.55", "3.00 3.15", "2.90 3.05"]
}

test "a title doesn't stand in for headings that a sheet doesn't have" {
  before = numbers(1, 20).map(at => "\np{at},item{at},each,{at}.50").join("")
  after = before.replace("\np", "\nbrand,p")
  lines = lines_between(parse("From:,Acme,," + before), parse("From:,Acme,,," + after))
  expect lines.filter(line => line.starts_with("column")) == ["column_inserted,,1,,,,From:,,"]
}

// Beside a code and a price, its columns have few values, so the first row's are often another
// column's from the week before. Its rows and those columns are shuffled.
fn unheaded_sheet(seed: u64, week: Size) -> Sheet {
  var rng = random.new(seed)
  var products = numbers(0, 200).map(product => {
    flags = List<Text>.filled_by(3, _ => if rng.below(2) == 0 { "Y" } else { "N" })
    counts = List.filled_by(3, _ => "{rng.below(3)}")
    ["p{product}", "{product}.50"] + flags + counts
  })

  var others = numbers(2, 8)
  rng = random.new(seed +% u64(1 + week))
  rng.shuffle(edit products)
  rng.shuffle(edit others)
  order = [0, 1] + others
  sheet_by(products.size, order.size, (row, column) => products[row][order[column]])
}

test "without headings, a shuffle of rows and columns is still listed as just moves" (seed: u64) {
  listed = changes_between(unheaded_sheet(seed, 0), unheaded_sheet(seed, 1))
  expect listed.count(change => change.kind is not :row_moved | :column_moved) == 0
}

// ## Which row has the headings

test "a product that's sold by the pack doesn't hide the new prices" {
  before = slashed("ref,unit,price 1 Jan / A1,kg,1.50 / B2,pack,3.00")
  after = slashed("ref,unit,price 8 Jan / A1,kg,1.60 / B2,pack,3.10")
  expect lines_between(before, after) == [
    "cell_changed,1,3,1,3,ref,price 8 Jan,price 1 Jan,price 8 Jan",
    "cell_changed,2,3,2,3,A1,price 8 Jan,1.50,1.60",
    "cell_changed,3,3,3,3,B2,price 8 Jan,3.00,3.10",
  ]
}

test "a product that's sold by the pack doesn't cross two depots" {
  before = slashed("ref,unit,London,York / A1,kg,1.50,1.60 / B2,pack,3.00,3.10")
  after = slashed("ref,unit,London,York / A1,kg,1.55,1.65 / B2,pack,3.10,3.20")
  expect lines_between(before, after) == [
    "cell_changed,2,3,2,3,A1,London,1.50,1.55",
    "cell_changed,2,4,2,4,A1,York,1.60,1.65",
    "cell_changed,3,3,3,3,B2,London,3.00,3.10",
    "cell_changed,3,4,3,4,B2,York,3.10,3.20",
  ]
}

test "a number in a title doesn't hide the new prices" {
  before = slashed("Acme,,Week,1 / Ref,Name,Unit,Net price / A1,salt,kg,1.50 / B2,oil,l,3.00")
  after = slashed("Acme,,Week,2 / Ref,Name,Unit,Net price / A1,salt,kg,1.60 / B2,oil,l,3.10")
  expect lines_between(before, after) == [
    "cell_changed,1,4,1,4,Acme,Net price,1,2",
    "cell_changed,3,4,3,4,A1,Net price,1.50,1.60",
    "cell_changed,4,4,4,4,B2,Net price,3.00,3.10",
  ]
}

test "with Price above the depots' names, a new depot doesn't pass for a price rise" {
  before = slashed(",Price, / code,London,York / A1,1.50,1.55 / B2,4.00,4.05")
  after = slashed(",Price,, / code,Leeds,London,York / A1,1.90,1.50,1.55 / B2,4.40,4.00,4.05")
  expect lines_between(before, after)
    == ["column_inserted,,2,,,,Leeds,,", "cell_changed,1,3,1,2,,London,Price,"]
}

test "a unit of pack doesn't make its column the pack" {
  before = slashed("code,size,unit,price / A1,1kg,each,1.50 / A1,5kg,pack,6.00")
  after = slashed("code,size,unit,price / A1,1kg,pack,1.50 / A1,5kg,case,6.00")
  expect lines_between(before, after)
    == ["cell_changed,2,3,2,3,A1,unit,each,pack", "cell_changed,3,3,3,3,A1,unit,pack,case"]
}

test "a title that has the supplier's Code doesn't make its column the code" {
  before = slashed("Code,AC01, / group,sku,price / dry,A1,1.50 / dry,B2,3.00 / wet,C3,4.25")
  after = slashed("Code,AC01, / group,sku,price / dry,A1,1.50 / dry,Z9,3.00 / wet,C3,4.25")
  expect lines_between(before, after) == ["row_removed,,,4,,dry,,,", "row_inserted,4,,,,dry,,,"]
}

test "headings in the tenth row are found" {
  titles = "Acme, / ".repeat(9)
  before = slashed(titles + "code,price / A1,1.50 / B2,3.00 / C3,4.25")
  after = slashed(titles + "code,price / A1,1.50 / Z9,3.00 / C3,4.25")
  expect lines_between(before, after) == ["row_removed,,,12,,B2,,,", "row_inserted,12,,,,Z9,,,"]
}

// Titles and units may read like headings, and titles like products.
const title_cells: List<Text> = [
  "", "Acme", "Week 1", "1", "12345", "08.01.27", "20.00", "Price", "Code", "pack", "price 8 Jan",
]

const units: List<Text> = ["kg", "pack", "Pack size", "each", "sku", "price", "cost"]

type TitleCell = Int where 0 <= it < 11
type Unit = Int where 0 <= it < 7
type Gap = Int where 0 <= it < 5

// A title leaves at least one cell empty.
data TitleLine { cells: [TitleCell; 5], gap: Gap }

table Wording | old_headings: Str               | new_headings: Str {
  named       | "code,size,unit,price,cost"     | "code,size,unit,price,cost"
  coded       | "SKU,size,unit,London,York"     | "SKU,size,unit,London,York"
  unnamed     | "Ref,Size,Unit,Net price,Last"  | "Ref,Size,Unit,Net price,Last"
  dated       | "ref,size,unit,York 1 Jan,Hull" | "ref,size,unit,York 8 Jan,Hull"
  numbered    | "ref,size,unit,Depot 1,Depot 2" | "ref,size,unit,Depot 1,Depot 2"
}

// Two weeks of a sheet whose products come in two sizes. Its titles and units change freely, and
// each price rises to what the next column had. One product may have no price yet.
data Circular {
  titles: [[TitleLine?; 3]; 2],
  wording: Wording,
  units: [[Unit; 4]; 2],
  unpriced: Gap?,
}

fn Circular.rows(self, week: Size, count: Size) -> List<Text> {
  List<Text>.filled_by(count, at => {
    (labels, unit) = ("A{at / 2},{1 + at % 2}kg", @units[week][at % 4])
    if @unpriced is some(row) and row == at { return "{labels},{units[unit % 4]},POA,POA" }
    "{labels},{units[unit]},{at}.{week + 1}0,{at}.{week + 2}0"
  })
}

fn Circular.sheet(self, week: Size, count: Size) -> Sheet {
  titles = @titles[week].filter_map(title => title.map(line => {
    numbers(0, 5)
      .map(at => copy title_cells[if at == line.gap { 0 } else { line.cells[at] }])
      .join(",")
  }))

  wording = if week == 0 { @wording.old_headings } else { @wording.new_headings }
  parse((titles + [copy wording] + @rows(week, count)).join("\n"))
}

test "whatever the titles and the units say, each price is compared with its own old one" (
  circular: Circular,
) {
  for count in [2, 4, 60] {
    (before, after) = (circular.sheet(0, count), circular.sheet(1, count))
    layout = layout_between(before, after)
    expect sources(layout.columns) == [0, 1, 2, 3, 4]

    (old_top, new_top) = (before.shape.rows - count, after.shape.rows - count)
    for at in 0..count { expect layout.rows.source(new_top + at) == u32(old_top + at) }
  }
}

// ## Depots' names that span several columns

test "when a depot whose name spans two columns goes, its prices aren't compared with another's" {
  before = slashed(
    ",London,,York, / code,each,case,each,case / A1,1.50,15.00,1.20,12.00 / B2,3.00,30.00,2.50,25.00"
  )
  after = slashed(",York, / code,each,case / A1,1.30,13.00 / B2,2.60,26.00")
  expect lines_between(before, after) == [
    "column_removed,,,,2,,London each,,",
    "column_removed,,,,3,,London case,,",
    "cell_changed,3,2,3,4,A1,each,1.20,1.30",
    "cell_changed,3,3,3,5,A1,case,12.00,13.00",
    "cell_changed,4,2,4,4,B2,each,2.50,2.60",
    "cell_changed,4,3,4,5,B2,case,25.00,26.00",
  ]
}

test "a lone depot that takes another's place is compared with it" {
  before = slashed(",London, / code,each,case / A1,1.50,15.00")
  expect lines_between(before, slashed(",York, / code,each,case / A1,1.20,12.00")) == [
    "cell_changed,1,2,1,2,,each,London,York",
    "cell_changed,3,2,3,2,A1,each,1.50,1.20",
    "cell_changed,3,3,3,3,A1,case,15.00,12.00",
  ]
}

const depot_names: List<Text> = ["London", "York", "Leeds"]
const depot_fields: List<Text> = ["each", "case", "pallet"]

type FieldCount = Int where 1 <= it <= 3

// One week of a sheet that has the same few prices for each of its depots, in any order.
data Network { is_merged: Bool, others_are_open: [Bool; 2], is_dated: Bool, seed: u64 }

// Returns each price column's depot and field. London is always open.
fn Network.columns(self, field_count: FieldCount) -> List<(Int, Int)> {
  var depots = numbers(0, 3).filter(depot => depot == 0 or @others_are_open[depot - 1])
  var rng = random.new(@seed), columns = List<(Int, Int)>()
  rng.shuffle(edit depots)
  for depot in depots {
    var order = numbers(0, field_count)
    rng.shuffle(edit order)
    for field in order { columns.push((depot, field)) }
  }

  columns
}

// Each price rises to what the next depot charged.
fn Network.sheet(self, week: Size, key: Str, field_count: FieldCount, count: Size) -> Sheet {
  columns = @columns(field_count)
  sheet_by(2 + count, 1 + columns.size, (row, column) => {
    if column == 0 {
      return if row == 0 { "" } else if row == 1 { key } else { "p{row}" }
    }

    (depot, field) = columns[column - 1]
    is_covered = @is_merged and (column - 1) % field_count > 0
    style: DateStyle = if @is_dated { :day_first } else { :undated }
    match row {
      0 => if is_covered { "" } else { depot_names[depot] }
      1 => style.after(depot_fields[field], week)
      else => "{row}{field}.{depot + week}0"
    }
  })
}

test "a column that keeps its heading and its depot, merged or not, is compared with its old one" (
  from: Network,
  to: Network,
  field_count: FieldCount,
) {
  (old_columns, new_columns) = (from.columns(field_count), to.columns(field_count))
  for key in ["code", "ref"] {
    for count in [1, 60] {
      (before, after) =
        (from.sheet(0, key, field_count, count), to.sheet(1, key, field_count, count))
      columns = layout_between(before, after).columns
      for at, column in new_columns {
        own = old_columns.find(column) else continue
        expect columns.source(1 + at) == u32(1 + own)
      }
    }
  }
}

test "a depot's column isn't compared with one that has its heading and no depot" {
  expect column_lines(",York\ncode,price", ",,York\ncode,price,price")
    == ["column_inserted,,2,,,,price,,"]
}

test "a title that changes above repeated headings doesn't hide their new prices" {
  top = each("Week N,,,\ncode,stock,price,price", ",Week N,,\ncode,stock,price,price")
  expect column_lines(top.replace("N", "1"), top.replace("N", "2")).is_empty()
}

test "a depot that repeats a heading keeps its columns when another depot opens" {
  expect column_lines(",London,\ncode,price,price", ",London,,York\ncode,price,price,price")
    == ["column_inserted,,4,,,,York price,,"]
}

// ## Columns that have no heading

const seven_unchanged = "B2,3.00,3.20 / C3,4.00,4.30 / D4,5.00,5.40 / E5,6.00,6.50 / F6,7.00,7.60 / G7,8.00,8.70 / H8,9.00,9.80"

test "two edits in columns that have no heading aren't listed as a fall in every price" {
  before = slashed("code,, / A1,1.50,1.60 / {seven_unchanged}")
  expect lines_between(before, slashed("code,, / A1,1.60,1.70 / {seven_unchanged}"))
    == ["cell_changed,2,2,2,2,A1,1.60,1.50,1.60", "cell_changed,2,3,2,3,A1,1.70,1.60,1.70"]
}

test "a date in a column that has no heading doesn't hide a dated column's prices" {
  before = slashed("code,1 Jan, / A1,1.50, / B2,3.00,")
  lines = lines_between(before, slashed("code,8 Jan, / A1,1.60, / B2,3.10,5 Feb"))
  expect lines.filter(line => line.contains(",8 Jan,")) == [
    "cell_changed,1,2,1,2,code,8 Jan,1 Jan,8 Jan",
    "cell_changed,2,2,2,2,A1,8 Jan,1.50,1.60",
    "cell_changed,3,2,3,2,B2,8 Jan,3.00,3.10",
  ]
}

// Where there's no `code`, the sheet may have no headings at all.
table Corner | top: Str {
  named      | "code,,,\n"
  titled     | "Acme,,,\ncode,,,\n"
  unnamed    | "ref,,,\n"
  partial    | "code,,net,\n"
  bare       | ""
}

// One week of a sheet with three prices, whose first product draws on just a few.
fn unlabeled_sheet(corner: Corner, first: [Pounds; 3], order: [Int], pence: Int) -> Sheet {
  rows = numbers(0, 60).map(row => {
    prices = order.map(at => if row == 0 { "{first[at]}.00" } else { "{row}{at}.{pence}" })
    "p{row},{prices.join(",")}"
  })

  parse(corner.top + rows.join("\n"))
}

test "whatever the first product costs, columns that have no heading aren't crossed" (
  corner: Corner,
  was: [Pounds; 3],
  now: [Pounds; 3],
) {
  before = unlabeled_sheet(corner, was, [0, 1, 2], 50)

  // Those that keep their other prices are found, even if they move.
  for order in [[0, 1, 2], [2, 1, 0]] {
    after = unlabeled_sheet(corner, now, order, 50)
    columns = layout_between(before, after).columns
    expect sources(columns)[1..] == order.map(at => some(u32(1 + at)))
  }

  // In a general rise, a column is still found if its first price stays.
  after = unlabeled_sheet(corner, now, [0, 1, 2], 75)
  columns = layout_between(before, after).columns
  for at in 0..3 {
    source = columns.source(1 + at)
    expect source == u32(1 + at) or (source is none and was[at] != now[at])
  }
}

// ## Long sheets

// Each column that's in `prices` has figures of its own, and half of them rise by the week.
fn long_sheet(top: Str, prices: [Int], week: Size) -> Sheet {
  rows = numbers(0, 2_000).map(row => {
    cells = prices.map(column => "{row}{column}.{10 + week * (row % 2)}").join(",")
    "p{row},{if row == 2 { "pack" } else { "kg" }},{cells}"
  })

  slashed(top + " / " + rows.join("\n"))
}

test "every rise is listed among 2,000 products, under any of those titles and headings" {
  top = each(
    "ref,unit,London,York",
    "Acme,,Week,DAY / Ref,Unit,Net price,Last",
    "Acme,,,0DAY.01.27 / Ref,Unit,Net price,Last",
    ",,Price, / ref,unit,London,York",
    "code,unit,Price, / ,,London,York",
    ",,London, / code,unit,each,case",
  )

  before = long_sheet(top.replace("DAY", "1"), [2, 3], 0)
  after = long_sheet(top.replace("DAY", "8"), [2, 3], 1)
  listed = changes_between(before, after)
  expect listed.all(change => {
    change.kind == :cell_changed
      and (change.row, change.column) == (change.old_row, change.old_column)
  })

  expect listed.count(change => change.item.starts_with("p")) == 2_000
}

test "a new depot is just a new column among 2,000 products" {
  (old_top, new_top) = each(
    (",,Price, / ref,unit,London,York", ",,Price,, / ref,unit,Leeds,London,York"),
    ("code,unit,Price, / ,,London,York", "code,unit,Price,, / ,,Leeds,London,York"),
  )

  listed = changes_between(long_sheet(old_top, [2, 3], 0), long_sheet(new_top, [4, 2, 3], 0))
  expect listed.map(change => "{change.kind.name} {change.heading} {change.old_value}")
    == ["column_inserted Leeds ", "cell_changed London Price"]
}
