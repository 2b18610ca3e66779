import random
import ./catalogs { DateStyle }
import ./lists { column_lines, lines_between }
import ./matching { layout_between }
import ./samples { numbers, sheet_by, slashed }
import ./sheet_csv { parse }

fn headings_of(text: Str) -> List<Text> { HeadedSheet(parse(text)).column_names() }

test "a title isn't a heading" {
  expect headings_of("Acme,\n,\ncode,price\n007,1") == ["code", "price"]
  expect headings_of(",price\n007,1") == ["007", "price"]
  expect headings_of(",rate\n007,1") == ["007", "rate"]
  expect headings_of("code\n007") == ["code"]
  expect headings_of("code,\n007,") == ["code", ""]
}

test "above a known heading, a title may fill its row or have a number" {
  expect headings_of("VAT,20.00\nref,price\n007,1") == ["ref", "price"]
}

test "a dated price marks the headings, but not from a title" {
  expect headings_of("VAT,20.00\nref,price 8 Jan\n007,1") == ["ref", "price 8 Jan"]
  expect headings_of("Price 8 Jan,\nref,rate\n007,1") == ["ref", "rate"]
  expect headings_of("Acme,Price 8 Jan\ncode,rate\n007,1") == ["code", "rate"]
}

test "a heading that's missing doesn't turn the others into a title" {
  expect headings_of("ref,rate,\nA7,1.50 EUR,new") == ["ref", "rate", "new"]
}

test "columns that have the same heading are told apart by the cells above them" {
  expect headings_of(",London,,Leeds,\ncode,price,stock,price,stock\n007,1,2,3,4")
    == ["code", "London price", "London stock", "Leeds price", "Leeds stock"]
}

test "headings may be split over two rows" {
  expect headings_of("ref,London,\n,price,stock\n007,1,2") == ["ref", "price", "stock"]
}

test "only a heading names the code or the pack, even if it's merged down" {
  sheet = parse("Pack,,,\ngroup,code,Price,\n,,London,York\npack,A1,1.50,1.55")
  found = HeadedSheet(sheet).headings
  expect found.map(heading => heading.names_code()) == [false, true, false, false]
  expect not found.any(heading => heading.names_pack())

  unheaded = parse("A1,pack,1.50\nB2,kg,3.00")
  expect not HeadedSheet(unheaded).headings.any(heading => heading.names_pack())
}

// ## Depots' names in the change list

test "a depot's prices are still compared when it's the only depot left" {
  before = parse(",London,Leeds\ncode,price,price\n007,1.50,1.40\n008,3.00,2.90")
  expect lines_between(before, parse(",Leeds\ncode,price\n007,1.50\n008,3.00")) == [
    "column_removed,,,,2,,London price,,",
    "cell_changed,3,2,3,3,007,price,1.40,1.50",
    "cell_changed,4,2,4,3,008,price,2.90,3.00",
  ]
}

test "when a depot whose name spans two columns goes, its prices aren't compared with another's" {
  before = slashed(
    ",London,,York, / code,each,case,each,case / A1,1.50,15.00,1.20,12.00 / B2,3.00,30.00,2.50,25.00"
  )
  after = slashed(",York, / code,each,case / A1,1.30,13.00 / B2,2.60,26.00")
  expect lines_between(before, after) == [
    "column_removed,,,,2,,London each,,",
    "column_removed,,,,3,,London case,,",
    "cell_changed,3,2,3,4,A1,each,1.20,1.30",
    "cell_changed,3,3,3,5,A1,case,12.00,13.00",
    "cell_changed,4,2,4,4,B2,each,2.50,2.60",
    "cell_changed,4,3,4,5,B2,case,25.00,26.00",
  ]
}

test "a lone depot that takes another's place is compared with it" {
  before = slashed(",London, / code,each,case / A1,1.50,15.00")
  expect lines_between(before, slashed(",York, / code,each,case / A1,1.20,12.00")) == [
    "cell_changed,1,2,1,2,,each,London,York",
    "cell_changed,3,2,3,2,A1,each,1.50,1.20",
    "cell_changed,3,3,3,3,A1,case,15.00,12.00",
  ]
}

const depot_names: List<Text> = ["London", "York", "Leeds"]
const depot_fields: List<Text> = ["each", "case", "pallet"]

type FieldCount = Int where 1 <= it <= 3

// One week of a sheet that has the same few prices for each of its depots, in any order.
data Network { is_merged: Bool, others_are_open: [Bool; 2], is_dated: Bool, seed: u64 }

// Returns each price column's depot and field. London is always open.
fn Network.columns(self, field_count: FieldCount) -> List<(Int, Int)> {
  var depots = numbers(0, 3).filter(depot => depot == 0 or @others_are_open[depot - 1])
  var rng = random.new(@seed), columns = List<(Int, Int)>()
  rng.shuffle(edit depots)
  for depot in depots {
    var order = numbers(0, field_count)
    rng.shuffle(edit order)
    for field in order { columns.push((depot, field)) }
  }

  columns
}

// Each price rises to what the next depot charged.
fn Network.sheet(self, week: Size, key: Str, field_count: FieldCount, count: Size) -> Sheet {
  columns = @columns(field_count)
  sheet_by(2 + count, 1 + columns.size, (row, column) => {
    if column == 0 {
      return if row == 0 { "" } else if row == 1 { key } else { "p{row}" }
    }

    (depot, field) = columns[column - 1]
    is_covered = @is_merged and (column - 1) % field_count > 0
    style: DateStyle = if @is_dated { :day_first } else { :undated }
    match row {
      0 => if is_covered { "" } else { depot_names[depot] }
      1 => style.after(depot_fields[field], week)
      else => "{row}{field}.{depot + week}0"
    }
  })
}

test "a column that keeps its heading and its depot, merged or not, is compared with its old one" (
  from: Network,
  to: Network,
  field_count: FieldCount,
) {
  (old_columns, new_columns) = (from.columns(field_count), to.columns(field_count))
  for key in ["code", "ref"] {
    for count in [1, 60] {
      (before, after) =
        (from.sheet(0, key, field_count, count), to.sheet(1, key, field_count, count))
      columns = layout_between(before, after).columns
      for at, column in new_columns {
        own = old_columns.find(column) else continue
        expect columns.source(1 + at) == u32(1 + own)
      }
    }
  }
}

test "a depot's column isn't compared with one that has its heading and no depot" {
  expect column_lines(",York\ncode,price", ",,York\ncode,price,price")
    == ["column_inserted,,2,,,,price,,"]
}

test "a title that changes above repeated headings doesn't hide their new prices" {
  top = each("Week N,,,\ncode,stock,price,price", ",Week N,,\ncode,stock,price,price")
  expect column_lines(top.replace("N", "1"), top.replace("N", "2")).is_empty()
}

test "a depot that repeats a heading keeps its columns when another depot opens" {
  expect column_lines(",London,\ncode,price,price", ",London,,York\ncode,price,price,price")
    == ["column_inserted,,4,,,,York price,,"]
}
