import random
import ./catalogs { DateStyle }
import ./lists { changes_between, column_lines, lines_between }
import ./matching { layout_between }
import ./samples { Title, numbers, sources }
import ./sheet_csv { parse }
import ./sheets { Sheet }

test "a date is a day and a month, with or without a year, or three numbers" {
  date = each(
    "8 Jan",
    "Jan 8",
    "08 JANUARY",
    "september 30",
    "31 dec 2027",
    "May 1 2027",
    "2027-01-08",
    "8/1/27",
    " 8  Jan ",
  )
  expect strip("unit price {date}") == "unit price"
  expect strip("unit price\n{date}") == "unit price"
  expect strip(date) == ""
}

test "nothing else is a date" {
  ending = each(
    "",
    "10",
    "2027",
    "Jan",
    "Jan 2027",
    "0 Jan",
    "32 Jan",
    "+8 Jan",
    "8 Janu",
    "8 Sept",
    "8 Jan 202",
    "8Jan",
    "8 Jan net",
    "1/2",
    "1-2-3-4",
    "1--3",
    "a-1-2",
    "8.1.2027",
    "2027-01-08 2027",
    "8 März",
  )
  expect strip("price {ending}") is none
  expect strip("price8 Jan") is none
}

test "only the last date is taken off" {
  expect strip("price 1 Jan to 8 Jan") == "price 1 Jan to"
  expect strip("box of 12 May 8") == "box of 12"
}

test "any heading gets its date taken off again" (heading: Text) {
  expect strip("{heading} 8 Jan") == heading.trim_end()
}

// ## Dated headings in the change list

test "a heading whose date changes doesn't hide the new prices" {
  before = parse("code,price 1 Jan\n007,1.50\n008,2.00")
  expect lines_between(before, parse("code,price 8 Jan\n007,1.60\n008,2.10")) == [
    "cell_changed,1,2,1,2,code,price 8 Jan,price 1 Jan,price 8 Jan",
    "cell_changed,2,2,2,2,007,price 8 Jan,1.50,1.60",
    "cell_changed,3,2,3,2,008,price 8 Jan,2.00,2.10",
  ]
}

test "a depot's dated column isn't taken for another's whose price it now has" {
  before = parse("code,York 2027-01-01,Hull 2027-01-01\n007,1.50,1.60")
  expect lines_between(before, parse("code,York 2027-01-08,Hull 2027-01-08\n007,1.60,1.70")) == [
    "cell_changed,1,2,1,2,code,York 2027-01-08,York 2027-01-01,York 2027-01-08",
    "cell_changed,1,3,1,3,code,Hull 2027-01-08,Hull 2027-01-01,Hull 2027-01-08",
    "cell_changed,2,2,2,2,007,York 2027-01-08,1.50,1.60",
    "cell_changed,2,3,2,3,007,Hull 2027-01-08,1.60,1.70",
  ]
}

test "headings that only their dates tell apart keep their dates" {
  before = parse("code,price 1 Jan,price 8 Jan\n007,1.50,1.60\n008,2.00,2.10")
  expect lines_between(before, parse("code,price 8 Jan,price 15 Jan\n007,1.60,1.70\n008,2.10,2.20"))
    == ["column_removed,,,,2,,price 1 Jan,,", "column_inserted,,3,,,,price 15 Jan,,"]
}

test "a number in a heading isn't a date" {
  before = parse("code,price per 10\n007,1.50\n008,2.00")
  expect lines_between(before, parse("code,price per 100\n007,14.00\n008,19.00"))
    == ["column_removed,,,,2,,price per 10,,", "column_inserted,,2,,,,price per 100,,"]
}

test "a date is no bar under any title, beside any heading, or as the whole heading" {
  top = each(
    "code,DATE",
    "ref,10,York DATE",
    "Week,1\nref,cost DATE",
    ",York,Hull\ncode,price DATE,price DATE",
  )
  expect column_lines(top.replace("DATE", "1 Jan"), top.replace("DATE", "8 Jan")).is_empty()
}

test "beside a heading that's a number, a dated price still outranks its old values" {
  before = parse("ref,10,price 1 Jan\np1,a,1.50\np2,b,2.50\np3,c,3.50")
  after = parse("ref,10,price 8 Jan,was\np1,a,1.60,1.50\np2,b,2.60,2.50\np3,c,3.60,3.50")
  expect sources(layout_between(before, after).columns) == [0, 1, 2, none]
}

test "a depot's dated prices are still compared when it's the only depot left" {
  expect column_lines(",York,Hull\ncode,price 1 Jan,price 1 Jan", ",Hull\ncode,price 8 Jan")
    == ["column_removed,,,,2,,York price 1 Jan,,"]
}

test "a dated column that isn't alone in both sheets isn't paired by its place" {
  title = each("", ",Acme,\n")
  (two, one) = (title + "code,price 1 Jan,price 8 Jan", title + "code,price 15 Jan,stock")
  expect column_lines(two, one).size == 4 and column_lines(one, two).size == 4
}

test "an empty column isn't the one that's headed with just a date" {
  expect lines_between(parse("code,,1 Jan\np1,,1.50"), parse("code,,8 Jan\np1,,1.60"))
    == ["cell_changed,1,3,1,3,code,8 Jan,1 Jan,8 Jan", "cell_changed,2,3,2,3,p1,8 Jan,1.50,1.60"]
}

test "without headings, the first product's date isn't a dated heading" {
  before = each("p1", "pa") + ",salt,1.50,due 1 Jan\np2,oil,3.00,due 1 Jan"
  expect lines_between(parse(before), parse(before.replace("1 Jan", "8 Jan")))
    == ["column_removed,,,,4,,due 1 Jan,,", "column_inserted,,4,,,,due 8 Jan,,"]
}

const dated_fields: List<Text> = ["price", "York", "Hull"]

// Two weeks of a sheet whose columns are shuffled, and have a date in any style. Each column's
// figures all change, to those that the next one had.
data Reissue { styles: [[DateStyle; 2]; 3], has_dated_key: Bool, title: Title, seed: u64 }

fn Reissue.heading(self, field: Int, week: Size) -> Text {
  if field < 3 { return @styles[field][week].after(dated_fields[field], week) }
  if @has_dated_key { DateStyle.day_first.after("ref", week) } else { "code" }
}

fn Reissue.order(self, week: Size) -> List<Int> {
  var order = numbers(0, 3), rng = random.new(@seed +% u64(week))
  rng.shuffle(edit order)
  [3] + order
}

fn Reissue.sheet(self, week: Size, product_count: Size) -> Sheet {
  order = @order(week)
  @title.above(0, order.map(field => @heading(field, week)), product_count, (at, column) => {
    if column == 0 { "p{at + 1}" } else { "{at + 1}.{order[column] + week}0" }
  })
}

test "a column whose heading changes only in its date has every changed cell listed" (
  reissue: Reissue,
) {
  for product_count in [1, 3, 60] {
    (before, after) = (reissue.sheet(0, product_count), reissue.sheet(1, product_count))
    listed = changes_between(before, after)
    expect listed.all(change => change.kind is :cell_changed | :column_moved)

    for column, field in reissue.order(1) {
      old_column = reissue.order(0).find(field) else panic("each week has every field")
      rows = numbers(0, after.shape.rows)
        .filter(row => before.cell(row, old_column) != after.cell(row, column))
      shown = listed.filter(change => change.kind == :cell_changed and change.column == column)
      expect shown.map(change => Int(change.row else panic("a cell has a row"))) == rows
      expect shown.all(change => change.old_column == old_column and change.old_row == change.row)
    }
  }
}
