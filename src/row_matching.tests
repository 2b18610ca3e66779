import random
import ./catalogs {
  Entry, bag, other_products, pack_sheet, products_in_three_packs, sack, sheet_of,
}
import ./changes { Kind }
import ./lists { changes_between, lines_between }
import ./matching { layout_between }
import ./samples { Title, numbers, sources }
import ./sheet_csv { parse }

// ## What a product is known by

test "a product whose code is its own can change both its pack and its price" {
  var others = other_products(each(1, 3, 40))
  before = pack_sheet([bag, sack], others)
  others[0] = "100,item100,box,99.00"
  expect lines_between(before, pack_sheet([bag, sack], others))
    == ["cell_changed,4,3,4,3,100,pack,each,box", "cell_changed,4,4,4,4,100,price,100.00,99.00"]
}

test "a product is known by its own code, however many packs the others have" {
  others = each(
    products_in_three_packs(),
    other_products() + numbers(1, 2_000).map(grams => "007,salt,{grams}g,{grams}.00"),
  )
  expect lines_between(
    pack_sheet(["008,oil,1l,3.00"], others),
    pack_sheet(["008,oil,2l,5.00"], others),
  ) == ["cell_changed,2,3,2,3,008,pack,1l,2l", "cell_changed,2,4,2,4,008,price,3.00,5.00"]
}

test "a product that's listed twice doesn't make the others known by their prices" {
  twice: List<Text> = [bag, "007,salt,1kg,1.40"]
  before = pack_sheet(twice, ["100,oil,each,5.00", "101,tea,each,6.00"])
  expect lines_between(before, pack_sheet(twice, ["100,oil,each,6.00", "101,tea,each,5.00"]))
    == ["cell_changed,4,4,4,4,100,price,5.00,6.00", "cell_changed,5,4,5,4,101,price,6.00,5.00"]
}

test "codes that count up from 1 aren't taken for line numbers when one is listed twice" {
  before = parse("ref,pack,price\n1,1kg,1.50\n1,25kg,20.00\n2,1kg,3.00\n3,1kg,4.00")
  after = parse("ref,pack,price\n1,25kg,1.50\n2,1kg,3.00\n3,1kg,4.00")
  expect lines_between(before, after)
    == ["row_removed,,,2,,1,,,", "cell_changed,2,3,3,3,1,price,20.00,1.50"]
}

test "line numbers are recognized on a sheet that's half titles" {
  top = "Acme,,\nWeek 1,,\n,,\n,,\nline,ref,price\n"
  before = parse(top + "1,007,1.50\n2,008,3.00\n3,009,4.00")
  after = parse(top + "1,009,4.10\n2,007,1.60\n3,008,3.10")
  expect sources(layout_between(before, after).rows)[5..] == [7, 5, 6]
}

test "a note at the foot of the sheet doesn't make its line numbers pass for codes" {
  (top, foot) = ("line,ref,price\n", "\nPrices exclude VAT,,")
  before = parse(top + "1,p7,1.50\n2,p8,3.00\n3,p9,4.00" + foot)
  after = parse(top + "1,p8,3.00\n2,p9,4.00" + foot)
  expect sources(layout_between(before, after).rows) == [0, 2, 3, 4]
}

test "prices in the first column, or in whole pence, don't pass for codes" {
  (low, high) = each(("1.50", "3.00"), ("150", "300"))
  before = parse("price,ref\n{low},p7\n{high},p8")
  expect lines_between(before, parse("price,ref\n{high},p7\n{low},p8")) == [
    "cell_changed,2,1,2,1,{high},price,{low},{high}",
    "cell_changed,3,1,3,1,{low},price,{high},{low}",
  ]
}

test "a date that changes in every row doesn't hide the products" {
  before = parse("Acme,,\n,,\ndate,ref,price\n1 May,007,1.50\n1 May,008,3.00")
  after = parse("Acme,,\n,,\ndate,ref,price\n8 May,008,3.00\n8 May,007,1.60")
  expect lines_between(before, after) == [
    "row_moved,4,,5,,8 May,,,",
    "cell_changed,4,1,5,1,8 May,date,1 May,8 May",
    "cell_changed,5,1,4,1,8 May,date,1 May,8 May",
    "cell_changed,5,3,4,3,8 May,price,1.50,1.60",
  ]
}

// ## Products that come and go

test "a new product isn't compared with a withdrawn one that had its pack" {
  expect lines_between(
    pack_sheet([bag, sack], ["100,oil,5l,9.00"]),
    pack_sheet([bag, sack], ["101,vinegar,5l,4.00"]),
  ) == ["row_removed,,,4,,100,,,", "row_inserted,4,,,,101,,,"]
}

test "a new product isn't compared with a withdrawn one that had its name and its price" {
  others = products_in_three_packs()
  before = pack_sheet(["100,oil,1l,9.00"], others)
  expect lines_between(before, pack_sheet(["101,oil,5l,9.00"], others))
    == ["row_removed,,,2,,100,,,", "row_inserted,2,,,,101,,,"]
}

test "products that have no code aren't taken for packs of one product" {
  uncoded: List<Text> = [",figs,box,4.00", ",kale,bunch,1.00", ",leeks,1kg,2.00", ",mint,pot,1.20"]
  before = pack_sheet(uncoded + [",pears,tray,3.00"])
  expect lines_between(before, pack_sheet(uncoded + [",plums,tray,5.00"]))
    == ["row_removed,,,6,,,,,", "row_inserted,6,,,,,,,"]
}

test "when a supplier replaces its range, the old products aren't compared with the new" {
  replacements = numbers(600, 640).map(code => "{code},other{code},each,{code}.00")
  listed = changes_between(pack_sheet([]), pack_sheet([], replacements))
  expect listed.map(change => change.kind)
    == List.filled(40, Kind.row_removed) + List.filled(40, Kind.row_inserted)
}

test "two products aren't the same just because neither has a code" {
  expect lines_between(pack_sheet([",pears,tray,3.00"]), pack_sheet([",lobster,each,45.00"]))
    == ["row_removed,,,2,,,,,", "row_inserted,2,,,,,,,"]
}

test "stock levels that happen to match don't make new products the old ones" {
  before = numbers(0, 30).map(at => "p{at},{at}.50,{60 - at}\n").join("")
  after = numbers(30, 60).map(at => "p{at},{at}.50,{110 - at}\n").join("")
  top = "code,price,stock\n"
  listed = changes_between(parse(top + before), parse(top + after))
  expect listed.count(change => change.kind == :row_removed) == 30
}

table Turnover   | percent: Int {
  slight         | 5
  half           | 50
  three_quarters | 75
  most           | 90
  total          | 100
}

// Two weeks of a shuffled sheet, between which some of the products are replaced.
data Season {
  turnover: Turnover,
  has_two_packs: Bool,
  has_uncoded: Bool,
  is_repriced: Bool,
  title: Title,
  seed: u64,
}

fn Season.entries(self, week: Size) -> List<Entry> {
  first = 1_000 + week * @turnover.percent
  var entries = List<Entry>()
  for product in first..first + 100 {
    for size in 1..=1 + Int(@has_two_packs) {
      entries.push(Entry {
        code: if @has_uncoded and product % 50 == 0 { "" } else { "p{product}" },
        name: "item{product}",
        pack: if product % 100 == 1 { "{size} drums" } else { "{size}kg" },
        price: "{product * 2 + size}.{if @is_repriced { week } else { 0 }}0",
      })
    }
  }

  var rng = random.new(@seed +% u64(week))
  rng.shuffle(edit entries)
  entries
}

test "however many products are replaced, just those that stay are compared" (season: Season) {
  (old_entries, new_entries) = (season.entries(0), season.entries(1))
  for headings in [
    "code name pack price",
    "ref name format price",
    "name pack code price",
    "line depot code name pack price",
  ] {
    before = sheet_of(season.title, 0, headings, old_entries)
    after = sheet_of(season.title, 1, headings, new_entries)
    top = before.shape.rows - old_entries.size
    rows = layout_between(before, after).rows
    for at, entry in new_entries {
      own = old_entries.find_where(other => other.name == entry.name and other.pack == entry.pack)
      expect rows.source(top + at).map(row => row - top) == own
    }
  }
}
