import random
import ./catalogs {
  Entry, Pounds, bag, dearer_sack, other_products, pack_sheet, products_in_three_packs, sack,
  sheet_of,
}
import ./lists { lines_between }
import ./matching { layout_between }
import ./samples { Title, numbers, slashed }
import ./sheet_csv { parse }

// ## Packs that come, go and change

test "a pack that's withdrawn isn't confused with the one that stays" {
  others = other_products(each(0, 3, 40, 20_000))
  expect lines_between(pack_sheet([bag, sack], others), pack_sheet([dearer_sack], others))
    == ["row_removed,,,2,,007,,,", "cell_changed,2,4,3,4,007,price,20.00,21.00"]
}

test "a new pack is listed as inserted" {
  after = pack_sheet([bag, "007,salt,5kg,6.00", dearer_sack])
  expect lines_between(pack_sheet([bag, sack]), after)
    == ["row_inserted,3,,,,007,,,", "cell_changed,4,4,3,4,007,price,20.00,21.00"]
}

test "a pack that moves is compared with its own old price" {
  after = pack_sheet([dearer_sack], other_products() + ["007,salt,1kg,1.60"])
  expect lines_between(pack_sheet([bag, sack]), after) == [
    "row_moved,43,,2,,007,,,",
    "cell_changed,2,4,3,4,007,price,20.00,21.00",
    "cell_changed,43,4,2,4,007,price,1.50,1.60",
  ]
}

test "a row that only its price tells from another can change that price" {
  var others = other_products(each(1, 3, 40))
  before = pack_sheet([bag, "007,salt,1kg,1.40"], others)
  others[0] = "100,item100,each,99.00"
  expect lines_between(before, pack_sheet([bag, "007,salt,1kg,1.45"], others))
    == ["cell_changed,3,4,3,4,007,price,1.40,1.45", "cell_changed,4,4,4,4,100,price,100.00,99.00"]
}

test "a renamed pack isn't confused with a new one that has its old name" {
  heading = each("pack", "format")
  after = pack_sheet([bag, "007,salt,5kg,6.00", "007,rock salt,25kg,21.00"], pack_heading: heading)
  expect lines_between(pack_sheet([bag, sack], pack_heading: heading), after) == [
    "row_inserted,3,,,,007,,,",
    "cell_changed,4,2,3,2,007,name,salt,rock salt",
    "cell_changed,4,4,3,4,007,price,20.00,21.00",
  ]
}

test "a repriced pack isn't confused with a new one that has its old price" {
  heading = each("pack", "format")
  after = pack_sheet([bag, "007,salt,900g,1.40", "007,salt,1kg,1.45"], pack_heading: heading)
  expect lines_between(pack_sheet([bag, "007,salt,1kg,1.40"], pack_heading: heading), after)
    == ["row_inserted,3,,,,007,,,", "cell_changed,4,4,3,4,007,price,1.40,1.45"]
}

test "a pack that takes another's price isn't confused with it, even if prices come first" {
  before = parse("code,price,size\n007,1.50,1kg\n007,1.40,900g")
  expect lines_between(before, parse("code,price,size\n007,1.60,1kg\n007,1.50,900g"))
    == ["cell_changed,2,2,2,2,007,price,1.50,1.60", "cell_changed,3,2,3,2,007,price,1.40,1.50"]
}

test "where packs are usual, a new one isn't compared with one that was withdrawn" {
  others = products_in_three_packs()
  expect lines_between(
    pack_sheet([bag, sack], others),
    pack_sheet(["007,salt,5kg,6.00", sack], others),
  ) == ["row_removed,,,2,,007,,,", "row_inserted,2,,,,007,,,"]
}

fn packs_with_their_own_names() -> List<Text> {
  numbers(0, 9).map(at => "{200 + at / 3},item{at},{at % 3 + 1}kg,{200 + at}.00")
}

test "a pack whose name says its size can be renamed and repriced" {
  others = packs_with_their_own_names()
  before = pack_sheet(["007,salt bag,1kg,1.50", "007,salt sack,25kg,20.00"], others)
  expect lines_between(before, pack_sheet(["007,rock salt sack,25kg,21.00"], others)) == [
    "row_removed,,,2,,007,,,",
    "cell_changed,2,2,3,2,007,name,salt sack,rock salt sack",
    "cell_changed,2,4,3,4,007,price,20.00,21.00",
  ]
}

test "a pack is found even when most of the products are replaced" {
  replacements = numbers(100, 140).map(code => "{code + 500},other{code},each,{code}.00")
  lines = lines_between(pack_sheet([bag, sack]), pack_sheet([dearer_sack], replacements))
  expect lines.filter(line => line.contains(",007,"))
    == ["row_removed,,,2,,007,,,", "cell_changed,2,4,3,4,007,price,20.00,21.00"]
}

test "a pack that was listed twice can be renamed" {
  others = packs_with_their_own_names()
  expect lines_between(
    pack_sheet([bag, bag], others),
    pack_sheet(["007,sea salt,1kg,1.50"], others),
  ) == ["row_removed,,,3,,007,,,", "cell_changed,2,2,2,2,007,name,salt,sea salt"]
}

test "a pack that takes another's name is still compared with its own old row" {
  before = pack_sheet([bag, "007,salt sack,25kg,20.00"])
  expect lines_between(before, pack_sheet([dearer_sack])) == [
    "row_removed,,,2,,007,,,",
    "cell_changed,2,2,3,2,007,name,salt sack,salt",
    "cell_changed,2,4,3,4,007,price,20.00,21.00",
  ]
}

// ## Rows that little tells apart

test "rows of one code and pack are told apart by the leftmost cell that was kept" {
  before = parse("code,pack,origin,grade,price\n007,1kg,fr,a,1.50\n007,1kg,es,b,1.40")
  expect lines_between(before, parse("code,pack,origin,grade,price\n007,1kg,es,a,1.50")) == [
    "row_removed,,,2,,007,,,",
    "cell_changed,2,4,3,4,007,grade,b,a",
    "cell_changed,2,5,3,5,007,price,1.40,1.50",
  ]
}

test "sizes that look like prices are told apart under the heading pack" {
  before = slashed("code,pack,stock,price / W1,0.75,in,9.00 / W1,1.50,out,17.00")
  after = slashed("code,pack,stock,price / W1,0.75,out,9.00 / W1,1.50,in,17.00")
  expect lines_between(before, after)
    == ["cell_changed,2,3,2,3,W1,stock,in,out", "cell_changed,3,3,3,3,W1,stock,out,in"]
}

test "rows that nothing tells apart stay with their neighbors" {
  others = other_products()
  before = pack_sheet([",,,", sack], others + [",,,", sack])
  expect lines_between(before, pack_sheet([], others + [",,,", dearer_sack])) == [
    "row_removed,,,2,,,,,",
    "row_removed,,,3,,007,,,",
    "cell_changed,43,4,45,4,007,price,20.00,21.00",
  ]
}

// ## Drawn catalogs

// What a pack costs in one week, if it's listed.
data Listing { prices: [Pounds?; 2] }
data Product { packs: [Listing; 4], is_renamed: Bool }

// Only their prices can tell the first and the last apart.
const pack_names: List<Text> = ["1kg", "5kg", "25kg", "1kg"]

// Two weeks of a supplier's sheet. Beside the products that have packs, it has some plain ones.
data Catalog {
  products: [Product; 3],
  plain_have_packs: Bool,
  plain_are_repriced: Bool,
  has_blank_row: Bool,
  has_footnote: Bool,
  title: Title,
  seed: u64,
}

fn Catalog.entries(self, week: Size, plain_count: Size) -> List<Entry> {
  var entries = numbers(100, 100 + plain_count).map(code => Entry {
    code: "p{code}",
    name: "item{code}",
    pack: if @plain_have_packs { "each" } else { "" },
    price: "{if @plain_are_repriced { code + week } else { code }}.00",
  })

  for code, product in @products {
    name = if product.is_renamed { "salt {code} of week {week}" } else { "salt {code}" }
    for at, listing in product.packs {
      price = listing.prices[week] else continue
      entries.push(Entry { code: "p{code}", name, pack: pack_names[at], price: "{price}.50" })
    }
  }

  var rng = random.new(@seed +% u64(week))
  if @has_blank_row { entries.push(Entry {}) }
  rng.shuffle(edit entries)
  if @has_footnote { entries.push(Entry { name: "Prices exclude VAT" }) }
  entries
}

// Under the headings `ref` and `format`, codes and packs have to be recognized by their values.
const layouts: List<Text> = [
  "ref name format price",
  "ref format price",
  "ref name price format",
  "price ref name format",
  "price code name pack",
  "line depot ref name format price",
  "code name pack price",
  "code description pack price",
  "line pack name code price",
  "code name price pack",
]

fn Entry.is_same_pack(self, other: Entry) -> Bool { @code == other.code and @pack == other.pack }

fn Catalog.expect_own_old_rows(self, headings: Str, plain_count: Size) {
  (old_entries, new_entries) = (@entries(0, plain_count), @entries(1, plain_count))
  before = sheet_of(@title, 0, headings, old_entries)
  after = sheet_of(@title, 1, headings, new_entries)
  top = before.shape.rows - old_entries.size
  rows = layout_between(before, after).rows
  for new_at, entry in new_entries {
    if entry.price.is_empty() { continue }

    source = rows.source(top + new_at).map(row => copy old_entries[row - top])
    had_pack = old_entries.count(other => other.is_same_pack(entry))
    if had_pack >= new_entries.count(other => other.is_same_pack(entry)) {
      expect source is some(was) and was.is_same_pack(entry)
    }

    had_code = old_entries.count(other => other.code == entry.code)
    if had_code == 1 and new_entries.count(other => other.code == entry.code) == 1 {
      expect source is some(was) and was.code == entry.code
    }
  }
}

test "a row that keeps its code and its pack, or a code of its own, is compared with its old row" (
  catalog: Catalog,
) {
  for headings in layouts {
    for plain_count in [0, 3, 150] { catalog.expect_own_old_rows(headings, plain_count) }
  }

  // Where the pack comes first, it takes many products to show which column is the code.
  catalog.expect_own_old_rows("line depot format ref name price", 150)
}
