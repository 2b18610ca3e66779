import ./catalogs { Entry, Pounds, bag, other_products, sheet_of }
import ./lists { lines_between }
import ./matching { layout_between }
import ./samples { Title, sheet_by }
import ./sheet_csv { parse }
import ./sheets { Sheet }

test "a new product doesn't pass for a withdrawn one that had its price" {
  before = parse("code,price\nA1,1.50\nB2,3.00\nC3,4.25")
  expect lines_between(before, parse("code,price\nA1,1.50\nC3,4.25\nZ9,3.00"))
    == ["row_removed,,,3,,B2,,,", "row_inserted,4,,,,Z9,,,"]
}

test "under a heading that names it, a corrected code is a removal and an insertion" {
  before = parse("code,name,price\n007,salt,1.50\n008,oil,2.00")
  expect lines_between(before, parse("code,name,price\n7,salt,1.50\n008,oil,2.00"))
    == ["row_removed,,,2,,007,,,", "row_inserted,2,,,,7,,,"]
}

test "a code that's guessed, filled in or left out is still an edit" {
  (heading, was, now) = each(("ref", "007", "7"), ("code", "", "7"), ("code", "007", ""))
  before = parse("{heading},name,price\n{was},salt,1.50\n008,oil,2.00")
  expect lines_between(before, parse("{heading},name,price\n{now},salt,1.50\n008,oil,2.00"))
    == ["cell_changed,2,1,2,1,{now},{heading},{was},{now}"]
}

test "a code is still an edit if just one of the sheets names it" {
  (was, now) = each(("code", "ref"), ("ref", "code"))
  before = parse("{was},name,pack,price\n{bag}\n" + other_products().join("\n"))
  after = parse("{now},name,pack,price\n7,salt,1kg,1.50\n" + other_products().join("\n"))
  expect lines_between(before, after)
    == ["cell_changed,1,1,1,1,{now},{now},{was},{now}", "cell_changed,2,1,2,1,7,{now},007,7"]
}

test "a title and a heading aren't codes" {
  products = other_products().join("\n")
  before = parse("Week 1,,,\ncode,name,pack,price\n" + products)
  expect lines_between(before, parse("Week 2,,,\nsku,name,pack,price\n" + products))
    == ["cell_changed,1,1,1,1,Week 2,sku,Week 1,Week 2", "cell_changed,2,1,2,1,sku,sku,code,sku"]
}

test "a second column of codes isn't compared with the first" {
  before = parse("code,price\nA1,1.50\nB2,3.00")
  expect lines_between(before, parse("sku,code,price\nB2,A1,1.60\nA1,B2,3.00"))
    == ["column_inserted,,1,,,,sku,,", "cell_changed,2,3,2,2,B2,price,1.50,1.60"]
}

// One week of a sheet whose products are easily confused. A code of 0 is left empty.
type Few = Int where 0 <= it < 8
data Offering { code: Few, name: Pounds, price: Pounds }
type CodeHeading = Int where 0 <= it < 4
data Range { products: [Offering?; 6], code_heading: CodeHeading, is_code_first: Bool }

fn Range.sheet(self, title: Title, week: Size, others: Str, prefix: Str) -> (Sheet, List<Text>) {
  entries = @products.filter_map(listed => listed.map(product => Entry {
    code: if product.code == 0 { "" } else { "{prefix}{product.code}" },
    name: "item{product.name}",
    price: "{product.price}.50",
  }))

  plain =
    sheet_of(title, week, if @is_code_first { "code {others}" } else { "{others} code" }, entries)
  heading = ["code", "SKU", "Item code", "product code"][@code_heading]
  sheet = sheet_by(plain.shape.rows, plain.shape.columns, (row, column) => {
    if plain.cell(row, column) == "code" { heading } else { plain.cell(row, column) }
  })

  (sheet, entries.map(entry => copy entry.code))
}

test "under a heading that names it, a code is compared with itself, and never with another" (
  from: Range,
  to: Range,
  title: Title,
) {
  for others in ["price", "name price", "line name"] {
    // With no prefix, codes may look like line numbers.
    for prefix in ["p", ""] {
      (before, old_codes) = from.sheet(title, 0, others, prefix)
      (after, new_codes) = to.sheet(title, 1, others, prefix)
      (old_top, new_top) = (before.shape.rows - old_codes.size, after.shape.rows - new_codes.size)
      rows = layout_between(before, after).rows
      for at, code in new_codes {
        if code.is_empty() { continue }

        source = rows.source(new_top + at).map(row => row - old_top)
        was = old_codes.get(source else -1) else ""
        is_own = [old_codes, new_codes].all(codes => codes.count(other => other == code) == 1)
        expect was == code or (was.is_empty() and not is_own)
      }
    }
  }
}
