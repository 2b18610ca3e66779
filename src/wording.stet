// What a cell's text looks like by itself: a number, a code, or a heading that the program knows.
import ./dates

// Values alone can't always tell codes with several packs from families of products, or from names.
pub const code_headings: List<Text> = ["code", "item code", "product code", "sku"]
pub const pack_headings: List<Text> = ["pack", "pack size"]
const price_headings: List<Text> = ["price", "cost"]
pub const known_headings: List<Text> = code_headings + pack_headings + price_headings

pub fn mentions_price(heading: Str) -> Bool {
  heading.words().any(word => is_one_of(word, price_headings))
}

pub fn is_one_of(text: Str, headings: [Text]) -> Bool {
  headings.any(heading => text.trim().equals_no_case_ascii(heading))
}

// It looks at the start first, since a cell can be long.
pub fn is_price(cell: Str) -> Bool {
  price_headings.any(heading => cell.trim_start().bytes.starts_with_no_case_ascii(heading))
    and is_one_of(dates.strip(cell) else cell, price_headings)
}

// A price counts even if it has its currency beside it.
pub fn is_number(cell: Str) -> Bool {
  cell.to_float() is not none or cell.words().any(word => has_two_decimals(word))
}

pub fn has_two_decimals(text: Str) -> Bool {
  text.bytes.last_items(3) is ['.' | ',', '0'..='9', '0'..='9']
}

pub fn looks_like_code(cell: Str) -> Bool { not cell.trim().has(' ') and has_digit(cell) }

// A heading's date doesn't count.
pub fn has_digit(cell: Str) -> Bool {
  (dates.strip(cell) else cell).bytes.any(byte => byte.is_digit())
}
