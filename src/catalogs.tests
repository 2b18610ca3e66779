// Sheets of products and their packs, for the tests of the matching.
import ./samples { Title, numbers }
import ./sheet_csv { parse }
import ./sheets { Sheet }

pub const bag = "007,salt,1kg,1.50"
pub const sack = "007,salt,25kg,20.00"
pub const dearer_sack = "007,salt,25kg,21.00"

pub fn other_products(count: Size = 40) -> List<Text> {
  numbers(100, 100 + count).map(code => "{code},item{code},each,{code}.00")
}

pub fn pack_sheet(
  top: List<Text>,
  below: List<Text> = other_products(),
  pack_heading: Str = "pack",
) -> Sheet {
  parse("code,name,{pack_heading},price\n" + (top + below).join("\n"))
}

pub fn products_in_three_packs() -> List<Text> {
  numbers(0, 60).map(at => "{200 + at / 3},item{200 + at / 3},{at % 3 + 1}kg,{200 + at}.00")
}

// There are few, so that one price often takes on another's old value.
pub type Pounds = Int where 1 <= it <= 4

// One that has no price isn't a product, and has just its name, in the first column.
pub data Entry { code: Text = "", name: Text = "", pack: Text = "", price: Text = "" }

pub fn sheet_of(title: Title, week: Size, headings: Str, entries: [Entry]) -> Sheet {
  names = headings.words().map(name => copy name)
  title.above(week, names, entries.size, (at, column) => {
    entry = entries[at]
    if entry.price.is_empty() {
      return if column == 0 { entry.name } else { "" }
    }

    match names[column] {
      "line" => "{at + 1}"
      "code" | "ref" => entry.code
      "description" => "{entry.name} {entry.pack}"
      "name" => entry.name
      "pack" | "format" => entry.pack
      "price" => entry.price
      else => "the same for all"
    }
  })
}

pub type DateStyle = undated | day_first | month_first | in_full | dashed | slashed

pub fn DateStyle.after(self, heading: Str, week: Size) -> Text {
  day = 1 + 7 * week
  match self {
    :undated => heading
    :day_first => "{heading} {day} Jan"
    :month_first => "{heading} MAY {day} 2027"
    :in_full => "{heading} 0{day} september 2027"
    :dashed => "{heading} 2027-01-0{day}"
    :slashed => "{heading} {day}/1/27"
  }
}
