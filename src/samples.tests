// Sheets for the other tests.
import splitmix
import ./cells { Cells }
import ./pairing { Pairing }
import ./sheets { Shape, Sheet }

pub fn sheet_by(rows: Size, columns: Size, cell: fn(Size, Size) -> Text) -> Sheet {
  if rows == 0 or columns == 0 { return Sheet.empty() }

  var all_cells = Cells()
  for row in 0..rows {
    for column in 0..columns { all_cells.push(cell(row, column)) }
  }

  Sheet { shape: Shape { rows, columns }, cells: all_cells }
}

pub fn numbers(start: Int, end: Int) -> List<Int> { List.filled_by(end - start, i => start + i) }

// A sheet with these headings, and a row for each product. Those in `repriced` have another price.
pub fn price_sheet(headings: Str, products: [Int], repriced: [Int] = []) -> Sheet {
  names = headings.words().list()
  sheet_by(products.size + 1, names.size, (row, column) => {
    if row == 0 { return names[column] }

    product = products[row - 1]
    noise = Int(splitmix.mix(u64(product + 1)) >> 40)
    match names[column] {
      "line" => "{row}"
      "code" => product.zero_pad(6)
      "family" => "family {product / 4}"
      "depot" => "depot {product % 4}"
      "organic" => "{noise % 2}"
      "vegan" => "{noise / 2 % 2}"
      "price" if repriced.has(product) => "{noise}.99"
      "price" | "was" => "{noise}.00"
      else => "{names[column]} of {product}"
    }
  })
}

pub fn sources(pairing: Pairing) -> List<u32?> {
  List.filled_by(pairing.new_count(), at => pairing.source(at))
}

pub fn any_pairing(old_count: Size, new_count: Size, pairs: [(u8, u8)]) -> Pairing {
  var paired = Pairing(old_count, new_count)
  if old_count > 0 and new_count > 0 {
    for (from, to) in pairs { paired.join_if_free(from % old_count, to % new_count) }
  }

  paired
}

// A small sheet of values that are easily confused, so that its rows and columns often look alike.
pub data Confusing { columns: Width, values: List<Lookalike> }
pub type Width = Int where 1 <= it <= 4
pub type Lookalike = Int where 0 <= it < 6

const lookalikes: List<Text> = ["", "0", "00", "7", "007", " "]

pub fn Confusing.sheet(self) -> Sheet {
  sheet_by(
    @values.size / @columns,
    @columns,
    (row, column) => lookalikes[@values[row * @columns + column]],
  )
}
