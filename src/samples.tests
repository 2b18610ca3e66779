// Sheets for the other tests.
import splitmix
import ./cells { Cells }
import ./pairing { Pairing }
import ./sheet_csv { parse }
import ./sheets { Shape, Sheet }

pub fn sheet_by(rows: Size, columns: Size, cell: fn(Size, Size) -> Text) -> Sheet {
  if rows == 0 or columns == 0 { return Sheet.empty() }

  var all_cells = Cells()
  for row in 0..rows {
    for column in 0..columns { all_cells.push(cell(row, column)) }
  }

  Sheet { shape: Shape { rows, columns }, cells: all_cells }
}

// A spaced slash separates rows.
pub fn slashed(text: Str) -> Sheet { parse(text.replace(" / ", "\n")) }

pub fn numbers(start: Int, end: Int) -> List<Int> { List.filled_by(end - start, i => start + i) }

// A sheet with these headings, and a row for each product. Those in `repriced` have another price.
pub fn price_sheet(headings: Str, products: [Int], repriced: [Int] = []) -> Sheet {
  names = headings.words().list()
  sheet_by(products.size + 1, names.size, (row, column) => {
    if row == 0 { return names[column] }

    product = products[row - 1]
    noise = Int(splitmix.mix(u64(product + 1)) >> 40)
    match names[column] {
      "line" => "{row}"
      "code" => product.zero_pad(6)
      "family" => "family {product / 4}"
      "depot" => "depot {product % 4}"
      "organic" => "{noise % 2}"
      "vegan" => "{noise / 2 % 2}"
      "price" if repriced.has(product) => "{noise}.99"
      "price" | "was" => "{noise}.00"
      else => "{names[column]} of {product}"
    }
  })
}

// A title stays where it is, whichever columns are below it.
pub type Title = untitled | fixed | dated | spaced | centered | cornered | labeled

// Returns a sheet that has this title, the headings, and `count` products, which count from 0.
pub fn Title.above(
  self,
  week: Size,
  headings: [Text],
  count: Size,
  cell: fn(Size, Size) -> Text,
) -> Sheet {
  top = @rows(week, headings.size) + [copy headings]
  sheet_by(top.size + count, headings.size, (row, column) => {
    if row < top.size { top[row][column] } else { cell(row - top.size, column) }
  })
}

// A title that filled its row would look just like headings, so these all leave a gap.
fn Title.rows(self, week: Size, width: Size) -> List<List<Text>> {
  (name, date) = ("Acme's prices", "Week {week}")
  match self {
    :untitled => []
    :dated => [title_row(width, [(0, date)])]
    :spaced => ["", name, date, ""].map(line => title_row(width, [(0, line)]))
    :centered => [title_row(width, [(width / 2, name)])]
    :cornered if width > 2 => [title_row(width, [(0, name), (width - 1, date)])]
    :labeled if width > 2 => [
      title_row(width, [(0, "From:"), (1, name)]),
      title_row(width, [(0, "For:"), (1, date)]),
    ]
    :fixed | :cornered | :labeled => [title_row(width, [(0, name)])]
  }
}

fn title_row(width: Size, filled: [(Int, Text)]) -> List<Text> {
  var row = List<Text>.filled(width, "")
  for (column, text) in filled { row[column] = text }
  row
}

pub fn sources(pairing: Pairing) -> List<u32?> {
  List.filled_by(pairing.new_count(), at => pairing.source(at))
}

pub fn any_pairing(old_count: Size, new_count: Size, pairs: [(u8, u8)]) -> Pairing {
  var paired = Pairing(old_count, new_count)
  if old_count > 0 and new_count > 0 {
    for (from, to) in pairs { paired.join_if_free(from % old_count, to % new_count) }
  }

  paired
}

// A small sheet of values that are easily confused, so that its rows and columns often look alike.
pub data Confusing { columns: Width, values: List<Lookalike> }
pub type Width = Int where 1 <= it <= 4
pub type Lookalike = Int where 0 <= it < 6

const lookalikes: List<Text> = ["", "0", "00", "7", "007", " "]

pub fn Confusing.sheet(self) -> Sheet {
  sheet_by(
    @values.size / @columns,
    @columns,
    (row, column) => lookalikes[@values[row * @columns + column]],
  )
}
