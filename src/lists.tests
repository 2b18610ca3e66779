// Change lists for the tests of the matching, made as the server makes them.
import ./changes { Change, ChangeList }
import ./matching { layout_between }
import ./samples { numbers }
import ./sheet_csv { change_line, parse }
import ./sheets { Sheet }

pub fn changes_between(before: Sheet, after: Sheet) -> List<Change> {
  layout = layout_between(before, after)
  var found = List<Change>()
  ChangeList(before, after, layout).each(change => found.push(change))
  found
}

pub fn lines_between(before: Sheet, after: Sheet) -> List<Text> {
  changes_between(before, after).map(change => copy change_line(change).trim_end())
}

// Works out where each row or column came from, as a reader of the list would. `listed` has the old
// and new positions in the list, and the others keep their order.
pub fn origins(listed: [(Int?, Int?)], old_count: Size) -> List<Int?> {
  var order = List<Int?>()
  for old_at in 0..old_count {
    if not listed.any(entry => entry.0 == old_at) { order.push(old_at) }
  }

  for (old_at, new_at) in listed {
    if new_at is some(at) { order.insert(at, old_at) }
  }

  order
}

fn two_products_under(top: Str, week: Size) -> Sheet {
  width = parse(top).shape.columns
  rows = [1, 2].map(row => "p{row}" + numbers(1, width).map(at => ",{week}{at}.{row}0").join(""))
  parse(top + "\n" + rows.join("\n"))
}

// Returns the lines about columns, when all the figures change under these headings.
pub fn column_lines(old_top: Str, new_top: Str) -> List<Text> {
  (before, after) = (two_products_under(old_top, 1), two_products_under(new_top, 2))
  lines_between(before, after).filter(line => line.starts_with("column"))
}
