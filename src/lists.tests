// Change lists for the tests of the matching, made as the server makes them.
import ./changes { Change, ChangeList }
import ./matching { layout_between }
import ./sheet_csv { change_line }
import ./sheets { Sheet }

pub fn changes_between(before: Sheet, after: Sheet) -> List<Change> {
  layout = layout_between(before, after)
  var found = List<Change>()
  ChangeList(before, after, layout).each(change => found.push(change))
  found
}

pub fn lines_between(before: Sheet, after: Sheet) -> List<Text> {
  changes_between(before, after).map(change => copy change_line(change).trim_end())
}
