import ./guessing { guess_unaided }
import ./lists { lines_between }
import ./samples { numbers, price_sheet, sources }
import ./sheet_csv { parse }

test "columns that were mistaken for each other are listed as a move, and not as edits" {
  before = parse("a,1,1\nb,0,1\nc,1,0\nd,0,1")
  after = parse("a,1,1\nb,1,0\nc,0,1\nd,1,0")
  expect sources(guess_unaided(before, after).columns) == [0, 1, 2]
  expect lines_between(before, after) == ["column_moved,,2,,3,,1,,"]
}

test "a new column that was mistaken for a removed one is listed as new" {
  before = price_sheet("code organic", numbers(0, 200))
  after = price_sheet("code vegan", numbers(0, 200))
  expect sources(guess_unaided(before, after).columns) == [0, 1]
  expect lines_between(before, after)
    == ["column_removed,,,,2,,organic,,", "column_inserted,,2,,,,vegan,,"]
}
