// The matching that a change list is made from: which new rows and columns a reader would say are
// which old ones. Unlike the transfer's guess, it has both whole sheets to go by.
import ./codes
import ./column_matching { ColumnMatcher, both_have_headings, goes_by_headings }
import ./dates { without_date }
import ./guessing
import ./headings { HeadedSheet }
import ./pairing { Layout, Pairing }
import ./row_matching { RowMatcher }
import ./sheets { Sheet }

// Columns are compared row by row, and rows column by column, so it starts from a guess at the
// rows. It makes that guess itself, so the result depends on these two sheets alone, and not on
// what a sender said.
pub fn layout_between(old_sheet: Sheet, new_sheet: Sheet) -> Layout uses nothing {
  guess = guessing.guess_unaided(old_sheet, new_sheet)
  match_sheets(HeadedSheet(old_sheet), HeadedSheet(new_sheet), guess.rows)
}

fn match_sheets(old_sheet: HeadedSheet, new_sheet: HeadedSheet, guessed_rows: Pairing) -> Layout {
  claim if both_have_headings(old_sheet, new_sheet) {
    goes_by_headings(result.columns, old_sheet, new_sheet)
  }

  // Under a heading that names the code, a product is never compared with one that has another.
  claim if codes.find(old_sheet, new_sheet, result.columns) is some(headed) {
    every new_row in 0..result.rows.new_count() {
      if result.rows.source(new_row) is some(old_row) {
        not headed.differ(old_sheet, old_row, new_sheet, new_row)
      }
    }
  }

  column_matcher = ColumnMatcher(old_sheet, new_sheet, guessed_rows)
  columns = column_matcher.match_columns()
  steady = column_matcher.steady_columns(columns)
  matcher = RowMatcher(old_sheet, new_sheet, columns, steady, guessed_rows)
  headed_codes = codes.find(old_sheet, new_sheet, columns)
  var rows = matcher.match_rows(headed_codes)

  // A new date in the key's heading would otherwise make the row of headings a new row.
  if both_have_headings(old_sheet, new_sheet) and has_new_date(old_sheet, new_sheet, columns) {
    rows.join_if_free(old_sheet.heading_row, new_sheet.heading_row)
  }

  if headed_codes is some(headed) { rows = headed.vet(rows, old_sheet, new_sheet) }
  Layout { rows, columns }
}

fn has_new_date(old_sheet: HeadedSheet, new_sheet: HeadedSheet, columns: Pairing) -> Bool {
  (was, now) = (old_sheet.short_headings(), new_sheet.short_headings())
  any new_at in 0..now.size {
    columns.source(new_at) is some(old_at)
      and was[old_at] != now[new_at]
      and without_date(was[old_at]) == without_date(now[new_at])
  }
}
