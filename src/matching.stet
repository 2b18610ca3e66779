// The matching that a change list is made from: which new rows and columns a reader would say are
// which old ones. Unlike the transfer's guess, it has both whole sheets to go by.
import ./codes
import ./column_matching { ColumnMatcher, goes_by_headings }
import ./guessing
import ./headings { HeadedSheet, both_have_headings }
import ./pairing { Layout }
import ./row_matching { RowMatcher }
import ./sheets { Sheet }

// Columns are compared row by row, and rows column by column, so it starts from a guess at the
// rows. It makes that guess itself, so the result depends on these two sheets alone, and not on
// what a sender said.
pub fn layout_between(old_sheet: Sheet, new_sheet: Sheet) -> Layout uses nothing {
  spec before = HeadedSheet(old_sheet)
  spec after = HeadedSheet(new_sheet)

  claim if both_have_headings(before, after) { goes_by_headings(result.columns, before, after) }

  // Under a heading that names the code, a product is never compared with one that has another.
  claim if codes.find_headed(before, after, result.columns) is some(headed) {
    every new_row in 0..result.rows.new_count() {
      if result.rows.source(new_row) is some(old_row) {
        not headed.differ(before, old_row, after, new_row)
      }
    }
  }

  guessed_rows = guessing.guess_unaided(old_sheet, new_sheet).rows
  (was, now) = (HeadedSheet(old_sheet), HeadedSheet(new_sheet))
  column_matcher = ColumnMatcher(was, now, guessed_rows)
  columns = column_matcher.match_columns()
  steady = column_matcher.steady_columns(columns)
  Layout { rows: RowMatcher(was, now, columns, steady, guessed_rows).match_rows(), columns }
}
