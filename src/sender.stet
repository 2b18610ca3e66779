// The supplier's half of an update: it answers the server's questions about the new sheet. It
// remembers nothing between them, and never needs the old sheet.
import ./cells { Cells }
import ./drafts { Batch }
import ./fingerprints
import ./headings { HeadedSheet }
import ./protocol { Answer, Question }
import ./sheets { Rectangle, Sheet }
import ./wire { BadMessage }

pub fn answer(sheet: Sheet, question: Question) -> Answer {
  claim if succeeds and question is :cells(rectangles) {
    result is :cells(sent) and Batch { rectangles, cells: sent }.is_from(sheet)
  }

  match question {
    :columns => :columns(fingerprints.of_columns(HeadedSheet(sheet)))
    :rows(recipe, start, count) => {
      has_columns = (recipe.key + recipe.rest).all(column => column < sheet.shape.columns)
      if not has_columns or start + count > sheet.shape.rows { fail BadMessage {} }
      :rows(fingerprints.of_rows(sheet, recipe, start, count).shortened())
    }
    :checksums(rectangles, salt) => {
      check_rectangles(sheet, rectangles)
      :checksums(rectangles.map(rectangle => checksum(sheet, rectangle, salt)))
    }
    :cells(rectangles) => {
      check_rectangles(sheet, rectangles)
      :cells(first_cells(sheet, rectangles))
    }
  }
}

fn check_rectangles(sheet: Sheet, rectangles: [Rectangle]) {
  if not rectangles.all(rectangle => sheet.shape.contains(rectangle)) { fail BadMessage {} }
}

fn checksum(sheet: Sheet, rectangle: Rectangle, salt: u64) -> u64 {
  var sum: u64 = 0
  sheet.shape.each_index(rectangle, index => {
    sum +%= fingerprints.hash_in_rectangle(sheet.cells.at(index), index, salt)
  })

  sum
}

// Returns as many of the rectangles' cells as make one batch.
fn first_cells(sheet: Sheet, rectangles: [Rectangle]) -> Cells {
  claim Batch { rectangles, cells: result }.is_from(sheet)

  var batch = Cells()
  for index in sheet.shape.first_indexes(rectangles, cells.batch_cells) {
    if batch.is_full_batch() { break }
    batch.push(sheet.cells.at(index)) catch _ { panic("a batch is within the limits") }
  }

  batch
}
