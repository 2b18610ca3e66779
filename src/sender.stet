// The supplier's half of an update: it answers the server's questions about the new sheet. It
// remembers nothing between them, and never needs the old sheet.
import ./cells { Cells }
import ./protocol { Answer, Question }
import ./sheets { Rectangle, Sheet }
import ./wire { BadMessage }

pub fn answer(sheet: Sheet, question: Question) -> Answer {
  match question {
    :cells(rectangles) => {
      check_rectangles(sheet, rectangles)
      :cells(first_cells(sheet, rectangles))
    }
  }
}

fn check_rectangles(sheet: Sheet, rectangles: [Rectangle]) {
  if not rectangles.all(rectangle => sheet.shape.contains(rectangle)) { fail BadMessage {} }
}

// Returns as many of the rectangles' cells as make one batch.
fn first_cells(sheet: Sheet, rectangles: [Rectangle]) -> Cells {
  var batch = Cells()
  for rectangle in rectangles {
    sheet.shape.each_index(rectangle, index => {
      if batch.is_full_batch() { return }
      batch.push(sheet.cells.at(index)) catch _ { panic("a batch is within the limits") }
    })
  }

  batch
}
