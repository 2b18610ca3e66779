// The server's half of an update: which questions it asks the sender, and in what order.
import ./cells { TooMuchText }
import ./drafts { Batch, Draft }
import ./protocol { Answer, Question, Refusal }
import ./sheets { Identity, Row, Verified }
import ./wire { BadMessage }
import ./work

// Completes a draft. Returns none if the sender's own cells don't have the checksum that it
// offered.
pub fn complete<E>(
  edit draft: Draft,
  offer: Identity,
  ask: fn(Question) -> Answer fails E,
) -> Verified? {
  fetch_missing(edit draft, ask)
  verify(draft, offer)
}

fn fetch_missing<E>(edit draft: Draft, ask: fn(Question) -> Answer fails E) {
  var first_row: Row = 0
  loop {
    rectangles = draft.missing_rectangles(first_row, cells.batch_cells)
    first_row = rectangles.first()?.top else return
    :cells(received) = ask(:cells(rectangles)) else fail BadMessage {}
    if not 1 <= received.count() <= rectangles.sum(rectangle => rectangle.area()) {
      fail BadMessage {}
    }

    draft.fill(Batch { rectangles, cells: received })
  }
}

fn verify(draft: Draft, offer: Identity) -> Verified? {
  work.aside(() => {
    // Wrong copies can make a draft longer than any sheet may be.
    sheet = draft.assemble() catch TooMuchText(_) { return none }
    sheets.verify(Frozen.of(sheet), offer)
  })
}
