// The server's half of an update: which questions it asks the sender, and in what order.
import ./cells { TooMuchText }
import ./drafts { Batch, Draft }
import ./fingerprints { Recipe, RowFingerprints }
import ./guessing { all_new, guess_columns, guess_rows }
import ./narrowing { Search }
import ./pairing { Layout }
import ./protocol { Answer, Question }
import ./row_keys
import ./sheets { Identity, Rectangle, Row, Shape, Sheet, Checksummed }
import ./wire { BadMessage }
import ./work

const rows_per_question = 65_536

// After this many searches that still leave the whole checksum wrong, every copied cell is fetched.
const max_searches = 2

// ## Guessing

pub fn guess_layout<E>(
  old_sheet: Sheet,
  shape: Shape,
  ask: fn(Question) -> Answer fails E,
) -> Layout {
  if old_sheet.shape.rows == 0 { return all_new(shape) }

  :columns(new_columns) = ask(:columns) else fail BadMessage {}
  if new_columns.size != shape.columns { fail BadMessage {} }

  (columns, recipe) = work.aside(() => guess_columns(old_sheet, new_columns))
  new_rows = ask_for_rows(row_keys.for_new_sheet(recipe, columns), shape.rows, ask)
  Layout { rows: work.aside(() => guess_rows(old_sheet, recipe, new_rows)), columns }
}

fn ask_for_rows<E>(
  recipe: Recipe,
  row_count: Row,
  ask: fn(Question) -> Answer fails E,
) -> RowFingerprints {
  var rows = RowFingerprints {}
  for start in 0..row_count by rows_per_question {
    count = min(rows_per_question, row_count - start)
    :rows(more) = ask(:rows(copy recipe, start, count)) else fail BadMessage {}
    if more.keys.size != count or more.rests.size != count { fail BadMessage {} }

    rows.keys.extend(more.keys)
    rows.rests.extend(more.rests)
  }

  rows
}

// ## Completing

// Fetches what a draft lacks, and corrects what it copied wrongly. Returns none if the sender's own
// cells don't have the checksum that it offered.
pub fn complete<E>(
  edit draft: Draft,
  offer: Identity,
  save: fn(Batch) fails E,
  ask: fn(Question) -> Answer fails E,
) -> Checksummed? {
  claim if succeeds and result is some(found) { found.identity == offer }

  // An honest sender's sheet is never refused, whatever was copied and whatever the searches found.
  claim every sheet: Sheet {
    if succeeds and sheet.has_identity(offer) and draft.is_filled_from(sheet) { result is not none }
  }

  // Inserted rows and columns come first, so that the search has no holes to work around.
  fetch_missing(edit draft, save, ask)
  for _ in 0..max_searches {
    distrust_mismatches(edit draft, ask)
    fetch_missing(edit draft, save, ask)
    if verify(draft, offer) is some(verified) { return verified }
  }

  draft.distrust_all()
  fetch_missing(edit draft, save, ask)
  verify(draft, offer)
}

fn distrust_mismatches<E>(edit draft: Draft, ask: fn(Question) -> Answer fails E) {
  salt = Random.bytes(8).le64(0) else panic("eight bytes were asked for")
  whole = draft.shape.whole()
  var search = Search(whole, differences(draft, [whole], salt, ask)[0])
  loop {
    for rectangle in search.take_found() { draft.distrust(rectangle) }
    probes = search.probes()
    if probes.is_empty() { return }
    search.learn(differences(draft, probes, salt, ask))
  }
}

fn differences<E>(
  draft: Draft,
  rectangles: [Rectangle],
  salt: u64,
  ask: fn(Question) -> Answer fails E,
) -> List<u64> {
  :checksums(theirs) = ask(:checksums(rectangles, salt)) else fail BadMessage {}
  if theirs.size != rectangles.size { fail BadMessage {} }

  work.aside(
    () => List.filled_by(theirs.size, at => theirs[at] -% draft.checksum(rectangles[at], salt))
  )
}

fn fetch_missing<E>(
  edit draft: Draft,
  save: fn(Batch) fails E,
  ask: fn(Question) -> Answer fails E,
) {
  claim if succeeds {
    every index: Int { not draft.lacks(index) }
  }

  claim every index: Int {
    if draft.has_copy(index) { (old draft).has_copy(index) }
  }

  var first_row: Row = 0
  loop {
    invariant draft.lacks_none_between(0, first_row)

    rectangles = work.aside(() => draft.missing_rectangles(first_row, cells.batch_cells))
    first_row = rectangles.first()?.top else return
    batch = ask_for_cells(draft, rectangles, ask)
    draft.fill(batch)
    save(batch)
  }
}

fn ask_for_cells<E>(
  draft: Draft,
  rectangles: [Rectangle],
  ask: fn(Question) -> Answer fails E,
) -> Batch {
  // No cell is asked for that the server has, whether it was received or copied.
  proved require every rectangle in rectangles { draft.lacks_all(rectangle) }

  :cells(received) = ask(:cells(rectangles)) else fail BadMessage {}
  Batch.of(rectangles, received) else fail BadMessage {}
}

fn verify(draft: Draft, offer: Identity) -> Checksummed? {
  claim if succeeds and result is some(found) { found.identity == offer }
  claim every sheet: Sheet {
    if succeeds and sheet.has_identity(offer) and draft.is_all_from(sheet) { result is not none }
  }

  // Wrong copies can make a draft longer than any sheet may be.
  assembled = work.aside(() => Checksummed(draft.assemble())) catch TooMuchText(_) { return none }
  if assembled.identity == offer { assembled } else { none }
}
