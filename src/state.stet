// What the server saves, and the rules that every change to it has to follow.
//
// A sheet is too large to save in one change. So its pages are staged under the next version, where
// no reader looks, and one small change then publishes that version.
part versions

import server/saved_state
import server/store
import ./cells { Cells, same_cells_are_equal }
import ./drafts { Batch }
import ./pairing { Layout }
import ./patches { Outline, Patch, Piece, Trail }
import ./points { Point }
import ./protocol {
  Edition, KeptVersion, NoVersion, NotKept, Period, Refusal, Span, Version, VersionOrZero,
  is_in_order,
}
import ./retention
import ./sheets { Identity, Sheet, Checksummed }

// A sheet's name and one of its versions.
type EditionKey = (Text, Int)

// The same, and a page's number.
type PageKey = (Text, Int, Int)

// Servers that kept only two versions saved no time.
data Published { identity: Identity, time: Moment? = none }
data Page { cells: Cells }

// A sheet's unfinished update, and the one connection that may carry it on.
data Upload { offer: Identity, ticket_id: Text }

// The right to work on an update. It lasts until that sheet's next offer.
pub type Ticket { pub readonly name: Text, pub readonly version: Int, id: Text }

pub type State {
  editions: store.Table<EditionKey, Published> = store.Table(),
  pages: store.Table<PageKey, Page> = store.Table(),
  uploads: store.Table<Text, Upload> = store.Table(),

  // How the current version's rows and columns match those of the one before, and an upload's
  // guess.
  layouts: store.Table<EditionKey, Layout> = store.Table(),

  // An earlier version that has an outline is kept as a patch, and has pieces in place of pages.
  outlines: store.Table<EditionKey, Outline> = store.Table(),
  pieces: store.Table<PageKey, Piece> = store.Table(),

  // When each version that has gone was published, so that a time still leads to its number.
  dropped_times: store.Table<EditionKey, Moment> = store.Table(),

  // What each upload has received, in order.
  batches: store.Table<(Text, Int), Batch> = store.Table(),
}

pub State is store.Tables

pub const database = saved_state.Database<State>.new()

pub State is saved_state.Stored {
  fn rules(before: State, after: State, edit tx: saved_state.Tx) {
    were_offered = after.editions.all_changes(
      before.editions,
      ((name, _), _, edition) => edition is none
        or edition?.identity == before.uploads.get(name)?.offer,
    )
    tx.guard_rule("only the sheet that's on offer is published", were_offered)

    pages_are_fixed = after.pages.all_changes(
      before.pages,
      ((name, version, _), _, now) => not after.editions.has((name, version))
        or (now is none and after.outlines.has((name, version))),
    )
    tx.guard_rule("a published edition's pages stay until it has a patch", pages_are_fixed)

    pieces_are_fixed = after.pieces.all_changes(
      before.pieces,
      ((name, version, _), _, _) => not after.outlines.has((name, version)),
    )
    outlines_are_fixed = after.outlines.all_changes(
      before.outlines,
      (key, was, _) => was is none or not after.editions.has(key),
    )
    tx.guard_rule("an edition's patch never changes", pieces_are_fixed and outlines_are_fixed)

    only_oldest_go = after.editions.all_changes(
      before.editions,
      (key, was, now) => was is none or (now is none and after.may_lack(key, before)),
    )
    tx.guard_rule("only the oldest editions go, as another is published", only_oldest_go)

    proved require after.keeps_last_two(before)
    proved require after.new_editions_match_pages(before)
  }
}

// Whether an edition may have gone in the change from `before`.
fn State.may_lack(self, key: EditionKey, before: State) -> Bool {
  (name, version) = key
  newest = @editions.all().under(name).reversed().limit(1).keys().first()?.1 else return false
  version <= newest - 2
    and not before.editions.has((name, newest))
    and not @editions.has((name, version - 1))
}

// An edition stays as it is, until one that's at least two later is published.
spec fn State.keeps_last_two(self, before: State) -> Bool {
  every key: EditionKey {
    if before.editions.row(key) is some(edition) and @editions.row(key) != edition {
      @editions.row(key) is none and any later: Int {
        later >= key.1 + 2
          and @editions.row((key.0, later)) is not none
          and before.editions.row((key.0, later)) is none
      }
    }
  }
}

// A new edition's pages, which are what readers get, are a sheet with that edition's checksum.
spec fn State.new_editions_match_pages(self, before: State) -> Bool {
  every key: EditionKey {
    if @editions.row(key) is some(edition) and before.editions.row(key) is none {
      any sheet: Sheet {
        @pages_hold(key, sheet.cells) and sheet.has_identity(edition.identity)
      }
    }
  }
}

// ## Reading

pub fn State.current_edition(self, name: Str) -> Edition? {
  var newest_first = @editions.all().under(name).reversed()
  row = try newest_first.next()
  Edition { version: row.key().1, identity: row.value().identity }
}

pub fn State.page(self, name: Str, version: Int, number: Int) -> Cells? {
  @pages.get((name, version, number))?.cells
}

// Whether a version's pages, read in order until one is missing, are just these cells.
spec fn State.pages_hold(self, key: EditionKey, cells: Cells) -> Bool {
  @pages_hold_from(key, cells, 0, 0)
}

spec fn State.pages_hold_from(
  self,
  key: EditionKey,
  cells: Cells,
  number: Int,
  start: Int,
) -> Bool {
  decreases cells.count() - start

  if not (0 <= number <= start <= cells.count()) { return false }
  page = @pages.row((key.0, key.1, number)) else return start == cells.count()
  page.cells.count() > 0
    and cells.holds(start, page.cells)
    and @pages_hold_from(key, cells, number + 1, start + page.cells.count())
}

fn State.has_staged(self, ticket: Ticket, cells: Cells) -> Bool {
  claim if result { @pages_hold((ticket.name, ticket.version), cells) }

  var number = 0, start = 0
  while @page(ticket.name, ticket.version, number) is some(page) {
    if page.count() == 0 or not cells.has_run(start, page) { return false }
    number += 1
    start += page.count()
  }

  start == cells.count()
}

// Version 0 is the empty sheet, which every sheet starts from.
pub fn State.whole_sheet(self, name: Str, version: Int) -> Sheet {
  claim every cells: Cells {
    if version != 0 and @pages_hold((name, version), cells) { result.cells == cells }
  }

  if version == 0 { return Sheet.empty() }

  edition = @editions.get((name, version)) else panic("only a version that's kept is read")
  var all_cells = Cells(), number = 0
  while @page(name, version, number) is some(page) {
    invariant every cells: Cells {
      if @pages_hold((name, version), cells) {
        cells.holds(0, all_cells)
          and @pages_hold_from((name, version), cells, number, all_cells.count())
      }
    }

    all_cells.extend(page) catch _ { panic("a published sheet is within the limits") }
    number += 1
  }

  prove every cells: Cells {
    if @pages_hold((name, version), cells) { all_cells == cells }
  } by {
    same_cells_are_equal(cells, all_cells)
  }

  Sheet { shape: edition.identity.shape, cells: all_cells }
}

pub fn State.layout(self, name: Str, version: Int) -> Layout? { @layouts.get((name, version)) }

pub fn State.each_batch<E>(self, name: Str, visit: fn(Batch) fails E) fails E {
  for batch in @batches.all().under(name) { visit(batch.value()) }
}

// ## Updating

// Whether every sheet but the named one has all the rows that it had `before`, and no others.
spec fn State.spares_others(self, before: State, name: Str) -> Bool {
  (every key: EditionKey {
    if key.0 != name {
      identical(@editions.row(key), before.editions.row(key))
        and identical(@layouts.row(key), before.layouts.row(key))
        and identical(@outlines.row(key), before.outlines.row(key))
        and identical(@dropped_times.row(key), before.dropped_times.row(key))
        and identical(@batches.row(key), before.batches.row(key))
    }
  })
    and (every key: PageKey {
      if key.0 != name {
        identical(@pages.row(key), before.pages.row(key))
          and identical(@pieces.row(key), before.pieces.row(key))
      }
    })
    and (every key: Text {
      if key != name { identical(@uploads.row(key), before.uploads.row(key)) }
    })
}

pub type Opening = unchanged(Edition) | opened(Ticket)

// The latest offer always wins, so a sender that lost its connection needn't wait for the server to
// notice. It takes over the progress of an earlier offer of the same sheet.
pub fn State.offer(edit self, name: Str, offer: Identity, ticket_id: Str) -> Opening {
  claim @spares_others(old self, name)
  claim identical(@editions, old @editions)
  claim if result is :opened(ticket) { ticket.name == name }

  current = @current_edition(name)
  version = (current?.version else 0) + 1
  if @uploads.get(name)?.offer == offer {
    @drop_staged(name, version)
  } else {
    @drop_upload(name, version)
  }

  if current is some(edition) and edition.identity == offer { return :unchanged(edition) }

  @uploads.put(name, Upload { offer, ticket_id })
  :opened(Ticket { name, version, id: ticket_id })
}

pub fn State.check_ticket(self, ticket: Ticket) {
  if @uploads.get(ticket.name)?.ticket_id != ticket.id { fail Refusal.superseded }
}

pub fn State.save_layout(edit self, ticket: Ticket, layout: Layout) {
  claim @spares_others(old self, ticket.name)
  claim identical(@editions, old @editions)

  @check_ticket(ticket)
  @layouts.put((ticket.name, ticket.version), layout)
}

pub fn State.save_batch(edit self, ticket: Ticket, batch: Batch) {
  claim @spares_others(old self, ticket.name)
  claim identical(@editions, old @editions)

  @check_ticket(ticket)
  @batches.insert((ticket.name, @batches.count_under(ticket.name)), batch)
}

pub fn State.stage_page(edit self, ticket: Ticket, page: Cells) {
  claim @spares_others(old self, ticket.name)
  claim identical(@editions, old @editions)

  @check_ticket(ticket)
  number = @pages.count_under((ticket.name, ticket.version))
  @pages.insert((ticket.name, ticket.version, number), Page { cells: page })
}

// Publishes a sheet whose pages have all been staged.
pub fn State.publish(
  edit self,
  ticket: Ticket,
  verified: Checksummed,
  layout: Layout,
  time: Moment,
) -> Edition {
  claim @spares_others(old self, ticket.name)
  claim if succeeds {
    @pages_hold((ticket.name, ticket.version), verified.sheet.cells)
  }

  // It adds the new edition, and leaves the others.
  claim if succeeds {
    (old @editions).row((ticket.name, ticket.version)) is none and every key: EditionKey {
      if key == (ticket.name, ticket.version) {
        @editions.row(key)?.identity == verified.identity
      } else {
        @editions.row(key) == (old @editions).row(key)
      }
    }
  }

  @check_ticket(ticket)
  _ = @layouts.remove_range(:under(ticket.name))
  @layouts.put((ticket.name, ticket.version), layout)
  @editions.insert((ticket.name, ticket.version), Published { identity: verified.identity, time })
  @end_upload(ticket.name)

  // The pages were saved by earlier changes, which this one can't otherwise vouch for.
  if not @has_staged(ticket, verified.sheet.cells) {
    panic("a sheet is staged before it's published")
  }

  Edition { version: ticket.version, identity: verified.identity }
}

pub fn State.abandon(edit self, ticket: Ticket) {
  claim @spares_others(old self, ticket.name)
  claim identical(@editions, old @editions)

  @check_ticket(ticket)
  @drop_upload(ticket.name, ticket.version)
}

fn State.drop_upload(edit self, name: Str, version: Int) {
  @end_upload(name)
  @layouts.remove((name, version))
  @drop_staged(name, version)
}

fn State.end_upload(edit self, name: Str) {
  @uploads.remove(name)
  _ = @batches.remove_range(:under(name))
}

// An update stages the new version's pages, and the pieces of a patch for the current one.
fn State.drop_staged(edit self, name: Str, version: Int) {
  _ = @pages.remove_range(:under((name, version)))
  _ = @pieces.remove_range(:under((name, version - 1)))
}
