// Takes a supplier's offer through to publication, saving each stage in the store.
import tasks
import server/listener { Connection }
import server/rules
import ./drafts { Draft }
import ./matching
import ./pairing { Layout }
import ./patches { Patch }
import ./protocol { Answer, Edition, Question, Refusal, Reply }
import ./reconcile
import ./retention { Limits }
import ./sheets { Identity, Shape, Sheet, Checksummed }
import ./state { State, Ticket, database }
import ./wire
import ./work

pub fn run(edit connection: Connection, name: Str, offer: Identity, limits: Limits) -> Edition {
  // Nothing is published unless its whole checksum is the one that was offered.
  claim before publish(verified: published) { published.identity == offer }

  opening = database.change(rules.no_caller(), (state, tx) => state.offer(name, offer, tx.new_id()))
  ticket = match opening {
    :unchanged(edition) => return edition
    :opened(opened) => opened
  }

  old_sheet = load_old_sheet(ticket)
  guess = find_layout(edit connection, ticket, old_sheet.value, offer.shape)
  verified = rebuild(edit connection, ticket, Draft(old_sheet, guess), offer) else {
    database.change(rules.no_caller(), (state, _) => state.abandon(ticket))
    fail Refusal.wrong_checksum
  }

  // Matching the sheets takes about as long as saving them, so the two go on side by side.
  (patch, layout) = tasks.all(
    () => stage(ticket, old_sheet.value, verified.sheet.value, guess),
    () => work.aside(() => matching.layout_between(old_sheet.value, verified.sheet.value)),
  )

  publish(ticket, verified, layout, patch, limits)
}

fn find_layout(
  edit connection: Connection,
  ticket: Ticket,
  old_sheet: Sheet,
  shape: Shape,
) -> Layout {
  if snapshot(ticket).layout(ticket.name, ticket.version) is some(earlier) { return earlier }

  guess = reconcile.guess_layout(old_sheet, shape, question => ask(edit connection, question))
  database.change(rules.no_caller(), (state, _) => state.save_layout(ticket, guess))
  guess
}

fn rebuild(
  edit connection: Connection,
  ticket: Ticket,
  take draft: Draft,
  offer: Identity,
) -> Checksummed? {
  claim if succeeds and result is some(found) { found.identity == offer }

  snapshot(ticket).each_batch(ticket.name, batch => {
    draft.fill(batch)
    if not tasks.yield_now() { fail Refusal.busy }
  })

  reconcile.complete(
    edit draft,
    offer,
    batch => database.change(rules.no_caller(), (state, _) => state.save_batch(ticket, batch)),
    question => ask(edit connection, question),
  )
}

fn load_old_sheet(ticket: Ticket) -> Frozen<Sheet> {
  saved = snapshot(ticket)
  work.aside(() => Frozen.of(saved.whole_sheet(ticket.name, ticket.version - 1)))
}

// Once a ticket is void, the saved layout and batches may be another offer's.
fn snapshot(ticket: Ticket) -> Frozen<State> {
  saved = database.state()
  saved.check_ticket(ticket)
  saved
}

fn ask(edit connection: Connection, question: Question) -> Answer {
  wire.send(edit connection, Reply.question(question))
  wire.receive<Answer>(edit connection)
}

// Saves the new sheet's pages, and the pieces of a patch for the old one, which it returns.
fn stage(ticket: Ticket, old_sheet: Sheet, new_sheet: Sheet, guess: Layout) -> Frozen<Patch?> {
  new_sheet.cells.each_batch(page => {
    database.change(rules.no_caller(), (state, _) => state.stage_page(ticket, page))
  })

  // The guess makes the smaller patch, since it pairs whatever is alike, even under another code.
  patch = work.aside(() => Frozen.of(Patch.between(old_sheet, new_sheet, guess)))
  if patch.value is some(made) {
    for piece in made.pieces {
      database.change(rules.no_caller(), (state, _) => state.stage_piece(ticket, piece))
    }
  }

  patch
}

fn publish(
  ticket: Ticket,
  verified: Checksummed,
  layout: Layout,
  patch: Frozen<Patch?>,
  limits: Limits,
) -> Edition {
  database.change(rules.no_caller(), (state, tx) => {
    tx.log_after_commit("published version {ticket.version} of {ticket.name}")
    if patch.value is some(made) { state.keep_as_patch(ticket, made) }
    state.drop_oldest(ticket, limits)
    state.publish(ticket, verified, layout, tx.now)
  })
}
