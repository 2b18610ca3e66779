// Takes a supplier's offer through to publication, saving each stage in the store.
import server/listener { Connection }
import server/rules
import ./drafts { Draft }
import ./protocol { Answer, Edition, Question, Refusal, Reply }
import ./reconcile
import ./sheets { Identity, Sheet, Verified }
import ./state { State, Ticket, database }
import ./wire
import ./work

pub fn run(edit connection: Connection, name: Str, offer: Identity) -> Edition {
  opening = database.change(rules.no_caller(), (state, tx) => state.offer(name, offer, tx.new_id()))
  ticket = match opening {
    :unchanged(edition) => return edition
    :opened(opened) => opened
  }

  verified = rebuild(edit connection, ticket, offer) else {
    database.change(rules.no_caller(), (state, _) => state.abandon(ticket))
    fail Refusal.wrong_checksum
  }

  publish(ticket, verified)
}

fn rebuild(edit connection: Connection, ticket: Ticket, offer: Identity) -> Verified? {
  old_sheet = load_old_sheet(ticket)
  layout = snapshot(ticket).layout(ticket.name, ticket.version) else {
    guess = reconcile.guess_layout(
      old_sheet.value,
      offer.shape,
      question => ask(edit connection, question),
    )
    database.change(rules.no_caller(), (state, _) => state.save_layout(ticket, guess))
    guess
  }

  var draft = Draft(old_sheet, layout)
  snapshot(ticket).each_batch(ticket.name, batch => draft.fill(batch))
  reconcile.complete(
    edit draft,
    offer,
    batch => database.change(rules.no_caller(), (state, _) => state.save_batch(ticket, batch)),
    question => ask(edit connection, question),
  )
}

fn load_old_sheet(ticket: Ticket) -> Frozen<Sheet> {
  saved = snapshot(ticket)
  work.aside(() => Frozen.of(saved.sheet(ticket.name, ticket.version - 1)))
}

// Once a ticket is void, the saved layout and batches may be another offer's.
fn snapshot(ticket: Ticket) -> Frozen<State> {
  saved = database.state()
  saved.check_ticket(ticket)
  saved
}

fn ask(edit connection: Connection, question: Question) -> Answer {
  wire.send(edit connection, Reply.question(question))
  wire.receive<Answer>(edit connection)
}

fn publish(ticket: Ticket, verified: Verified) -> Edition {
  var staged = 0
  while staged < verified.sheet.cells.count() {
    page = verified.sheet.cells.batch_from(staged)
    database.change(rules.no_caller(), (state, _) => state.stage_page(ticket, page))
    staged += page.count()
  }

  database.change(rules.no_caller(), (state, tx) => {
    tx.log_after_commit("published version {ticket.version} of {ticket.name}")
    state.publish(ticket, verified)
  })
}
