// A sheet's earlier versions. Those that are kept always run without a gap up to the current one.
part of state

// ## Keeping

// Drops the versions that the limits leave no room for, once the ticket's has been published.
pub fn State.drop_oldest(edit self, ticket: Ticket, limits: retention.Limits) {
  claim @spares_others(old self, ticket.name)

  older = @editions.all().under(ticket.name).before((ticket.name, ticket.version)).reversed().keys()
  kept = limits.count_kept(older.map(((_, version)) => @stored_bytes(ticket.name, version)))
  for version in ticket.version - older.size..ticket.version - kept {
    @editions.remove((ticket.name, version))
    @drop_contents(ticket.name, version)
  }
}

fn State.stored_bytes(self, name: Str, version: Int) -> Size {
  var total = 0
  for row in @pages.all().under((name, version)) {
    total += row.read(page => page.cells.stored_bytes())
  }

  total
}
