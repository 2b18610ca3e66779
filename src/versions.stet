// A sheet's earlier versions. Those that are kept always run without a gap up to the current one.
// Each is a patch against the next, unless that would save no room or an older server left it
// whole.
part of state

// ## Reading

pub fn State.history(self, name: Str) -> List<KeptVersion> {
  @editions.all().under(name).map(row => {
    Published { identity, time } = row.value()
    KeptVersion { edition: Edition { version: row.key().1, identity }, published: time }
  })
}

pub fn State.edition(self, name: Str, version: Int) -> Edition {
  // A version is refused unless it's kept, and is never answered from another.
  claim succeeds == (@editions.row((name, version)) is not none)
  claim if succeeds {
    result.version == version and @editions.row((name, version))?.identity == result.identity
  }

  if @editions.get((name, version)) is some(found) {
    return Edition { version, identity: found.identity }
  }

  kept = @editions.all().under(name).keys()
  (some((_, oldest)), some((_, newest))) =
    (kept.first(), kept.last()) else fail Refusal.no_such_sheet
  fail NotKept { version, oldest, newest }
}

// Returns the editions that a change list goes from and to. If both are missing, it names the
// first.
pub fn State.ends_of(self, name: Str, span: Span) -> (Edition, Edition) {
  claim if succeeds {
    (span.at is none or span.at == result.1.version)
      and result.0.version == (span.since else (result.1.version - 1))
      and @editions.row((name, result.1.version))?.identity == result.1.identity
      and (result.0.version == 0
        or @editions.row((name, result.0.version))?.identity == result.0.identity)
  }

  current = @current_edition(name) else fail Refusal.no_such_sheet
  at = span.at else current.version
  since = span.since else (at - 1)
  first = if since == 0 {
    Edition { version: 0, identity: Sheet.empty().identity() }
  } else {
    @edition(name, since)
  }

  (first, @edition(name, at))
}

// Returns the version that was current in the second of `time`, whether or not it's still kept.
pub fn State.version_at(self, name: Str, time: Moment, now: Moment) -> VersionOrZero {
  // No price is from after that second.
  claim if succeeds and result > 0 and @editions.row((name, result))?.time is some(published) {
    published.micros() < (time.seconds() + 1) * 1_000_000
  }

  claim if succeeds { @was_current(name, result, time, now) }

  // It fails only if it comes to a version that may have been published either before or after.
  claim if fails and @current_edition(name) is some(current) {
    any version in 1..=current.version {
      @time_of(name, version) is none
        and not @was_published_by(name, version, current.version, time, now)
        and @rest_came_after(name, version, current.version, time)
    }
  }

  current = @current_edition(name) else fail Refusal.no_such_sheet

  // The times needn't be in order, since a clock can be set back.
  for version in reverse 1..current.version + 1 {
    invariant @rest_came_after(name, version - 1, current.version, time)

    published = @time_of(name, version) else {
      if version == current.version and now.seconds() <= time.seconds() { return version }
      fail NoVersion.unknown(time)
    }

    if published.seconds() <= time.seconds() { return version }
  }

  0
}

// The same for `--at`, which can't be the empty sheet from before the first version.
pub fn State.published_at(self, name: Str, time: Moment, now: Moment) -> Version {
  claim if succeeds { @was_current(name, result, time, now) }

  Version.of(@version_at(name, time, now)) else fail NoVersion.too_early(time)
}

// Puts a version's number in place of each time.
pub fn State.span_of(self, name: Str, period: Period, now: Moment) -> Span {
  claim if succeeds {
    @stands_for(name, period.since, now, result.since)
      and @stands_for(name, period.at, now, result.at)
  }

  at: Version? = match period.at {
    none => none
    some(:number(version)) => version
    some(:time(time)) => @published_at(name, time, now)
  }

  since: VersionOrZero? = match period.since {
    none => none
    some(:number(version)) => version
    some(:time(time)) => @version_at(name, time, now)
  }

  if not is_in_order(since, at) { fail Refusal.out_of_order }
  Span { since, at }
}

spec fn State.stands_for(self, name: Str, point: Point?, now: Moment, version: Int?) -> Bool {
  match point {
    none => version is none
    some(:number(number)) => version == number
    some(:time(time)) => version is some(found) and @was_current(name, found, time, now)
  }
}

// It's the newest that's known to have been published by then, and all that follow are later.
spec fn State.was_current(self, name: Str, version: Int, time: Moment, now: Moment) -> Bool {
  @current_edition(name) is some(current)
    and @rest_came_after(name, version, current.version, time)
    and (version == 0 or @was_published_by(name, version, current.version, time, now))
}

spec fn State.was_published_by(
  self,
  name: Str,
  version: Int,
  current: Int,
  time: Moment,
  now: Moment,
) -> Bool {
  if @time_of(name, version) is some(published) { return published.seconds() <= time.seconds() }
  version == current and now.seconds() <= time.seconds()
}

// Whether each version that follows `version` is known to be from a later second than `time`.
spec fn State.rest_came_after(self, name: Str, version: Int, current: Int, time: Moment) -> Bool {
  every later: Int {
    if version < later <= current {
      @time_of(name, later) is some(published) and published.seconds() > time.seconds()
    }
  }
}

// It's none if an older server saved no time, or dropped it with the version.
fn State.time_of(self, name: Str, version: Int) -> Moment? {
  if @editions.get((name, version)) is some(kept) { return kept.time }
  @dropped_times.get((name, version))
}

// A patched version has the checksum that was published, and a whole one has its pages' cells.
spec fn State.reads_as(self, key: EditionKey, sheet: Sheet) -> Bool {
  if @outlines.row(key) is not none {
    return @editions.row(key) is some(edition) and sheet.has_identity(edition.identity)
  }

  every cells: Cells {
    if key.1 != 0 and @pages_hold(key, cells) { sheet.cells == cells }
  }
}

pub fn State.sheet(self, name: Str, version: Int) -> Sheet {
  claim @reads_as((name, version), result)

  whole = @first_whole(name, version)
  if whole == version { return @whole_sheet(name, version) }
  @restore(name, version, whole, @whole_sheet(name, whole))
}

// The same, for a caller that has a later version already.
pub fn State.sheet_before(self, name: Str, version: Int, later: Int, later_sheet: Sheet) -> Sheet {
  require version < later
  claim @reads_as((name, version), result)

  if @first_whole(name, version) < later { return @sheet(name, version) }
  @restore(name, version, later, later_sheet)
}

fn State.first_whole(self, name: Str, from: Int) -> Int {
  claim result >= from and (result == from) == (@outlines.row((name, from)) is none)

  var version = from
  while @outlines.has((name, version)) { version += 1 }
  version
}

fn State.restore(self, name: Str, version: Int, later: Int, later_sheet: Sheet) -> Sheet {
  claim @editions.row((name, version)) is some(kept) and result.has_identity(kept.identity)

  edition = @editions.get((name, version)) else panic("only a version that's kept is read")
  var trail = Trail(edition.identity.shape)
  for step in version..later {
    outline = @outlines.get((name, step)) else panic("each version on the way is a patch")
    trail.follow(Patch { outline, pieces: @pieces_of(name, step) })
  }

  sheet = trail.finish(later_sheet)
  if sheet.identity() != edition.identity {
    panic("patches give back the sheet that was published")
  }

  sheet
}

fn State.pieces_of(self, name: Str, version: Int) -> List<Piece> {
  @pieces.all().under((name, version)).values()
}

// ## Keeping

// Saves part of a patch for the version that the ticket's will follow.
pub fn State.stage_piece(edit self, ticket: Ticket, piece: Piece) {
  claim @spares_others(old self, ticket.name)
  claim identical(@editions, old @editions)

  @check_ticket(ticket)
  number = @pieces.count_under((ticket.name, ticket.version - 1))
  @pieces.insert((ticket.name, ticket.version - 1, number), piece)
}

// The staged patch takes the current version's place, in the change that publishes the ticket's.
pub fn State.keep_as_patch(edit self, ticket: Ticket, patch: Patch) {
  claim @spares_others(old self, ticket.name)
  claim identical(@editions, old @editions)

  @check_ticket(ticket)
  version = ticket.version - 1
  if @pieces_of(ticket.name, version) != patch.pieces {
    panic("a patch is staged before it takes a sheet's place")
  }

  @outlines.insert((ticket.name, version), patch.outline)
  _ = @pages.remove_range(:under((ticket.name, version)))
}

// Drops the versions that the limits leave no room for, in the change that publishes the ticket's.
pub fn State.drop_oldest(edit self, ticket: Ticket, limits: retention.Limits) {
  claim @spares_others(old self, ticket.name)
  claim every key: EditionKey {
    identical(@editions.row(key), (old @editions).row(key))
      or (@editions.row(key) is none and key.0 == ticket.name and key.1 <= ticket.version - 2)
  }

  // No version's time is lost or changed.
  claim every version: Int {
    if (old self).time_of(ticket.name, version) is some(time) {
      @time_of(ticket.name, version) == time
    }
  }

  @check_ticket(ticket)
  older = @editions.all().under(ticket.name).reversed().keys()
  kept = limits.count_kept(older.map(((_, version)) => @stored_bytes(ticket.name, version)))
  for version in ticket.version - older.size..ticket.version - kept {
    if @editions.get((ticket.name, version))?.time is some(time) {
      @dropped_times.put((ticket.name, version), time)
    }

    @editions.remove((ticket.name, version))
    @outlines.remove((ticket.name, version))
    _ = @pieces.remove_range(:under((ticket.name, version)))
    _ = @pages.remove_range(:under((ticket.name, version)))
  }
}

fn State.stored_bytes(self, name: Str, version: Int) -> Size {
  var total = @outlines.read((name, version), outline => outline.stored_bytes()) else 0
  for row in @pieces.all().under((name, version)) {
    total += row.read(piece => piece.stored_bytes())
  }

  for row in @pages.all().under((name, version)) {
    total += row.read(page => page.cells.stored_bytes())
  }

  total
}
