// The messages that a client and the server exchange.
//
// Suppliers and readers may run an older release than the server, or a newer one. So a message
// never changes once it has been released, and whatever it can't say gets a case of its own.
import bytes { Bytes }
import ./cells { Cells }
import ./changes { Change }
import ./fingerprints { ColumnFingerprint, Recipe, RowFingerprints }
import ./points { At, Point, Since }
import ./sheets { Identity, Rectangle, Row }

// A client's first message. A connection carries just one request.
pub data Request { token: Text, sheet: Text, action: Action }
pub Request is Bytes

// What a client wants, and what the server replies.
pub type Intent =
  | status           // the current edition
  | history          // the versions that are kept
  | fetch(At?)       // an edition, the current one by default, and then its cells in reading order
  | changes(Period)  // batches of a change list, and then an empty batch
  | send(Identity)   // questions, and at last the edition that has this identity

// An Intent as it's sent. `fetch` and `changes` each have three forms, since they first took
// nothing, then a version's number, and then a time. Only the two functions below tell them apart.
pub type Action =
  | status
  | fetch
  | changes
  | send(Identity)
  | history
  | fetch_at(Version)
  | changes_in(Span)
  | fetch_at_time(Moment)
  | changes_during(Period)

// Takes the oldest form that will do, so that an older server answers all that it can.
pub fn Intent.action(self) -> Action {
  claim result.intent() == self

  match self {
    :status => :status
    :history => :history
    :fetch(none) => :fetch
    :fetch(some(:number(version))) => :fetch_at(version)
    :fetch(some(:time(time))) => :fetch_at_time(time)
    :changes(period) if period == Period {} => :changes
    :changes(period) if period.as_span() is some(span) => :changes_in(span)
    :changes(period) => :changes_during(period)
    :send(offer) => :send(offer)
  }
}

pub fn Action.intent(self) -> Intent {
  match self {
    :status => :status
    :history => :history
    :fetch => :fetch(none)
    :fetch_at(version) => :fetch(:number(version))
    :fetch_at_time(time) => :fetch(:time(time))
    :changes => :changes(Period {})
    :changes_in(span) => :changes(span.as_period())
    :changes_during(period) => :changes(period)
    :send(offer) => :send(offer)
  }
}

// Everything that the server says.
pub type Reply =
  | edition(Edition)
  | cells(Cells)
  | changes(List<Change>)
  | history(List<KeptVersion>)  // oldest first
  | question(Question)          // The client sends an Answer.

  // Each of these can come in place of any other reply, and ends the connection. A Refusal is a
  // fixed message, so the two later ones that name versions or a time have cases of their own.
  | refused(Refusal)
  | not_kept(NotKept)
  | no_version(NoVersion)

pub Reply is Bytes

pub type Question =
  | columns
  | rows(recipe: Recipe, start: Row, count: Row)
  | checksums(rectangles: List<Rectangle>, salt: u64)
  | cells(List<Rectangle>)

// Each case answers the Question of the same name.
pub type Answer =
  | columns(List<ColumnFingerprint>)
  | rows(RowFingerprints)  // shortened
  | checksums(List<u64>)
  | cells(Cells)  // at least the first of those that were asked for

pub Answer is Bytes

pub type Version = Int where it >= 1

// Version 0 is the empty sheet.
pub type VersionOrZero = Int where it >= 0

// Where a change list goes from and to, as a reader gives it. `at` defaults to the current version,
// and `since` to the one before `at`.
pub data Period { since: Since? = none, at: At? = none }

// A Period that has only numbers, and so can be known to be in order. The server turns each Period
// into one, and a server from before there were times takes nothing else.
pub data Span { since: VersionOrZero? = none, at: Version? = none } where is_in_order(since, at)

// It's none if the period has a time, or its numbers are out of order.
pub fn Period.as_span(self) -> Span? {
  claim if result is some(span) { span.as_period() == self }

  if @since is some(:time(_)) or @at is some(:time(_)) { return none }
  (since, at) = (@since?.version(), @at?.version())
  if is_in_order(since, at) { Span { since, at } } else { none }
}

fn Span.as_period(self) -> Period {
  Period {
    since: @since.map(version => Point.number(version)),
    at: @at.map(version => Point.number(version)),
  }
}

pub fn is_in_order(since: Int?, at: Int?) -> Bool {
  if since is some(from) and at is some(to) { from <= to } else { true }
}

// A published version of a sheet. The first is version 1.
pub data Edition { version: Int, identity: Identity }

pub data KeptVersion { edition: Edition, published: Moment? }

// A version that has gone, or doesn't exist yet.
pub data NotKept { version: Int, oldest: Int, newest: Int }

// A time that stands for no version.
pub type NoVersion =
  | too_early(Moment)  // Nothing had been published.
  | unknown(Moment)    // An older server didn't keep the times that would tell.

pub table Refusal | message: Literal {
  bad_message     | "the server didn't understand a message"
  denied          | "that token may not do that"
  no_such_sheet   | "that sheet hasn't been published"
  superseded      | "a later offer of this sheet has taken over"
  wrong_checksum  | "the cells that were sent don't have the checksum that was offered"
  too_large       | "the sheet has too much text"
  not_saved       | "the server couldn't save its data, so try again later"
  busy            | "the server is busy, so try again later"
  out_of_order    | "--since is above --at"
}
