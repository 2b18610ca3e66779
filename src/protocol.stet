// The messages that a client and the server exchange.
import bytes { Bytes }
import ./cells { Cells }
import ./changes { Change }
import ./fingerprints { ColumnFingerprint, Recipe, RowFingerprints }
import ./points { At, Since }
import ./sheets { Identity, Rectangle, Row }

// A client's first message. A connection carries just one request.
pub data Request { token: Text, sheet: Text, action: Action }
pub Request is Bytes

pub type Action =
  | status  // The reply is the current edition.
  | fetch  // The replies are the current edition, and then its cells in reading order.
  | changes  // The replies are batches of the latest change list, and then an empty batch.
  | send(Identity)  // The replies are questions, and at last the edition that has this identity.
  | history  // The reply lists the versions that are kept.
  | fetch_at(Version)  // The replies are as for `fetch`.
  | changes_in(Span)  // The replies are as for `changes`.
  | fetch_at_time(Moment)  // The replies are as for `fetch`.
  | changes_during(Period)  // The replies are as for `changes`.

// Everything that the server says.
pub type Reply =
  | edition(Edition)
  | cells(Cells)
  | changes(List<Change>)
  | history(List<KeptVersion>)  // oldest first
  | question(Question)  // The client sends an Answer.
  | refused(Refusal)  // This can come in place of any other reply, and ends the connection.
  | not_kept(NotKept)  // So can this.
  | no_version(NoVersion)  // And this.

pub Reply is Bytes

pub type Question =
  | columns
  | rows(recipe: Recipe, start: Row, count: Row)
  | checksums(rectangles: List<Rectangle>, salt: u64)
  | cells(List<Rectangle>)

// Each case answers the Question of the same name.
pub type Answer =
  | columns(List<ColumnFingerprint>)
  | rows(RowFingerprints)  // shortened
  | checksums(List<u64>)
  | cells(Cells)  // at least the first of those that were asked for

pub Answer is Bytes

pub type Version = Int where it >= 1

// Version 0 is the empty sheet.
pub type VersionOrZero = Int where it >= 0

// The versions that a change list goes from and to. `at` defaults to the current one, and `since`
// to the one before `at`.
pub data Span { since: VersionOrZero? = none, at: Version? = none } where is_in_order(since, at)

// The same, where either end may be a time.
pub data Period { since: Since? = none, at: At? = none }

pub fn is_in_order(since: Int?, at: Int?) -> Bool {
  if since is some(from) and at is some(to) { from <= to } else { true }
}

// A published version of a sheet. The first is version 1.
pub data Edition { version: Int, identity: Identity }

pub data KeptVersion { edition: Edition, published: Moment? }

// A version that has gone, or doesn't exist yet.
pub data NotKept { version: Int, oldest: Int, newest: Int }

// A time that stands for no version.
pub type NoVersion =
  | too_early(Moment)  // Nothing had been published.
  | unknown(Moment)    // An older server didn't keep the times that would tell.

pub table Refusal | message: Literal {
  bad_message     | "the server didn't understand a message"
  denied          | "that token may not do that"
  no_such_sheet   | "that sheet hasn't been published"
  superseded      | "a later offer of this sheet has taken over"
  wrong_checksum  | "the cells that were sent don't have the checksum that was offered"
  too_large       | "the sheet has too much text"
  not_saved       | "the server couldn't save its data, so try again later"
  busy            | "the server is busy, so try again later"
  out_of_order    | "--since is above --at"
}
