// The messages that a client and the server exchange.
import bytes { Bytes }
import ./sheets { Identity }

// A client's first message. A connection carries just one request.
pub data Request { sheet: Text, action: Action }
pub Request is Bytes

pub type Action = | status

// Everything that the server says.
pub type Reply = edition(Edition) | refused(Refusal)

pub Reply is Bytes

// A published version of a sheet. The first is version 1.
pub data Edition { version: Int, identity: Identity }

pub table Refusal | message: Literal {
  bad_message     | "the server didn't understand a message"
  no_such_sheet   | "that sheet hasn't been published"
  superseded      | "a later offer of this sheet has taken over"
  busy            | "the server is busy, so try again later"
}
