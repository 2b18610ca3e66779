// The server's side of one connection: it reads the request, and carries it out or refuses it.
import error
import net
import server/config
import server/listener { Connection, EndReason }
import ./access
import ./cells { TooMuchText }
import ./protocol { Refusal, Reply, Request }
import ./reads
import ./update
import ./wire { BadMessage }

const max_request_bytes = 4_096

pub const options: listener.Options = listener.Options {
  request_read_timeout: 5m,
  shutdown_timeout: 4s,
}

pub fn handle_connection(edit connection: Connection, tokens: config.Tokens) {
  handle_request(edit connection, tokens) catch e {
    refusal: Refusal = match e {
      protocol.Refusal(reason) => reason
      BadMessage(_) => :bad_message
      TooMuchText(_) => :too_large
      error.Error(failure) => {
        Log.line("can't save a change: {failure}")
        :not_saved
      }
      EndReason(reason) => fail reason
    }

    wire.send(edit connection, Reply.refused(refusal))
  }
}

fn handle_request(edit connection: Connection, tokens: config.Tokens) {
  connection.mark_idle()  // A shutdown doesn't wait for a client that has asked for nothing.
  request = wire.receive<Request>(edit connection, max_request_bytes)
  access.check(connection.socket, request, tokens)
  match request.action {
    :status => reads.send_status(edit connection, request.sheet)
    :fetch => reads.send_sheet(edit connection, request.sheet)
    :changes => reads.send_changes(edit connection, request.sheet)
    :send(offer) => {
      edition = update.run(edit connection, request.sheet, offer)
      wire.send(edit connection, Reply.edition(edition))
    }
  }
}

pub fn send_goodbye(socket: net.Conn, reason: EndReason) {
  match reason {
    :full | :draining => _ = Net.write(socket, wire.frame(Reply.refused(:busy)))
    :idle | :too_long | :stopped(_) | :closed | :aborted => {}
  }
}
