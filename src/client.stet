// The client's side of each request.
import error
import net
import settings
import server/listener { Connection, EndReason }
import ./protocol { Action, Edition, Refusal, Reply, Request }
import ./wire { BadMessage }

const patience = 5m

// A sheet on a server.
pub data Remote { server: settings.Peer, sheet: Text }

pub fn Remote.status(self) -> Edition {
  @request(:status, (edit connection) => receive_edition(edit connection))
}

// Makes a request, and leaves the rest of the conversation to `converse`.
fn Remote.request<T: Owned>(
  self,
  action: Action,
  converse: fn(edit Connection) -> T fails Refusal | BadMessage | EndReason,
) -> T {
  socket = net.connect(@server.host, @server.port)
  var connection = listener.wrap_outgoing(socket.id(), patience)
  {
    wire.send(edit connection, Request { sheet: @sheet, action })
    converse(edit connection)
  } catch e {
    match e {
      Refusal(reason) => fail error.other("{reason.message}")
      BadMessage(_) => fail error.other("the server sent something that makes no sense")
      EndReason(_) => fail error.other("the connection was lost")
    }
  }
}

fn receive(edit connection: Connection) -> Reply {
  reply = wire.receive<Reply>(edit connection)
  if reply is :refused(reason) { fail reason }
  reply
}

fn receive_edition(edit connection: Connection) -> Edition {
  :edition(edition) = receive(edit connection) else fail BadMessage {}
  edition
}
