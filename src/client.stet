// The client's side of each request.
import error
import net
import settings
import server/config
import server/listener { Connection, EndReason }
import ./cells { Cells }
import ./changes { Change }
import ./points { At, time_text }
import ./protocol {
  Edition, Intent, KeptVersion, NoVersion, NotKept, Period, Refusal, Reply, Request,
}
import ./sender
import ./sheets { Sheet }
import ./wire { BadMessage }

const patience = 5m

// An answer may still be crossing a slow link long after it was written.
const patience_per_byte = 10ms

// A sheet on a server.
pub data Remote { server: settings.Peer, token: settings.Secret, sheet: Text }

pub fn Remote.status(self) -> Edition {
  @request(:status, (edit connection) => receive_edition(edit connection))
}

pub fn Remote.history(self) -> List<KeptVersion> {
  @request(:history, (edit connection) => {
    :history(versions) = receive(edit connection) else fail BadMessage {}
    versions
  })
}

pub fn Remote.fetch(self, at: At?) -> Sheet {
  @request(:fetch(at), (edit connection) => {
    Edition { version, identity } = receive_edition(edit connection)
    if at is some(:number(asked)) and asked != version { fail BadMessage {} }

    var all_cells = Cells()
    while all_cells.count() < identity.shape.area() {
      :cells(page) = receive(edit connection) else fail BadMessage {}
      all_cells.extend(page) catch _ { fail BadMessage {} }
    }

    if all_cells.count() != identity.shape.area() { fail BadMessage {} }
    sheet = Sheet { shape: identity.shape, cells: all_cells }
    if sheet.identity() != identity { fail BadMessage {} }
    sheet
  })
}

pub fn Remote.each_change(self, period: Period, visit: fn(Change)) {
  @request(:changes(period), (edit connection) => {
    loop {
      :changes(batch) = receive(edit connection) else fail BadMessage {}
      if batch.is_empty() { return }
      for change in batch { visit(change) }
    }
  })
}

// What an update published, and what it cost. `bytes` counts the questions and their answers.
pub data Receipt { edition: Edition, cells_sent: Int, bytes: Int }

pub fn Remote.send(self, sheet: Sheet) -> Receipt {
  @request(:send(sheet.identity()), (edit connection) => {
    var cells_sent = 0, bytes = 0
    loop {
      reply = receive(edit connection)
      if reply is :edition(edition) { return Receipt { edition, cells_sent, bytes } }

      :question(question) = reply else fail BadMessage {}
      answer = sender.answer(sheet, question)
      answer_bytes = wire.frame(answer).size
      connection.idle_timeout = patience + patience_per_byte * answer_bytes
      wire.send(edit connection, answer)
      if answer is :cells(batch) { cells_sent += batch.count() }
      bytes += wire.frame(reply).size + answer_bytes
    }
  })
}

// Makes a request, and leaves the rest of the conversation to `converse`.
fn Remote.request<T: Owned>(
  self,
  intent: Intent,
  converse: fn(edit Connection) -> T fails Refusal | NotKept | NoVersion | BadMessage | EndReason,
) -> T {
  socket = net.connect(@server.host, @server.port)
  var connection = listener.wrap_outgoing(socket.id(), patience)
  {
    action = intent.action()
    wire.send(edit connection, Request { token: copy Str(@token.expose()), sheet: @sheet, action })
    converse(edit connection)
  } catch e {
    match e {
      Refusal(:out_of_order) => fail config.exit_error(2, "{Refusal.out_of_order.message}")
      Refusal(reason) => fail error.other("{reason.message}")
      NotKept { version, oldest, newest } => fail error.other(
        "version {version} isn't kept: the oldest is {oldest} and the newest is {newest}"
      )
      NoVersion(:too_early(time)) =>
        fail error.other("nothing had been published by {time_text(time)}")
      NoVersion(:unknown(time)) => fail error.other(
        "the version at {time_text(time)} isn't known, since an older server didn't keep its time"
      )
      BadMessage(_) => fail error.other("the server sent something that makes no sense")
      EndReason(_) => fail error.other("the connection was lost")
    }
  }
}

fn receive(edit connection: Connection) -> Reply {
  reply = wire.receive<Reply>(edit connection)
  if reply is :refused(reason) { fail reason }
  if reply is :not_kept(missing) { fail missing }
  if reply is :no_version(reason) { fail reason }
  reply
}

fn receive_edition(edit connection: Connection) -> Edition {
  :edition(edition) = receive(edit connection) else fail BadMessage {}
  edition
}
