// The server's side of one connection: it reads the request, and carries it out or refuses it.
import error
import net
import tasks
import server/config
import server/listener { Connection, EndReason }
import server/saved_state
import server/slots
import ./access
import ./cells { TooMuchText }
import ./protocol { NoVersion, NotKept, Refusal, Reply, Request }
import ./reads
import ./retention { Limits }
import ./state { State, database }
import ./update
import ./wire { BadMessage }
import ./work

const max_request_bytes = 4_096

// Only the request has a time limit. An update's answers may come over a slow link.
const max_request_time = 5m

// An update, a change list or an earlier version holds whole sheets in memory, so only a few run at
// once. Suppliers may be slow for as long as they like, so readers have a pool of their own. A
// token's holder gets two jobs, so that it can reconnect while the server still waits on its lost
// connection.
const max_large_jobs_per_pool = 3
const max_large_jobs_per_holder = 2

pub const options: listener.Options = listener.Options { idle_timeout: 2m, shutdown_timeout: 4s }

spec fn was_allowed(name: Str) -> Bool {
  any access.check(_, allowed, _) returned _ { allowed.sheet == name }
}

pub fn handle_connection(edit connection: Connection, tokens: config.Tokens, limits: Limits) {
  // The store isn't touched until the request has been allowed, so a refusal tells nothing.
  claim before saved_state.Database.state { access.check returned _ }
  claim before saved_state.Database.change { access.check returned _ }
  claim never uses saved_state.Store except [
    saved_state.Database.state,
    saved_state.Database.change,
  ]

  // Only the sheet that the request was allowed for is read or offered. Every other change takes
  // the offer's ticket, and touches only the sheet that it names.
  claim before State.current_edition(_, name) { was_allowed(name) }
  claim before State.history(_, name) { was_allowed(name) }
  claim before State.edition(_, name, _) { was_allowed(name) }
  claim before State.version_at(_, name, _, _) { was_allowed(name) }
  claim before State.ends_of(_, name, _) { was_allowed(name) }
  claim before State.page(_, name, _, _) { was_allowed(name) }
  claim before State.whole_sheet(_, name, _) { was_allowed(name) }
  claim before State.sheet(_, name, _) { was_allowed(name) }
  claim before State.sheet_before(_, name, _, _, _) { was_allowed(name) }
  claim before State.layout(_, name, _) { was_allowed(name) }
  claim before State.each_batch(_, name, _) { was_allowed(name) }
  claim before State.offer(_, name, _, _) { was_allowed(name) }

  handle_request(edit connection, tokens, limits) catch e {
    refusal: Refusal = match e {
      protocol.Refusal(reason) => reason
      NotKept(missing) => return wire.send(edit connection, Reply.not_kept(missing))
      NoVersion(reason) => return wire.send(edit connection, Reply.no_version(reason))
      BadMessage(_) => :bad_message
      TooMuchText(_) => :too_large
      error.Error(failure) => {
        Log.line("can't save a change: {failure}")
        :not_saved
      }
      EndReason(reason) => fail reason
    }

    wire.send(edit connection, Reply.refused(refusal))
  }
}

fn handle_request(edit connection: Connection, tokens: config.Tokens, limits: Limits) {
  // Nothing is done to a sheet unless the request names it and has been allowed.
  claim before update.run(_, name, _, _) {
    any access.check(_, allowed, _) returned _ {
      allowed.sheet == name and allowed.action is :send(_)
    }
  }

  claim before reads.send_status(_, name) { was_allowed(name) }
  claim before reads.send_history(_, name) { was_allowed(name) }
  claim before reads.send_sheet(_, name) { was_allowed(name) }
  claim before reads.send_version(_, _, name, _, _) { was_allowed(name) }
  claim before reads.send_changes(_, _, name, _, _) { was_allowed(name) }

  connection.mark_idle()  // A shutdown doesn't wait for a client that has asked for nothing.
  request = tasks.limit_waits(
    max_request_time,
    () => wire.receive<Request>(edit connection, max_request_bytes),
  )
  holder = access.check(connection.socket, request, tokens)
  now = Clock.now()
  leaving_room_for_readers(holder, () => {
    match request.action.intent() {
      :status => reads.send_status(edit connection, request.sheet)
      :history => reads.send_history(edit connection, request.sheet)
      :fetch(none) => reads.send_sheet(edit connection, request.sheet)
      :fetch(some(at)) => as_large_read(holder, saved => {
        reads.send_version(edit connection, saved, request.sheet, at, now)
      })
      :changes(period) => as_large_read(holder, saved => {
        reads.send_changes(edit connection, saved, request.sheet, period, now)
      })
      :send(offer) => {
        edition =
          as_large_job(holder, () => update.run(edit connection, request.sheet, offer, limits))
        wire.send(edit connection, Reply.edition(edition))
      }
    }
  })
}

// A request holds a connection even while it waits for a place, so suppliers get only half of them.
fn leaving_room_for_readers<E>(holder: Str, job: fn() fails E) {
  if access.is_reader(holder) { return job() }

  limit = slots.Limit {
    name: "connections",
    max_per_key: options.effective_max_connections().ceil_div(2),
  }

  slots.try_run(limit, "suppliers", job) else fail Refusal.busy
}

// The snapshot comes first, so that no version goes while the request waits for its place.
fn as_large_read<E>(holder: Str, send: fn(State) fails E) {
  saved = database.state()
  as_large_job(holder, () => send(saved.value))
}

fn as_large_job<R, E>(holder: Str, job: fn() -> R fails E) -> R {
  pool = if access.is_reader(holder) { "readers' jobs" } else { "suppliers' jobs" }
  in_slot(
    "jobs of {holder}",
    max_large_jobs_per_holder,
    () => in_slot(pool, max_large_jobs_per_pool, job),
  )
}

fn in_slot<R, E>(key: Str, max_slots: Int, job: fn() -> R fails E) -> R {
  // The wait is long enough for a silent client to time out, and give up its slot.
  slots.run_when_free(key, () => max_slots, options.idle_timeout + 10s, f: job)
    else fail Refusal.busy
}

pub fn send_goodbye(socket: net.Conn, reason: EndReason) {
  match reason {
    :full | :draining => _ = Net.write(socket, wire.frame(Reply.refused(:busy)))
    :idle | :too_long | :stopped(_) | :closed | :aborted => {}
  }
}
