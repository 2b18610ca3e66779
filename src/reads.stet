// The requests that only read. Each uses one snapshot, which outlasts any update that's published
// while it's being sent.
import server/listener { Connection }
import ./cells { batch_bytes }
import ./changes { Change, ChangeList }
import ./matching
import ./points { At }
import ./protocol { Period, Refusal, Reply, Span }
import ./state { State, database }
import ./wire
import ./work

pub fn send_status(edit connection: Connection, name: Str) {
  edition = database.state().current_edition(name) else fail Refusal.no_such_sheet
  wire.send(edit connection, Reply.edition(edition))
}

pub fn send_history(edit connection: Connection, name: Str) {
  versions = database.state().history(name)
  if versions.is_empty() { fail Refusal.no_such_sheet }
  wire.send(edit connection, Reply.history(versions))
}

pub fn send_sheet(edit connection: Connection, name: Str) {
  saved = database.state()
  edition = saved.current_edition(name) else fail Refusal.no_such_sheet
  wire.send(edit connection, Reply.edition(edition))

  var number = 0
  while saved.page(name, edition.version, number) is some(page) {
    wire.send(edit connection, Reply.cells(page))
    number += 1
  }
}

pub fn send_version(edit connection: Connection, saved: State, name: Str, at: At, now: Moment) {
  version = match at {
    :number(number) => number
    :time(time) => work.aside(() => saved.published_at(name, time, now))
  }

  edition = saved.edition(name, version)
  sheet = work.aside(() => Frozen.of(saved.sheet(name, version)))
  wire.send(edit connection, Reply.edition(edition))
  sheet.cells.each_batch(batch => wire.send(edit connection, Reply.cells(batch)))
}

pub fn send_changes(
  edit connection: Connection,
  saved: State,
  name: Str,
  period: Period,
  now: Moment,
) {
  // Only a time takes a search.
  span = period.as_span() else work.aside(() => saved.span_of(name, period, now))
  (since, at) = saved.ends_of(name, span)
  if since.identity != at.identity {
    list = work.aside(() => {
      new_sheet = saved.sheet(name, at.version)
      old_sheet = saved.sheet_before(name, since.version, at.version, new_sheet)

      // The last update saved its matching, which makes the usual request quick.
      layout = if span == Span {} {
        saved.layout(name, at.version) else panic("an edition is published with its layout")
      } else {
        matching.layout_between(old_sheet, new_sheet)
      }

      Frozen.of(ChangeList(old_sheet, new_sheet, layout))
    })

    send_batches(edit connection, list.value)
  }

  wire.send(edit connection, Reply.changes([]))
}

fn send_batches(edit connection: Connection, list: ChangeList) {
  var batch = List<Change>(), bytes = 0
  list.each(change => {
    bytes += rough_size(change)
    batch.push(change)
    if bytes >= batch_bytes {
      wire.send(edit connection, Reply.changes(replace(edit batch, [])))
      bytes = 0
    }
  })

  if not batch.is_empty() { wire.send(edit connection, Reply.changes(batch)) }
}

fn rough_size(change: Change) -> Int {
  positions = 32
  positions + change.item.size + change.heading.size + change.old_value.size + change.new_value.size
}
