import sim
import tasks
import ./matching
import ./pairing { Pairing }
import ./samples { numbers, price_sheet }
import ./sheet_csv { parse }

const any_layout = Layout { rows: Pairing(0, 0), columns: Pairing(0, 0) }
const any_time = Moment.epoch()

fn verified(text: Str) -> Checksummed { Checksummed(parse(text)) }

// Offers a sheet, and stages it in one page.
fn stage(edit state: State, text: Str, ticket_id: Str) -> Ticket {
  opening = state.offer("acme", parse(text).identity(), ticket_id)
  :opened(ticket) = opening else panic("the sheet is a new one")
  state.save_layout(ticket, any_layout)
  state.save_batch(ticket, Batch { rectangles: [], cells: Cells() })
  state.stage_page(ticket, parse(text).cells)
  ticket
}

const keep_two = retention.Limits { versions: 2 }

fn update(
  edit state: State,
  text: Str,
  limits: retention.Limits = keep_two,
  time: Moment = any_time,
) -> Edition {
  ticket = stage(edit state, text, "ticket for {text}")
  state.drop_oldest(ticket, limits)
  state.publish(ticket, verified(text), any_layout, time)
}

fn kept_versions(state: State) -> List<Int> { state.editions.all().map(row => row.key().1) }

test "a staged sheet isn't seen until it's published" {
  var state = State {}
  first = update(edit state, "a,1")
  ticket = stage(edit state, "a,2", "second")
  expect state.current_edition("acme") == first and state.sheet("acme", 1) == parse("a,1")

  second = state.publish(ticket, verified("a,2"), any_layout, any_time)
  expect state.current_edition("acme") == second and state.sheet("acme", 2) == parse("a,2")
}

test "a later offer voids an earlier one's ticket and pages, even if it's for the same sheet" {
  var state = State {}
  early = stage(edit state, each("a,1", "a,2"), "early")
  late = stage(edit state, "a,2", "late")
  expect state.stage_page(early, Cells()) fails :superseded
  expect state.publish(early, verified("a,2"), any_layout, any_time) fails :superseded
  expect state.stage_piece(early, Piece {}) fails :superseded
  expect state.drop_oldest(early, keep_two) fails :superseded
  expect state.abandon(early) fails :superseded

  _ = state.publish(late, verified("a,2"), any_layout, any_time)
  expect state.sheet("acme", 1) == parse("a,2")
}

test "offering the current sheet makes no new version, and ends any other upload" {
  var state = State {}
  first = update(edit state, "a,1")
  ticket = stage(edit state, "a,2", "second")
  expect state.offer("acme", first.identity, "third") == :unchanged(first)
  expect state.publish(ticket, verified("a,2"), any_layout, any_time) fails :superseded
}

test "only the newest versions are kept, and only the last one's layout" {
  var state = State {}
  keep = each(2..=5)
  for week in 1..=5 {
    _ = update(edit state, "a,{week}", retention.Limits { versions: keep })
  }

  expect kept_versions(state) == numbers(6 - keep, 6)
  expect state.pages.size() == keep and state.layouts.size() == 1
  expect state.uploads.size() == 0 and state.batches.size() == 0
}

test "the oldest versions go sooner where they take too much room, but the last two stay" {
  var state = State {}
  limits = retention.Limits { versions: 60, older_bytes: 30 }
  for week in 1..=5 { _ = update(edit state, "a,{week}", limits) }  // Each takes 10 bytes.
  expect kept_versions(state) == [2, 3, 4, 5]

  _ = update(edit state, "long".repeat(10), limits)
  expect kept_versions(state) == [3, 4, 5, 6]

  _ = update(edit state, "a,7", limits)
  expect kept_versions(state) == [6, 7]
}

fn rules_allow(before: State, after: State) -> Bool {
  var tx = saved_state.fake_tx("", Moment.epoch())
  saved_state.run_rules(before, after, edit tx)
  tx.broken_rule is none
}

// Returns whether the rules allow an edit, while version 1 is published and "a,2" is on offer.
fn is_allowed(make_edit: fn(edit State, Ticket) fails Refusal) -> Bool {
  var before = State {}
  _ = update(edit before, "a,1")
  ticket = stage(edit before, "a,2", "second")

  var after = copy before
  make_edit(edit after, ticket)
  rules_allow(before, after)
}

test "the store refuses a sheet that wasn't offered, and an edit to a published one" {
  (offered, other) = (verified("a,2"), verified("a,3"))
  expect is_allowed((state, ticket) => _ = state.publish(ticket, offered, any_layout, any_time))
  expect not is_allowed((state, ticket) => {
    state.pages.put(("acme", 2, 0), Page { cells: other.sheet.cells })
    _ = state.publish(ticket, other, any_layout, any_time)
  })

  expect not is_allowed((state, _) => state.pages.remove(("acme", 1, 0)))
}

test "the store refuses to withdraw the current edition, or to give it another identity" {
  offered = Published { identity: parse("a,2").identity() }
  expect not is_allowed((state, _) => state.editions.remove(("acme", 1)))
  expect not is_allowed((state, _) => state.editions.put(("acme", 1), offered))
}

// Returns whether the rules allow some of versions 1 to 4 to go, perhaps as version 5 is published.
fn may_drop(versions: [Int], is_publishing: Bool) -> Bool {
  var before = State {}
  for week in 1..=4 {
    _ = update(edit before, "a,{week}", retention.Limits { versions: 4 })
  }

  ticket = stage(edit before, "a,5", "fifth")

  var after = copy before
  if is_publishing {
    _ = after.publish(ticket, verified("a,5"), any_layout, any_time)
  }

  for version in versions { after.editions.remove(("acme", version)) }
  rules_allow(before, after)
}

test "the store drops only the oldest versions, and only as another is published" {
  expect may_drop([1, 2, 3], is_publishing: true)
  expect not may_drop([1], is_publishing: false)
  expect not may_drop([2], is_publishing: true)
  expect not may_drop([1, 2, 3, 4], is_publishing: true)
}

// Returns what readers get if "a,00,,b" is published from these pages, or none if it's stopped.
fn publish_from(pages: Str) -> Sheet? {
  sheet = verified("a,00,,b")
  tasks.isolated(() => {
    var state = State {}
    :opened(ticket) = state.offer("acme", sheet.identity, "id") else panic("the sheet is a new one")
    for page in pages.split('|') { state.stage_page(ticket, parse(page).cells) }
    _ = state.publish(ticket, sheet, any_layout, any_time)
    state.sheet("acme", 1)
  }) catch _ {
    return none
  }
}

test "a sheet is published from any pages that hold just its cells" {
  expect publish_from(each("a,00,,b", "a|00,,b", "a,00,|b", "a|00|,b")) == parse("a,00,,b")
}

test "a sheet isn't published if a page is missing, repeated, out of order or different" {
  pages = each(
    "",
    "a,00",
    ",b",
    "a,00|a,00|,b",
    ",b|a,00",
    "a,00|,b|,b",
    "a,0,0,b",
    "a,00,,c",
    "a,00||,b",
  )
  sim.allow_panics(1)
  expect publish_from(pages) is none
}

// ## Patches

// Publishes a sheet as an update does, and returns the state as it was just before.
fn update_with_patch(edit state: State, sheet: Sheet, limits: retention.Limits) -> State {
  :opened(ticket) = state.offer("acme", sheet.identity(), "id") else return copy state
  old_sheet = state.whole_sheet("acme", ticket.version - 1)
  layout = matching.layout_between(old_sheet, sheet)
  patch = Patch.between(old_sheet, sheet, layout)
  if sheet.cells.count() > 0 { state.stage_page(ticket, sheet.cells) }
  for piece in patch?.pieces else [] { state.stage_piece(ticket, piece) }

  staged = copy state
  if patch is some(made) { state.keep_as_patch(ticket, made) }
  state.drop_oldest(ticket, limits)
  _ = state.publish(ticket, Checksummed(sheet), layout, any_time)
  staged
}

const sixty = retention.Limits { versions: 60 }

fn in_week(number: Int) -> Sheet {
  price_sheet("code name price", numbers(number, 100 + number), repriced: [50 + number])
}

type Step = add(u8) | remove(u8) | reprice(u8) | move(u8) | turn_columns | toggle_brand | empty

// Returns the sheet that a supplier sends after each step.
fn sheets_after(steps: [Step]) -> List<Sheet> {
  var products = numbers(0, 12), repriced = List<Int>(), sent = List<Sheet>()
  var columns: List<Text> = ["code", "name", "price"]
  for step in steps {
    match step {
      :add(at) => products.insert(at % products.size, Int(at))
      :remove(at) => if products.size > 1 { _ = products.remove(at % products.size) }
      :reprice(at) => repriced = [products[at % products.size]]
      :move(at) => products.push(products.remove(at % products.size))
      :turn_columns => columns.push(columns.remove(0))
      :toggle_brand => if columns.has("brand") {
        columns.retain(column => column != "brand")
      } else {
        columns.insert(1, "brand")
      }
      :empty => {}
    }

    sent.push(
      if step is :empty {
        Sheet.empty()
      } else {
        price_sheet(columns.join(" "), products, repriced)
      }
    )
  }

  sent.dedup()
  sent
}

test "each kept version reads as it was sent, by itself or from any later one" (steps: [Step; 12]) {
  var state = State {}
  sent = sheets_after(steps)
  for sheet in sent {
    _ = update_with_patch(edit state, sheet, retention.Limits { versions: 9 })
  }

  expect kept_versions(state) == numbers(max(1, sent.size - 8), sent.size + 1)
  for version in kept_versions(state) {
    expect state.sheet("acme", version) == sent[version - 1]
    for later in version + 1..=sent.size {
      expect state.sheet_before("acme", version, later, sent[later - 1]) == sent[version - 1]
    }
  }
}

test "a patch takes the place of a version's pages, counts as its size, and goes with it" {
  var state = State {}

  // A sheet takes some 3,900 bytes, and a patch 124, for one row, two prices and three runs.
  limits = retention.Limits { versions: 60, older_bytes: 680 }
  for number in 1..=9 { _ = update_with_patch(edit state, in_week(number), limits) }
  expect kept_versions(state) == [4, 5, 6, 7, 8, 9]
  expect (state.pages.size(), state.outlines.size(), state.pieces.size()) == (1, 5, 5)
}

test "an update that staged a patch and was never published leaves none of it" {
  var state = State {}
  _ = update_with_patch(edit state, in_week(1), sixty)
  state = update_with_patch(edit state, in_week(2), sixty)
  expect state.pieces.size() == 1 and state.sheet("acme", 1) == in_week(1)

  _ = update_with_patch(edit state, in_week(each(1..=3)), sixty)
  expect state.pieces.size() == state.outlines.size() and state.sheet("acme", 1) == in_week(1)
}

test "a patch that has been damaged is never read as its sheet" {
  var state = State {}
  for number in 1..=2 { _ = update_with_patch(edit state, in_week(number), sixty) }
  _ = state.pieces.update(("acme", 1, 0), piece => piece.indexes.swap(0, 1))
  sim.allow_panics(1)
  expect tasks.isolated(() => state.sheet("acme", 1)) fails _
}

test "the store refuses an edit to a patch" {
  var before = State {}
  for number in 1..=2 { _ = update_with_patch(edit before, in_week(number), sixty) }

  var after = copy before
  match each(0..3) {
    0 => after.outlines.remove(("acme", 1))
    1 => after.pieces.remove(("acme", 1, 0))
    else => after.pieces.put(("acme", 1, 1), Piece {})
  }

  expect not rules_allow(before, after)
}

test "two whole versions with no times, as an older server saved them, stay as more follow" {
  var state = State {}
  for version in 7..=8 {
    state.editions.put(("acme", version), Published { identity: in_week(version).identity() })
    state.pages.put(("acme", version, 0), Page { cells: in_week(version).cells })
    state.layouts.put(("acme", version), any_layout)
  }

  for number in 9..=10 { _ = update_with_patch(edit state, in_week(number), sixty) }
  expect state.history("acme").map(kept => kept.published) == [none, none, any_time, any_time]
  version = each(7..10)
  expect state.sheet("acme", version) == in_week(version)
  expect state.sheet_before("acme", version, 10, in_week(10)) == in_week(version)
}

// ## Times

fn at_ms(ms: Int) -> Moment { Moment.from_ms(ms) }

// Publishes a version at each of these times, in milliseconds.
fn publish_at(edit state: State, times: [Int], keep: retention.VersionCount) {
  for ms in times {
    text = "after,{state.current_edition("acme")?.version else 0}"
    _ = update(edit state, text, retention.Limits { versions: keep }, at_ms(ms))
  }
}

test "a time leads to the last version published by its second, whatever has gone" (
  tenths: [u8; 7],
  asked: u8,
  now: u8,
) {
  var state = State {}
  publish_at(edit state, tenths.map(tenth => Int(tenth) * 100), keep: each(2, 4, 7))

  var expected = 0
  for at, tenth in tenths {
    if tenth / 10 <= asked / 10 { expected = at + 1 }
  }

  expect state.version_at("acme", at_ms(Int(asked) * 100), at_ms(Int(now) * 100)) == expected
}

test "a version is never given for a time before its own, though the clock was set back" {
  var state = State {}
  publish_at(edit state, [10_000, 30_000, 20_000, 90_000], keep: each(2, 4))
  found =
    [9, 10, 20, 30, 89, 90].map(s => state.version_at("acme", at_ms(s * 1_000), at_ms(40_000)))
  expect found == [0, 1, 3, 3, 3, 4]
}

// Versions 7 and 8, as an older server left them.
fn left_by_older_server(time: Moment?) -> State {
  var state = State {}
  for version in 7..=8 {
    state.editions.put(("acme", version), Published { identity: in_week(version).identity(), time })
  }

  state
}

test "a current version that has no time is given only for a time that isn't past" {
  state = left_by_older_server(time: none)
  expect state.version_at("acme", at_ms(each(50_000, 99_000)), now: at_ms(50_999)) == 8
  expect state.version_at("acme", at_ms(each(0, 49_000)), now: at_ms(50_000)) fails :unknown(_)
}

test "a time is refused if it may fall in a version whose time an older server didn't keep" {
  var state = left_by_older_server(time: none)
  publish_at(edit state, [20_000, 30_000], keep: each(2, 4))
  now = at_ms(each(0, 50_000))
  expect state.version_at("acme", at_ms(19_000), now) fails :unknown(_)
  expect state.version_at("acme", at_ms(20_000), now) == 9
}

test "the time before the versions that an older server kept isn't taken for the empty sheet" {
  state = left_by_older_server(time: at_ms(20_000))
  expect state.version_at("acme", at_ms(19_000), now: at_ms(50_000)) fails :unknown(_)
  expect state.version_at("acme", at_ms(20_000), now: at_ms(50_000)) == 8
}
