// These tests run the real server and the real client on a simulated network, disk and clock.
import bytes
import tasks
import time
import server/scenarios {
  CommandResult, checkpoint, close, host, kill, move_clock, power_loss, send_sigterm,
  set_disk_fault, start, stored_rows, wait, write_bytes, write_bytes_until,
}
import ./cells { max_cell_bytes }
import ./protocol { Action, Answer, Period, Reply, Request, Span }
import ./samples { numbers, price_sheet, sheet_by }
import ./sender
import ./sheet_csv
import ./wire

with scenarios

const last_week = "code,price\n007,1.50\n008,0\n009,2\n"
const this_week = "code,unit,price\n007,kg,1.50\n008,,0.10\n009,l,2\n"  // five cells are new

fn with_server(scene: fn()) { with_server_options([], scene) }

fn with_server_options(options: [Text], scene: fn()) {
  holders = ["acm", "acme", "acme2", "rival", "reader/kitchen", "reader/bar"]
  tokens = holders.map(name => "{name}:{token_of(name)}").join(",")
  command: List<Text> = ["TOKENS={tokens}", "serve", "--listen", "0.0.0.0:8090"]
  scenarios.run(main, settings: command + options, scene)
}

fn token_of(holder: Str) -> Text { "the-secret-token-of-{holder}" }

// The client has a machine of its own, so that it and the server can fail separately.
fn write_csv(file: Str, text: Str) { host("client").write_file(file, text) }

fn run(command: Str, holder: Str = "acme") -> CommandResult {
  host("client").run_command("TOKEN={token_of(holder)} {command} --server server:8090")
}

// Publishes a sheet, and returns the number of cells that it took.
fn send_cells(text: Str) -> Int? {
  write_csv("prices.csv", text)
  outcome = run("send acme prices.csv")
  expect outcome.exit_code == 0 and outcome.stderr == ""
  expect fetch() == text
  outcome.stdout.lines()[1].words().get(1)?.to_int()
}

fn fetch() -> Text { run("fetch acme").stdout }

// These play a sender of `text` by hand, on a connection that stays open.
fn offer(connection: Str, text: Str, supplier: Str = "acme") -> Reply? {
  answer_until_asked_for_cells(connection, text, offer_frame(text, supplier))
}

fn offer_frame(text: Str, supplier: Str = "acme") -> List<u8> {
  action = Action.send(sheet_csv.parse(text).identity())
  wire.frame(Request { token: token_of(supplier), sheet: supplier, action })
}

fn send_batch(connection: Str, text: Str, cells_csv: Str) -> Reply? {
  batch = Answer.cells(sheet_csv.parse(cells_csv).cells)
  answer_until_asked_for_cells(connection, text, wire.frame(batch))
}

fn answer_until_asked_for_cells(connection: Str, text: Str, first_frame: [u8]) -> Reply? {
  var reply = exchange(connection, first_frame)
  while reply is some(:question(question)) and question is not :cells(_) {
    reply = exchange(connection, wire.frame(sender.answer(sheet_csv.parse(text), question)))
  }

  reply
}

fn exchange(connection: Str, frame: [u8]) -> Reply? {
  received = write_bytes(connection, frame, 10s)
  bytes.try_decode<Reply>(try received.bytes().slice(4, received.bytes().size))
}

fn is_failure(outcome: CommandResult, message: Str) -> Bool {
  outcome.exit_code == 1 and outcome.stdout == "" and outcome.stderr.contains(message)
}

test "a sheet that was never sent can't be read" {
  with_server(() => {
    command = each(
      "status",
      "fetch",
      "changes",
      "history",
      "fetch --at 1",
      "changes --since 0",
      "fetch --at 2027-01-08",
      "changes --since 2027-01-08",
    )
    expect is_failure(run("{command} acme"), "that sheet hasn't been published")
  })
}

test "a frame that's too large, or isn't a request, closes the connection" {
  with_server(() => {
    frame: List<u8> = each([0, 0, 16, 1], [0, 0, 0, 1, 255])
    reply = write_bytes("stranger", frame, 1s)
    expect reply.bytes() == wire.frame(Reply.refused(:bad_message))
    expect reply.is_closed()
  })
}

test "a published sheet survives a power failure, exactly as it was written" {
  with_server(() => {
    text = "code,price,note\n007,0,\n7,0.50,\"crème, \"\"fraîche\"\"\n\"\n,00, \n"
    expect send_cells(text) == 12
    power_loss()
    start([])
    expect fetch() == text
  })
}

test "sending the same sheet again costs nothing, and makes no new version" {
  with_server(() => {
    expect send_cells("a,1\n") == 2
    expect send_cells("a,1\n") == 0
    expect run("status acme").stdout.starts_with("version 1: 1 row, 2 columns, checksum ")
  })
}

test "a sheet can be emptied and filled again" {
  with_server(() => {
    expect ["a,1\n", "", "b\n"].map(text => send_cells(text)) == [2, 0, 1]
  })
}

test "cells that don't have the offered checksum are never published" {
  with_server(() => {
    _ = send_cells("old\n")
    expect offer("liar", "007") is some(:question(:cells(_)))
    expect send_batch("liar", "007", "7") == :refused(:wrong_checksum)
    expect fetch() == "old\n"
    expect send_cells("007\n") == 1
  })
}

test "a batch with no cells, or too many, is refused" {
  with_server(() => {
    expect offer("sender", "a,b") is some(:question(:cells(_)))
    expect send_batch("sender", "a,b", each("", "a,b,c")) == :refused(:bad_message)
  })
}

test "a full disk leaves the old sheet, and the update works once there's room" {
  with_server(() => {
    _ = send_cells("a,1\n")
    write_csv("next.csv", "a,2\n")
    set_disk_fault(:full)
    expect is_failure(run("send acme next.csv"), "the server couldn't save its data")
    expect fetch() == "a,1\n"

    set_disk_fault(:ok)
    _ = send_cells("a,2\n")
  })
}

test "a sheet that's too wide is told its line and the limit" {
  with_server(() => {
    _ = send_cells(last_week)
    write_csv("wide.csv", "x,".repeat(2_000) + "x\n")
    outcome = run("send acme wide.csv")
    expect outcome.exit_code == 1
    expect outcome.stderr == "error: line 1: a sheet can have at most 2000 columns\n"
    expect fetch() == last_week
    expect send_cells("x,".repeat(1_999) + "x\n") == 2_000
  })
}

const capitalized = "code,Price\nA1,1.60\nB2,3.10\n"

fn with_capitalized(scene: fn()) {
  with_server(() => {
    _ = send_cells("code,price\nA1,1.50\nB2,3.00\n")
    _ = send_cells(capitalized)
    scene()
  })
}

test "a file that ends in a blank line is told that line's width" {
  with_capitalized(() => {
    write_csv("blank.csv", "code,price\nA1,1.70\n\n")
    expect run("send acme blank.csv") == CommandResult {
      exit_code: 1,
      stderr: "error: line 3: the row's width is 1, and should be 2\n",
    }

    expect fetch() == capitalized
  })
}

test "a second server can't open the same data, and the first goes on" {
  with_capitalized(() => {
    second = scenarios.run_command("serve --listen 0.0.0.0:8091")
    expect second.exit_code == 3 and fetch() == capitalized
  })
}

test "a command that has no token is told to set one" {
  with_capitalized(() => {
    outcome = host("client").run_command("status acme --server server:8090")
    expect outcome.exit_code == 2 and outcome.stderr.contains("set TOKEN to your token")
  })
}

test "an inserted column costs just its own cells" {
  with_server(() => {
    expect send_cells("code,price\n007,1.50\n008,0\n") == 6
    expect send_cells("code,unit,price\n007,kg,1.50\n008,,0\n") == 3
  })
}

test "the change list is that of the last update, and survives a restart" {
  with_server(() => {
    for text in ["a\n", last_week, this_week, this_week] { _ = send_cells(text) }
    power_loss()
    start([])
    expect run("changes acme").stdout.lines() == [
      "change,row,column,old_row,old_column,item,heading,old_value,new_value",
      "column_inserted,,2,,,,unit,,",
      "cell_changed,3,3,3,2,008,price,0,0.10",
    ]
  })
}

test "a change list that takes several batches has each line once" {
  with_server(() => {
    _ = send_cells(long_sheet("1.50"))
    _ = send_cells(long_sheet("1.60").replace("bb", "BB").replace("cc", "CC").replace("ee", "EE"))
    lines = run("changes acme").stdout.lines()[1..]
    expect lines.map(line => copy line.first_bytes(16))
      == ["cell_changed,2,2", "cell_changed,3,2", "cell_changed,5,2", "cell_changed,9,2"]
  })
}

test "in a sheet's first change list, everything is inserted" {
  with_server(() => {
    _ = send_cells("a\n")
    expect run("changes acme").stdout.lines()[1..]
      == ["column_inserted,,1,,,,a,,", "row_inserted,1,,,,a,,,"]
  })
}

// Publishes a sheet's true cells, after giving another sheet's fingerprints.
fn send_with_fingerprints_of(other: Str, text: Str) {
  var reply = exchange("misleading", offer_frame(text))
  while reply is some(:question(question)) {
    sheet = sheet_csv.parse(if question is :columns | :rows(_, _, _) { other } else { text })
    reply = exchange("misleading", wire.frame(sender.answer(sheet, question)))
  }

  expect reply is some(:edition(_))
}

test "a sender's false fingerprints can't hide a new price" {
  with_server(() => {
    _ = send_cells("item,each\nsalt,1\noil,2\nrice,3\ntea,4\njam,5\negg,6\nham,7\n")
    send_with_fingerprints_of(
      "x,x\n".repeat(9),
      "item,per unit\nfig,8\nsalt,1\noil,2\nrice,3\ntea,9\njam,5\negg,6\nham,7\n",
    )
    expect run("changes acme").stdout.lines()[1..] == [
      "row_inserted,2,,,,fig,,,",
      "cell_changed,1,2,1,2,item,per unit,each,per unit",
      "cell_changed,6,2,5,2,tea,per unit,4,9",
    ]
  })
}

// ## Interruptions

// Publishes last week's sheet, and sends two of this week's new cells on an open connection.
fn begin_update(connection: Str) {
  _ = send_cells(last_week)
  expect offer(connection, this_week) is some(:question(:cells(_)))
  expect send_batch(connection, this_week, "unit,kg") is some(:question(:cells(_)))
}

type Interruption = hang_up | go_silent | shutdown | power_failure

fn interrupt(connection: Str, interruption: Interruption) {
  match interruption {
    :hang_up => close(connection)
    :go_silent => {}
    :shutdown => send_sigterm()
    :power_failure => power_loss()
  }

  if interruption is :shutdown | :power_failure { start([]) }
}

test "an interrupted update goes on from its last batch, and the old sheet is served meanwhile" {
  with_server(() => {
    begin_update("sender")
    interrupt("sender", each(Interruption.all))
    expect fetch() == last_week
    expect send_cells(this_week) == 3
  })
}

// The last two columns swap places, but their fingerprints are alike, so the server copies them
// wrongly. A column and a row are inserted as well.
const before_swap = "a,1,1\nb,0,1\nc,1,0\nd,0,1\n"
const after_swap = "a,v,1,1\nb,w,1,0\nc,x,0,1\nd,y,1,0\ne,z,0,0\n"

// How many answers that update takes, and the cells that are new or were copied wrongly.
const swap_answers = 15
const swap_cells: List<Size> = [1, 5, 6, 7, 9, 10, 11, 13, 14, 15, 16, 17, 18, 19]

// What a sender saw. The server saves a batch before it says any more, and cells go by index.
data Session {
  answers: Int = 0,
  asked: List<Size> = [],
  saved: List<Size> = [],
  is_done: Bool = false,
}

// Plays an honest sender that sends two cells at a time, and stops after so many answers.
fn play_sender(connection: Str, text: Str, max_answers: Int = 1_000) -> Session {
  sheet = sheet_csv.parse(text)
  var session = Session {}, reply = exchange(connection, offer_frame(text))
  while reply is some(:question(question)) and session.answers < max_answers {
    var answer = sender.answer(sheet, question), sent = List<Size>()
    if question is :cells(rectangles) {
      for rectangle in rectangles { sheet.shape.each_index(rectangle, index => sent.push(index)) }
      session.asked.extend(sent)
      sent.truncate(2)
      answer = :cells(sheet_by(1, sent.size, (_, at) => sheet.cells.at(sent[at])).cells)
    }

    reply = exchange(connection, wire.frame(answer))
    session.answers += 1
    if reply is some(:question(_) | :edition(_)) { session.saved.extend(sent) }
  }

  session.is_done = reply is some(:edition(_))
  session
}

test "wherever an update stops, it needs just the cells that weren't saved" {
  with_server(() => {
    _ = send_cells(before_swap)
    stop = each(0..=swap_answers)
    first = play_sender("first", after_swap, max_answers: stop)
    expect first.is_done == (stop == swap_answers)

    interrupt("first", each(Interruption.all))
    expect fetch() == if first.is_done { after_swap } else { before_swap }

    second = play_sender("second", after_swap)
    expect second.is_done and fetch() == after_swap
    expect not second.asked.any(index => first.saved.has(index))
    expect (first.saved + second.saved).sorted() == swap_cells
  })
}

test "whichever write a crash stops, no cell that was saved is asked for again" {
  with_server(() => {
    _ = send_cells(before_swap)
    first = simulate(() => play_sender("first", after_swap))
    served = fetch()
    expect served == after_swap or (served == before_swap and not first.is_done)

    second = play_sender("second", after_swap)
    expect second.is_done and fetch() == after_swap
    expect second.asked.all(index => swap_cells.has(index) and not first.saved.has(index))
  })
}

// It takes three pages, and the last has just the final row.
fn long_sheet(price: Str) -> Text {
  rows = "abcdefgh".char_list().map(code => "{code},{"{code}".repeat(max_cell_bytes)}\n")
  rows.join("") + "salt,{price}\n"
}

// Sends the one cell that an update of the long sheet needs, and returns once so many of its pages
// are on the disk.
fn stage_pages(connection: Str, count: Int) {
  _ = send_cells(long_sheet("1.50"))
  expect offer(connection, long_sheet("1.60")) is some(:question(:cells(_)))

  set_disk_fault(:slow(2s))
  _ = write_bytes(connection, wire.frame(Answer.cells(sheet_csv.parse("1.60").cells)), 1s)
  wait(2s * (count + 1))
  expect stored_rows("pages").size == 3 + count and stored_rows("editions").size == 1
}

test "an update that stops between its pages shows none of them, and needs no more cells" {
  with_server(() => {
    stage_pages("first", each(1..=3))
    power_loss()
    set_disk_fault(:ok)
    start([])
    expect fetch() == long_sheet("1.50")

    // Whichever sheet comes next, it gets none of the pages that were left.
    (price, cost) = each(("1.60", 0), ("1.70", 1))
    expect send_cells(long_sheet(price)) == cost
  })
}

test "an offer that comes between another's pages isn't mixed with them" {
  with_server(() => {
    stage_pages("early", 1)
    (price, cost) = each(("1.60", 0), ("1.70", 1))
    expect send_cells(long_sheet(price)) == cost
    expect exchange("early", []) == :refused(:superseded)
  })
}

test "an offer of another sheet starts afresh, and the earlier sender can't write into it" {
  with_server(() => {
    begin_update("early")
    expect send_cells("code,brand,price\n007,x,1.50\n008,y,0\n009,z,2\n") == 4
    expect send_batch("early", this_week, ",l") == :refused(:superseded)
  })
}

test "whatever fails, the sheet is the old one or the new one, and a confirmed one is kept" {
  with_server(() => {
    _ = send_cells(last_week)
    write_csv("next.csv", this_week)
    outcome = simulate(() => run("send acme next.csv"))

    served = fetch()
    expect served == this_week or (served == last_week and outcome.exit_code != 0)

    _ = send_cells(this_week)
    power_loss()
    start([])
    expect run("status acme").stdout.starts_with("version 2:") and fetch() == this_week
  })
}

test "with two senders and a reader at once, only whole sheets are seen" {
  with_server(() => {
    other = "price,code\n9,008\n1.50,007\n"
    _ = send_cells(last_week)
    write_csv("first.csv", this_week)
    write_csv("second.csv", other)
    (first, second, seen) = simulate(only: [], () => {
      tasks.all(() => run("send acme first.csv"), () => run("send acme second.csv"), () => fetch())
    })

    expect seen == last_week or seen == this_week or seen == other
    for outcome in [first, second] {
      expect outcome.exit_code == 0 or is_failure(outcome, "has taken over")
    }

    served = fetch()
    expect (served == this_week and first.exit_code == 0)
      or (served == other and second.exit_code == 0)
  })
}

// ## Versions

const january: List<Text> = [
  "code,price 1 Jan\nA1,1.50\nB2,3.00\nC3,4.25\n",
  "code,price 8 Jan\nA1,1.60\nB2,3.10\nC3,4.25\nD4,0.90\n",
  "",
  "code,price 15 Jan\nA1,1.70\nB2,3.00\nZ9,4.25\n",
]

fn with_january(scene: fn()) {
  with_server_options(["--keep", "4"], () => {
    for text in january { _ = send_cells(text) }
    scene()
  })
}

fn kitchen(command: Str) -> CommandResult { run(command, "reader/kitchen") }

fn kept_versions() -> List<Int?> {
  kitchen("history acme").stdout.lines()[1..].map(line => line.cut(',').0.to_int())
}

test "the history has each version's time, size and checksum" {
  with_server_options(["--keep", "4"], () => {
    var expected = "version,published,rows,columns,checksum\n"
    for at, size in ["4,2", "5,2", "0,0", "4,2"] {
      // Each is sent within one second, so that its time is known.
      move_clock(Duration.from_ms(3_600_000 - checkpoint().at % 3_600_000))
      write_csv("prices.csv", january[at])
      receipt = run("send acme prices.csv").stdout
      checksum = receipt.lines()[0].cut_last(' ').1 else ""
      expected.add("{at + 1},2027-03-01T1{at}:00:00Z,{size},{checksum}\n")
    }

    expect kitchen("history acme") == CommandResult { stdout: expected }
  })
}

test "sending the current sheet leaves the history, and sending an earlier one adds to it" {
  with_january(() => {
    history = kitchen("history acme")
    _ = send_cells(january[3])
    expect kitchen("history acme") == history

    _ = send_cells(january[1])
    expect kept_versions() == [2, 3, 4, 5]
  })
}

test "a server keeps 60 versions unless it's told otherwise" {
  with_server(() => {
    for week in 1..=61 { expect play_sender("week {week}", "{week}\n").is_done }
    expect kept_versions().size == 60 and kept_versions()[0] == 2
  })
}

test "a server won't start with a number of versions that's out of range" {
  with_server(() => {
    keep = each("1", "1001", "0", "-2", "2.5", "all")
    outcome = host("other")
      .run_command("TOKENS=a:{token_of("a")} serve --listen 0.0.0.0:8091 --keep {keep}")
    expect outcome.exit_code == 2 and outcome.stderr.contains("--keep")
  })
}

test "each kept version can be fetched, even after a power failure" {
  with_january(() => {
    power_loss()
    start([])
    for at, text in january {
      expect kitchen("fetch acme --at {at + 1}") == CommandResult { stdout: text }
    }
  })
}

fn is_not_kept(command: Str, version: Int) -> Bool {
  is_failure(
    kitchen(command),
    "version {version} isn't kept: the oldest is 2 and the newest is 5\n",
  )
}

test "a version that has gone, or is still to come, isn't fetched" {
  with_january(() => {
    _ = send_cells(january[1])

    // The next version is on its way.
    expect offer("sender", last_week) is some(:question(_))
    for version in [1, 6, Int.max_value()] {
      expect is_not_kept("fetch acme --at {version}", version)
    }
  })
}

test "an earlier version that takes several batches is fetched whole" {
  with_server(() => {
    for price in ["1.50", "1.60"] { _ = send_cells(long_sheet(price)) }
    expect stored_rows("outlines").size == 1
    expect kitchen("fetch acme --at 1").stdout == long_sheet("1.50")
  })
}

fn listed(command: Str) -> List<Text> {
  outcome = kitchen(command)
  expect outcome.exit_code == 0 and outcome.stdout.starts_with(sheet_csv.change_headings)
  outcome.stdout.lines()[1..].map(line => copy line)
}

test "the list since an earlier version leaves out what came between" {
  with_january(() => {
    expect listed("changes acme --since 1") == [
      "row_removed,,,4,,C3,,,",
      "row_inserted,4,,,,Z9,,,",
      "cell_changed,1,2,1,2,code,price 15 Jan,price 1 Jan,price 15 Jan",
      "cell_changed,2,2,2,2,A1,price 15 Jan,1.50,1.70",
    ]

    expect listed("changes acme --since 4") == []
    expect listed("changes acme --since 0") == listed("changes acme")
    expect listed("changes acme").map(line => copy line.cut('_').0)
      == ["column", "column", "row", "row", "row", "row"]
  })
}

test "an earlier update's list can still be read" {
  with_january(() => {
    expect listed(each("changes acme --at 2", "changes acme --since 1 --at 2")) == [
      "row_inserted,5,,,,D4,,,",
      "cell_changed,1,2,1,2,code,price 8 Jan,price 1 Jan,price 8 Jan",
      "cell_changed,2,2,2,2,A1,price 8 Jan,1.50,1.60",
      "cell_changed,3,2,3,2,B2,price 8 Jan,3.00,3.10",
    ]
  })
}

test "the list between any two versions is the one that sending just those gives" {
  with_server(() => {
    sent: List<Text> = [before_swap, after_swap, "", last_week, this_week, last_week] + january[..2]
    for text in sent { _ = send_cells(text) }

    since = each(0..sent.size)
    write_csv("since.csv", if since == 0 { "" } else { sent[since - 1] })
    for at in since + 1..=sent.size {
      write_csv("at.csv", sent[at - 1])
      for file in ["since.csv", "at.csv"] {
        expect run("send rival {file}", "rival").exit_code == 0
      }

      is_resent = (since, at) is (0, 3) | (4, 6)
      expect listed("changes acme --since {since} --at {at}")
        == if is_resent { [] } else { listed("changes rival") }
    }
  })
}

test "a list is refused if either version is missing, and names the earlier if both are" {
  with_january(() => {
    _ = send_cells(january[1])
    expect listed("changes acme --since 2") == []
    expect listed("changes acme --since 0 --at 2").size == 7
    for (options, version) in [
      ("--since 1", 1),
      ("--at 2", 1),
      ("--at 1", 1),
      ("--since 1 --at 1", 1),
      ("--since 1 --at 6", 1),
      ("--since 0 --at 6", 6),
      ("--since 6", 6),
      ("--at 6", 6),
      ("--at 9", 8),
    ] {
      expect is_not_kept("changes acme {options}", version)
    }
  })
}

test "a version that's out of range, or isn't a whole number, is a bad option" {
  with_january(() => {
    for command in [
      "changes acme --since 4 --at 3",
      "changes acme --since last",
      "changes acme --since -1",
      "changes acme --since 1.0",
      "changes acme --at 0",
      "fetch acme --at 0",
      "fetch acme --at 1e0",
      "fetch acme --at=",
    ] {
      outcome = kitchen(command)
      expect outcome.exit_code == 2 and outcome.stdout == ""
    }
  })
}

test "a number that's too low is told its limit" {
  with_server(() => {
    expect kitchen("{each("fetch", "changes")} acme --at 0").stderr
      == "error: --at must be at least 1\n"
    expect kitchen("changes acme --since -1").stderr == "error: --since must be at least 0\n"
  })
}

test "a restart with a smaller --keep drops nothing until that sheet's next version" {
  with_january(() => {
    _ = send_cells(january[1])
    history = kitchen("history acme")
    expect offer("sender", last_week) is some(:question(:cells(_)))
    kill()
    start(["serve", "--listen", "0.0.0.0:8090", "--keep", "2"])

    // Nor does another sheet's update, or the current sheet sent again.
    expect run("send rival prices.csv", "rival").exit_code == 0
    _ = send_cells(january[1])
    expect kitchen("history acme") == history and kitchen("fetch acme --at 2").stdout == january[1]

    _ = send_cells(last_week)
    expect kept_versions() == [5, 6]
  })
}

test "the kitchen's routine misses no update that lands between its commands" {
  with_server(() => {
    var seen = 0, sent = 0, inserted = List<Text>()
    _ = send_cells("code\n")
    for _ in 0..3 {
      some(some(newest)) = kept_versions().last() else panic("a version is kept")
      sent += 1
      _ = send_cells("code\n" + numbers(0, sent).map(code => "A{code}\n").join(""))
      inserted.extend(listed("changes acme --since {seen} --at {newest}"))
      seen = newest
    }

    inserted.extend(listed("changes acme --since {seen}"))
    expect inserted.map(line => copy (line.split(',').get(5) else ""))
      == ["", "code", "A0", "A1", "A2"]
  })
}

// These are enough alike to be kept as patches.
fn weekly(week: Int) -> Text {
  var text = ""
  sheet = price_sheet("code name price", numbers(week, week + 12), repriced: [week + 5])
  sheet_csv.write_sheet(sheet, line => text.add(line))
  text
}

// Keeps three versions, and begins with them.
fn with_three_weeks(scene: fn()) {
  with_server_options(["--keep", "3"], () => {
    for week in 1..=3 { _ = send_cells(weekly(week)) }
    expect stored_rows("outlines").size == 2
    scene()
  })
}

fn expect_weeks(first: Int, last: Int) {
  expect kept_versions() == numbers(first, last + 1).map(week => some(week))
  for week in first..=last {
    expect kitchen("fetch acme --at {week}").stdout == weekly(week)
  }
}

test "whatever fails in an update, every kept version reads as it was published" {
  set_time_limit(120s)
  with_three_weeks(() => {
    write_csv("next.csv", weekly(4))
    outcome = simulate(() => run("send acme next.csv"))
    newest = if outcome.exit_code == 0 or fetch() == weekly(4) { 4 } else { 3 }
    expect_weeks(newest - 2, newest)

    for week in 4..=5 { _ = send_cells(weekly(week)) }
    power_loss()
    start([])
    expect_weeks(3, 5)
  })
}

test "readers get the versions that they ask for, or a refusal, while an update drops one" {
  with_three_weeks(() => {
    list = kitchen("changes acme --since 1 --at 3")
    write_csv("next.csv", weekly(4))
    (sent, fetched, compared) = simulate(only: [], () => {
      tasks.all(
        () => run("send acme next.csv"),
        () => kitchen("fetch acme --at 1"),
        () => kitchen("changes acme --since 1 --at 3"),
      )
    })

    refusal = "version 1 isn't kept: the oldest is 2 and the newest is 4"
    expect sent.exit_code == 0
    expect fetched == CommandResult { stdout: weekly(1) } or is_failure(fetched, refusal)
    expect compared == list or is_failure(compared, refusal)
  })
}

// ## Dates and times

const dated: List<(Text, Text)> = [
  ("2027-01-01T09:00:00Z", "code,price\nA1,1.50\nB2,3.00\n"),
  ("2027-01-08T09:30:00.8Z", "code,price\nA1,1.60\nB2,3.00\n"),
  ("2027-01-08T23:59:59Z", "code,price\nA1,1.65\nB2,3.00\n"),
  ("2027-01-09T00:00:00Z", "code,price\nA1,1.65\nB2,3.10\nC3,4.25\n"),
  ("2027-01-09T00:00:00.5Z", "code,price\nA1,1.65\nB2,3.20\nC3,4.25\n"),
]

fn set_clock(to: Str) {
  moment = time.parse(to) else panic("the time is well written")
  move_clock(moment - Moment.from_ms(checkpoint().at))
}

fn with_dated(keep: Int, scene: fn()) {
  with_server_options(["--keep", "{keep}"], () => {
    for (published, text) in dated {
      set_clock(published)
      _ = send_cells(text)
    }

    times =
      kitchen("history acme").stdout.lines()[1..].map(line => copy line.cut(',').1?.first_bytes(19))
    expect times == dated.last_items(keep).map(((published, _)) => some(copy published[..19]))
    scene()
  })
}

test "a time fetches the version that was current in that second" {
  with_dated(60, () => {
    for (at, version) in [
      ("2027-01-01T09:00:00Z", 1),
      ("2027-01-05", 1),
      ("2027-01-08T09:29:59Z", 1),
      ("2027-01-08T09:30:00Z", 2),
      ("2027-01-08T23:59:58Z", 2),
      ("2027-01-08", 3),
      ("2027-01-09T00:00:00Z", 5),
      ("2099-01-01", 5),
      ("9999-12-31", 5),
    ] {
      expect kitchen("fetch acme --at {at}") == CommandResult { stdout: dated[version - 1].1 }
    }
  })
}

test "nothing is fetched from before the first version, even once that has gone" {
  with_dated(each(60, 2), () => {
    for (at, in_full) in [
      ("2026-12-31", "2026-12-31T23:59:59Z"),
      ("2027-01-01T08:59:59Z", "2027-01-01T08:59:59Z"),
      ("0000-01-01", "0000-01-01T23:59:59Z"),
    ] {
      expect is_failure(
        kitchen("fetch acme --at {at}"),
        "nothing had been published by {in_full}\n",
      )
    }
  })
}

test "a time whose version has gone is refused as its number is, even after a power failure" {
  with_dated(2, () => {
    power_loss()
    start([])
    for at, version in Map.of_pairs([
      ("2027-01-05", 1),
      ("2027-01-08T12:00:00Z", 2),
      ("2027-01-08", 3),
    ]) {
      outcome = kitchen("fetch acme --at {at}")
      expect is_failure(
        outcome,
        "version {version} isn't kept: the oldest is 4 and the newest is 5",
      )
      expect outcome == kitchen("fetch acme --at {version}")
    }
  })
}

test "any other date or time is a bad option, and digits alone are a version's number" {
  with_dated(60, () => {
    for at in [
      "2027-02-30", "2027-1-8", "8/1/2027", "2027-01-08T25:00:00Z", "2027-01-08T09:30:00+01:00",
    ] {
      outcome = kitchen("fetch acme --at {at}")
      expect outcome.exit_code == 2 and outcome.stdout == ""
    }

    expect is_failure(
      kitchen("fetch acme --at 20270108"),
      "version 20270108 isn't kept: the oldest is 1 and the newest is 5",
    )
  })
}

test "a list can start and end at a number or a time" {
  with_dated(60, () => {
    for options in [
      "--since 2027-01-05 --at 2027-01-08",
      "--since 1 --at 2027-01-08",
      "--since 2027-01-05 --at 3",
    ] {
      expect listed("changes acme {options}") == ["cell_changed,2,2,2,2,A1,price,1.50,1.65"]
    }

    expect listed("changes acme --at 2027-01-08") == ["cell_changed,2,2,2,2,A1,price,1.60,1.65"]
    expect listed("changes acme --since 2027-01-08")
      == ["row_inserted,4,,,,C3,,,", "cell_changed,3,2,3,2,B2,price,3.00,3.20"]
  })
}

test "two times in one version have an empty list, whichever is the later" {
  with_dated(60, () => {
    expect listed("changes acme --since 2027-01-02 --at 2027-01-07") == []
    expect listed("changes acme --since 2027-01-07 --at 2027-01-02") == []
    expect listed("changes acme --since 2099-01-01") == []
  })
}

test "a list can start before the first version, even once that has gone, but can't end there" {
  with_dated(each(60, 2), () => {
    lines = listed("changes acme --since 2026-12-31")
    expect lines == listed("changes acme --since 0")
    expect lines.map(line => copy line.cut(',').0)
      == List<Text>.filled(2, "column_inserted") + List<Text>.filled(4, "row_inserted")

    for since in ["", "--since 0", "--since 4", "--since 2026-12-30", "--since 2027-01-08"] {
      expect is_failure(
        kitchen("changes acme --at 2026-12-31 {since}".trim()),
        "nothing had been published by 2026-12-31T23:59:59Z\n",
      )
    }
  })
}

test "a --since that comes to a later version than --at is a bad option" {
  with_dated(60, () => {
    by_numbers = kitchen("changes acme --since 4 --at 3")
    expect by_numbers.exit_code == 2 and by_numbers.stdout == ""
    for options in ["--since 2027-01-09 --at 2027-01-08", "--since 4 --at 2027-01-08"] {
      expect kitchen("changes acme {options}") == by_numbers
    }
  })
}

// Pairs of an option by number, and the same by time where a time can name that version.
fn each_way(option: Str) -> List<(Text, Text)> {
  [
    ("", ""),
    (" {option} 1", " {option} 2027-01-05"),
    (" {option} 2", " {option} 2027-01-08T09:30:00Z"),
    (" {option} 3", " {option} 2027-01-08"),
    (" {option} 4", " {option} 4"),  // It was replaced within its second.
    (" {option} 5", " {option} 2027-01-09"),
    (" {option} 9", " {option} 9"),
  ]
}

test "every list by time is the list by number, or the same refusal" {
  with_dated(each(60, 4, 2), () => {
    (since, since_time) = each(each_way("--since") + [(" --since 0", " --since 2026-12-31")])
    for (at, at_time) in each_way("--at") {
      by_numbers = kitchen("changes acme{since}{at}")
      for options in [since_time + at, since + at_time, since_time + at_time] {
        expect kitchen("changes acme{options}") == by_numbers
      }
    }
  })
}

test "a time brings no later price while updates land, and drop its version" {
  with_dated(2, () => {
    set_clock("2027-01-15T09:00:00Z")
    write_csv("first.csv", last_week)
    write_csv("second.csv", this_week)
    (sent, fetched, compared) = simulate(only: [], () => {
      tasks.all(
        () => (run("send acme first.csv").exit_code, run("send acme second.csv").exit_code),
        () => kitchen("fetch acme --at 2027-01-14"),
        () => kitchen("changes acme --since 2027-01-10 --at 2027-01-14"),
      )
    })

    refusal = "version 5 isn't kept: the oldest is 6 and the newest is 7"
    expect sent == (0, 0)
    expect fetched == CommandResult { stdout: dated[4].1 } or is_failure(fetched, refusal)
    expect compared == CommandResult { stdout: sheet_csv.change_headings }
      or is_failure(compared, refusal)
  })
}

test "whatever fails in an update that drops a version, each time keeps its number" {
  set_time_limit(120s)
  with_server_options(["--keep", "2"], () => {
    for day in 1..=2 {
      set_clock("2027-01-0{day}T09:00:00Z")
      _ = send_cells("{day}\n")
    }

    set_clock("2027-01-03T09:00:00Z")
    write_csv("next.csv", "3\n")
    _ = simulate(() => run("send acme next.csv"))
    for day in 1..=2 {
      expect kitchen("fetch acme --at 2027-01-0{day}") == kitchen("fetch acme --at {day}")
    }

    expect is_failure(kitchen("fetch acme --at 2026-12-31"), "nothing had been published")
  })
}

test "once the clock has been set back, a time still brings nothing that history shows as later" {
  with_dated(60, () => {
    set_clock("2027-01-06T09:00:00Z")
    expect kitchen("fetch acme --at 2027-01-07").stdout == dated[0].1

    _ = send_cells(last_week)
    expect kitchen("fetch acme --at 2027-01-05").stdout == dated[0].1
    for at in ["2027-01-06", "2027-01-08", "2099-01-01"] {
      expect kitchen("fetch acme --at {at}").stdout == last_week
    }
  })
}

// ## Access

test "another supplier or a stranger can neither read a sheet nor disturb its update" {
  with_server(() => {
    begin_update("sender")
    holder = each("rival", "stranger")
    for command in ["status acme", "fetch acme", "changes acme", "send acme prices.csv"] {
      expect is_failure(run(command, holder), "that token may not do that")
    }

    expect send_cells(this_week) == 3
  })
}

// All that a holder is sent for each request about acme's sheet, and how long the replies take.
fn replies_to(holder: Str) -> List<(List<u8>, Bool, Int)> {
  offers = [last_week, this_week].map(text => Action.send(sheet_csv.parse(text).identity()))
  actions: List<Action> = [
    :status,
    :fetch,
    :changes,
    :history,
    :fetch_at(1),
    :changes_in(Span { since: 99 }),
    :fetch_at_time(Moment.epoch()),
    :changes_during(Period { since: :number(99), at: :time(Moment.epoch()) }),
  ]
  (actions + offers).map(action => {
    since = checkpoint()
    request = Request { token: token_of(holder), sheet: "acme", action }
    reply = write_bytes("outsider", wire.frame(request), 10s)
    (copy reply.bytes(), reply.is_closed(), (checkpoint().at - since.at) / 1_000)
  })
}

test "an outsider can't tell whether a sheet exists, what it holds, or whether it's being sent" {
  with_server(() => {
    holder = each("rival", "acm", "acme2", "stranger")
    denials = List.filled(10, (wire.frame(Reply.refused(:denied)), true, 0))
    expect replies_to(holder) == denials

    expect offer("first", last_week) is some(:question(_))
    expect replies_to(holder) == denials

    close("first")
    _ = send_cells(last_week)
    expect replies_to(holder) == denials

    // These take both of the supplier's slots.
    for connection in ["second", "third"] {
      expect offer(connection, this_week) is some(:question(_))
    }

    expect replies_to(holder) == denials
  })
}

test "another supplier is refused a sheet's versions, whichever exist" {
  with_january(() => {
    for command in ["history acme", "fetch acme --at 2", "changes acme --since 99"] {
      expect is_failure(run(command, "rival"), "that token may not do that")
    }
  })
}

test "another supplier is refused a sheet by its date, whatever had been published" {
  with_dated(60, () => {
    for command in [
      "fetch acme --at 2027-01-05",
      "fetch acme --at 2026-12-31",
      "changes acme --since 4 --at 2027-01-08",
    ] {
      expect is_failure(run(command, "rival"), "that token may not do that")
    }
  })
}

test "a name that has no token is refused just as another supplier's is" {
  with_server(() => {
    _ = send_cells(last_week)
    for command in ["status", "fetch", "changes"] {
      expect run("{command} nobody", "rival") == run("{command} acme", "rival")
    }

    expect run("send nobody prices.csv", "rival") == run("send acme prices.csv", "rival")
  })
}

// Returns all that a supplier is shown as it asks about its own sheet and sends it twice.
fn own_session(holder: Str) -> List<CommandResult> {
  write_csv("first.csv", last_week)
  write_csv("second.csv", this_week)
  commands: List<Text> = ["fetch --at 1", "changes --since 1", "status", "fetch", "changes"]
  reads = commands.map(command => "{command} {holder}")
  (reads + ["send {holder} first.csv", "send {holder} second.csv"] + reads).map(
    command => run(command, holder)
  )
}

test "a supplier's own sheet shows nothing of another's, even with the same cells" {
  with_server(() => {
    alone = own_session("rival")
    expect alone.last()?.stdout.lines().size == 3

    // These names are next to acme's in the store.
    begin_update("sender")
    expect own_session("acm") == alone and own_session("acme2") == alone
    expect fetch() == last_week and send_cells(this_week) == 3
  })
}

test "a reader can read any sheet, and send none" {
  with_server(() => {
    _ = send_cells(last_week)
    for command in ["status", "fetch", "changes", "history", "fetch --at 1", "changes --since 0"] {
      expect run("{command} acme", "reader/kitchen") == run("{command} acme")
    }

    for name in ["acme", "reader/kitchen"] {
      expect is_failure(
        run("send {name} prices.csv", "reader/kitchen"),
        "that token may not do that",
      )
    }
  })
}

// ## Places

const other_suppliers: List<Text> = ["acm", "acme2", "rival"]

fn expect_list_at_once(lines: [Text]) {
  since = checkpoint()
  expect run("changes acme", "reader/kitchen").stdout.lines()[1..].join("\n") == lines.join("\n")
  expect checkpoint().at - since.at < 1_000
}

test "the kitchen gets its list while three slow suppliers are sending, and they then finish" {
  with_server(() => {
    for text in [last_week, this_week] { _ = send_cells(text) }
    for supplier in other_suppliers {
      expect offer(supplier, "a,1\n", supplier) is some(:question(:cells(_)))
    }

    expect_list_at_once(["column_inserted,,2,,,,unit,,", "cell_changed,3,3,3,2,008,price,0,0.10"])
    for supplier in other_suppliers {
      expect send_batch(supplier, "a,1\n", "a,1") is some(:edition(_))
      expect run("fetch {supplier}", supplier).stdout == "a,1\n"
    }
  })
}

// Sends a frame a byte at a time, with these pauses, and then the rest.
fn trickle(connection: Str, frame: [u8], pauses: [Duration]) -> Reply? {
  for at, pause in pauses { _ = write_bytes(connection, frame[at..at + 1], pause) }
  exchange(connection, frame[pauses.size..])
}

test "an answer that takes over five minutes to arrive is still accepted" {
  with_server(() => {
    expect offer("slow", last_week) is some(:question(:cells(_)))
    answer = wire.frame(Answer.cells(sheet_csv.parse(last_week).cells))
    expect trickle("slow", answer, List.filled(6, 1m)) is some(:question(:checksums(_, _)))
  })
}

test "however long each of its answers takes, an update is published" {
  with_server(() => {
    _ = send_cells(before_swap)
    var reply = exchange("slow", offer_frame(after_swap))
    while reply is some(:question(question)) {
      answer = wire.frame(sender.answer(sheet_csv.parse(after_swap), question))
      reply = trickle("slow", answer, List.filled(answer.size - 1, 110s))
    }

    expect reply is some(:edition(_)) and fetch() == after_swap
  })
}

test "a client that hasn't shown a token gets only five minutes for its request" {
  with_server(() => {
    frame = offer_frame(last_week)
    expect trickle("quick", frame, List.filled(4, 1m)) is some(:question(_))
    for at in 0..4 {
      expect not write_bytes("slow", frame[at..at + 1], 70s).is_closed()
    }

    expect write_bytes("slow", frame[4..5], 70s).is_closed()
  })
}

// What a client begins on a connection, before it stops answering or reading.
type Stall = sending | listing | fetching | fetching_version

fn stall(connection: Str, holder: Str, sheet: Str, how: Stall) {
  action: Action = match how {
    :sending => :send(sheet_csv.parse("a,1\n").identity())
    :listing => :changes
    :fetching => :fetch
    :fetching_version => :fetch_at(1)
  }

  request = Request { token: token_of(holder), sheet, action }
  _ = write_bytes_until(connection, wire.frame(request), 0s, _ => true)
  wait(100ms)
}

// Each gets a sheet and a change list that are too long for the network to hold.
fn publish_long_items(suppliers: [Text]) {
  write_csv("long.csv", "x".repeat(max_cell_bytes) + "\n")
  for supplier in suppliers {
    expect run("send {supplier} long.csv", supplier).exit_code == 0
  }
}

test "whatever suppliers have begun or are waiting for, the kitchen gets its list at once" {
  with_server(() => {
    _ = send_cells("a\n")
    publish_long_items(other_suppliers)
    for round, how in [each(Stall.all), each(Stall.all), each(Stall.all)] {
      for supplier in other_suppliers { stall("{supplier} {round}", supplier, supplier, how) }
      expect_list_at_once(["column_inserted,,1,,,,a,,", "row_inserted,1,,,,a,,,"])
    }
  })
}

test "a fourth supplier waits for a place, and so does a fourth reader" {
  with_server(() => {
    publish_long_items(other_suppliers + ["acme"])
    (holders, fourth) = each(
      (["acm", "acme2", "rival"], "acme"),
      (["reader/bar", "reader/bar", "reader/kitchen"], "reader/kitchen"),
    )

    for at, sheet in other_suppliers { stall(sheet, holders[at], sheet, :listing) }

    // The first of those is dropped once it has read nothing for a minute.
    since = checkpoint()
    expect run("changes acme", fourth).exit_code == 0
    expect 50_000 < checkpoint().at - since.at < 70_000
  })
}

test "a read that waits for a place keeps its versions, though they go meanwhile" {
  with_three_weeks(() => {
    command = each(
      "fetch acme --at 1",
      "changes acme --since 1",
      "fetch acme --at 2099-01-01",
      "changes acme --at 2099-01-01",
    )
    expected = kitchen(command)
    publish_long_items(["rival"])
    for connection in ["first", "second"] { stall(connection, "reader/kitchen", "rival", :listing) }

    (outcome, _) = tasks.all(
      () => kitchen(command),
      () => {
        wait(1s)
        for week in 4..=6 { _ = send_cells(weekly(week)) }
        expect kept_versions() == [4, 5, 6]
      },
    )

    expect expected.exit_code == 0 and outcome == expected
  })
}

test "the kitchen reads earlier versions at once, whatever places suppliers hold" {
  with_three_weeks(() => {
    publish_long_items(other_suppliers)
    how = each(Stall.all)
    for supplier in other_suppliers { stall(supplier, supplier, supplier, how) }

    since = checkpoint()
    expect kitchen("fetch acme --at 1").stdout == weekly(1)
    expect kitchen("changes acme --since 1").exit_code == 0
    expect kitchen("fetch acme --at 2099-01-01").stdout == weekly(3)
    expect kitchen("changes acme --since 2026-12-31").exit_code == 0

    // The history needs no place, even for a supplier.
    expect run("history acme").exit_code == 0
    expect checkpoint().at - since.at < 1_000
  })
}

test "a supplier's silent connections hold up only that supplier, and only until they time out" {
  with_server(() => {
    for connection in ["first", "second"] {
      expect offer(connection, last_week) is some(:question(_))
    }

    since = checkpoint()
    write_csv("rival.csv", "a,1\n")
    expect run("send rival rival.csv", "rival").exit_code == 0
    expect checkpoint().at - since.at < 1_000

    expect send_cells(last_week) == 8
    expect 110_000 < checkpoint().at - since.at < 130_000
  })
}
