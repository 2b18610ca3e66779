// The command line. One program is both the server and its client.
import cli
import codec
import io
import net
import settings
import system
import tasks
import server/config
import server/listener
import server/saved_state
import ./client { Remote }
import ./points { Point, is_at_least }
import ./protocol { Edition, Period, is_in_order }
import ./retention { Limits, VersionCount }
import ./sheet_csv
import ./state { database }
import ./talk

// Keeps suppliers' price sheets up to date, by sending only what has changed. The server reads
// name:token pairs from TOKENS, and the other commands read their token from TOKEN.
type Command =
  | serve(ServerOptions)                              // run the server
  | send(sheet: Text, file: cli.File, ClientOptions)  // update a sheet from a CSV file
  | fetch(sheet: Text, FetchOptions)                  // print a sheet as CSV
  | changes(sheet: Text, ChangesOptions)              // print what changed in a sheet, as CSV
  | status(sheet: Text, ClientOptions)                // print a sheet's version, size and checksum
  | history(sheet: Text, ClientOptions)               // print the versions that are kept, as CSV

Command is cli.Cli

data ServerOptions {
  listen: net.Address,      // where clients connect
  data: cli.File?,          // the folder that holds the sheets (data by default)
  keep: VersionCount = 60,  // how many of each sheet's versions to keep
}

data ClientOptions {
  server: settings.Peer,  // where the server is
}

data FetchOptions {
  server: settings.Peer,  // where the server is
  at: Point?,             // the number, date or time to print (the current version by default)
} where is_at_least(at, 1), "--at must be at least 1"

FetchOptions is cli.Cli { at as "--at WHEN" }

data ChangesOptions {
  server: settings.Peer,  // where the server is
  since: Point?,  // the number, date or time to start from (the version before --at by default)
  at: Point?,  // the number, date or time to end at (the current version by default)
}
  where is_at_least(since, 0), "--since must be at least 0",
    is_at_least(at, 1), "--at must be at least 1",
    is_in_order(since?.version(), at?.version()), "--since is above --at"

ChangesOptions is cli.Cli { since as "--since WHEN", at as "--at WHEN" }

fn main() {
  match cli.read<Command>("sheets") {
    :serve(options) => serve(options)
    :send(sheet, file, options) => send(remote_sheet(options.server, sheet), file.path())
    :fetch(sheet, options) => {
      fetched = remote_sheet(options.server, sheet).fetch(options.at)
      sheet_csv.write_sheet(fetched, line => Stdout.write(line))
    }
    :changes(sheet, options) => {
      print_changes(remote_sheet(options.server, sheet), Period {
        since: options.since,
        at: options.at,
      })
    }
    :status(sheet, options) => {
      Console.print(describe(remote_sheet(options.server, sheet).status()))
    }
    :history(sheet, options) => print_history(remote_sheet(options.server, sheet))
  }
}

fn serve(options: ServerOptions) {
  system.private_file_modes()  // This machine's other users mustn't read the prices.
  tokens = config.tokens_from_env("TOKENS")
  folder: Path = options.data?.path() else "data"
  with saved_state.Store = database.open_in(folder) {
    database.upkeep().run(() => listen(options.listen, tokens, Limits { versions: options.keep }))
  }
}

fn listen(address: net.Address, tokens: config.Tokens, limits: Limits) {
  has_listened = listener.serve(
    address.host,
    address.port,
    talk.options,
    port => Console.line("listening on {address.line_with_port(port)}"),
    connection => talk.handle_connection(edit connection, tokens, limits),
    talk.send_goodbye,
  )
  if not has_listened { tasks.quit(1) }
}

fn remote_sheet(server: settings.Peer, sheet: Str) -> Remote {
  token = settings.secret("TOKEN") else fail config.exit_error(2, "set TOKEN to your token")
  Remote { server, token, sheet }
}

fn send(remote: Remote, file: Path) {
  sheet = sheet_csv.parse(io.read_text(file))
  receipt = remote.send(sheet)
  Console.print(describe(receipt.edition))
  Console.print(
    "sent {receipt.cells_sent} of {sheet.shape.area()} cells, and exchanged {receipt.bytes} bytes"
  )
}

fn print_changes(remote: Remote, period: Period) {
  // The headings wait for the server's reply, so that a refusal prints nothing.
  var headings: Text = sheet_csv.change_headings
  remote.each_change(
    period,
    change => Stdout.write(replace(edit headings, "") + sheet_csv.change_line(change)),
  )
  Stdout.write(headings)
}

fn print_history(remote: Remote) {
  lines = remote.history().map(kept => sheet_csv.history_line(kept))
  Stdout.write(sheet_csv.history_headings + lines.join(""))
}

fn describe(edition: Edition) -> Text {
  shape = edition.identity.shape
  size = "{shape.rows.with_noun("row", "rows")}, {shape.columns.with_noun("column", "columns")}"
  "version {edition.version}: {size}, checksum {codec.hex(edition.identity.checksum)}"
}
