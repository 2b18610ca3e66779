// These tests run the real server and the real client on a simulated network, disk and clock.
import server/scenarios { CommandResult, run_command, write_bytes }
import ./protocol { Reply }
import ./wire

with scenarios

fn with_server(scene: fn()) {
  scenarios.run(main, settings: ["serve", "--listen", "127.0.0.1:8090"], scene)
}

fn run(command: Str) -> CommandResult { run_command("{command} --server 127.0.0.1:8090") }

fn is_failure(outcome: CommandResult, message: Str) -> Bool {
  outcome.exit_code == 1 and outcome.stdout == "" and outcome.stderr.contains(message)
}

test "a sheet that was never sent has no status" {
  with_server(() => {
    expect is_failure(run("status acme"), "that sheet hasn't been published")
  })
}

test "a frame that's too large, or isn't a request, closes the connection" {
  with_server(() => {
    frame: List<u8> = each([0, 0, 16, 1], [0, 0, 0, 1, 255])
    reply = write_bytes("stranger", frame, 1s)
    expect reply.bytes() == wire.frame(Reply.refused(:bad_message))
    expect reply.is_closed()
  })
}
