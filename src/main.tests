// These tests run the real main on a simulated network and clock, so a wait takes no time and a
// race can be repeated.
import tasks
import server/scenarios { checkpoint, close, send_sigterm, write_bytes }

with scenarios

const strip = "row 4 4 4 4 4 4\ninlet root 0 0\ninlet mid 3 0\nvent tip 5 0\nsensor probe 2 0\nend"

fn with_server(scenario: fn()) {
  scenarios.run(main, settings: ["--listen", "127.0.0.1:8090"], scenario)
}

// Sends a request on the named connection, which stays open, and returns the reply.
fn send(connection: Str, request: Str) -> Text {
  write_bytes(connection, "{request}\n", 1s).bytes().utf8_lossy().trim_end()
}

// Returns "ok", or the word that says why the request was refused.
fn outcome(connection: Str, request: Str) -> Text {
  match send(connection, request).words().list() {
    ["ok", ..] => "ok"
    ["err", reason, ..] => reason
    else => panic("that isn't a reply")
  }
}

test "a mold is created once, and a refused layout gets a single reply" {
  with_server(() => {
    expect send("a", "create blade\nrow 4 4\nrow 4\nend")
      == "err ragged every row must have the same number of cells"
    expect outcome("a", "create two words\n{strip}") == "arguments"
    expect outcome("a", "create blade!\n{strip}") == "bad_name"
    expect send("a", "\r\ncreate blade\r\n{strip}\r") == "ok width=6 height=1"
    expect outcome("b", "create blade\n{strip}") == "exists"
  })
}

test "of clients that create the same mold at once, only one succeeds" {
  with_server(() => {
    outcomes = simulate(
      only: [],
      () => tasks.map_index(3, i => outcome("client-{i}", "create blade\n{strip}")),
    )
    expect outcomes.sorted() == ["exists", "exists", "ok"]
  })
}

test "a layout that's cut off creates nothing" {
  with_server(() => {
    expect send("a", "create blade\n{strip.trim_suffix("end")}") == ""
    close("a")
    expect outcome("b", "create blade\n{strip}") == "ok"
  })
}

test "an unknown command closes the connection, and the lines after it aren't run" {
  with_server(() => {
    reply = write_bytes("a", "hello\ncreate blade\n{strip}\n", 1s)
    expect reply.bytes() == "err unknown there's no such command\n"
    expect reply.is_closed()
    expect outcome("b", "create blade\n{strip}") == "ok"
  })
}

test "a line or a layout that's too long closes the connection" {
  with_server(() => {
    long_row = "row{" 1".repeat(1_000)}\n"
    for request in ["x".repeat(3_000), "\n".repeat(1_025), long_row.repeat(66)] {
      reply = write_bytes("a", "create blade\n{request}", 1s)
      expect reply.bytes() == "err too_long the line or the layout is too long\n"
      expect reply.is_closed()
      close("a")
    }
  })
}

test "a shutdown doesn't wait for an idle client" {
  with_server(() => {
    expect outcome("a", "create blade\n{strip}") == "ok"
    since = checkpoint()
    send_sigterm()
    expect since.exit_codes() == [0]
    expect checkpoint().at - since.at < 1000
  })
}
