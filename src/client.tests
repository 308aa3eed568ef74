// A client for tests that go through the server. They run the real main on a simulated network and
// clock, so a wait takes no time and a race can be repeated.
import server/scenarios { write_bytes }
import /test/replies { field, number }
import ./main
import ./reports { Report }

pub fn with_server(scenario: fn()) {
  scenarios.run(main.main, settings: ["--listen", "127.0.0.1:8090"], scenario)
}

// The layout's lines are separated by semicolons.
pub fn create_request(mold: Str, layout: Str) -> Text {
  "create {mold}\n{layout.replace(";", "\n")}\nend"
}

// Sends a request on the named connection, which stays open, and returns the reply.
pub fn send(connection: Str, request: Str) -> Text {
  write_bytes(connection, "{request}\n", 1s).bytes().utf8_lossy().trim_end()
}

// Returns "ok", or the word that says why the request was refused.
pub fn outcome(connection: Str, request: Str) -> Text {
  match send(connection, request).words().list() {
    ["ok", ..] => "ok"
    ["err", reason, ..] => reason
    else => panic("that isn't a reply")
  }
}

// Expects each request to be accepted.
pub fn send_all(requests: [Text], connection: Str = "a") {
  for request in requests { expect outcome(connection, request) == "ok" }
}

// Makes a mold, and passes its leak test.
pub fn create_tested(mold: Str, layout: Str) {
  send_all([create_request(mold, layout), "test {mold}", "step {mold} 420"])
}

pub fn step_to(mold: Str, time: Int) {
  now = number(send("poller", "status {mold}"), "time")
  send_all(["step {mold} {time - now}"])
}

pub fn status_field(mold: Str, key: Str) -> Text { field(send("poller", "status {mold}"), key) }

// Returns one line of a listing.
pub fn item(request: Str, index: Int) -> Text { send("a", request).lines()[index + 1] }

pub fn all_reports(mold: Str) -> List<Text> {
  Report.all.map(report => send("a", "{report.name} {mold}"))
}
