// The server as a whole: its examples, clients that act at once, and shutting down.
import tasks
import server/scenarios { checkpoint, send_sigterm }
import ./client {
  create_request, create_tested, outcome, send, send_all, status_field, step_to, with_server,
}
import ./samples { strip }

with scenarios

// ## The examples

const blade_example: [u8] = embed "../examples/blade.txt"
const lined_example: [u8] = embed "../examples/lined.txt"

test "lines wet the example blade by 770 seconds, where its points take 5,003" {
  with_server(() => {
    for (example, mold, time) in [(blade_example, "blade", 5_003), (lined_example, "lined", 770)] {
      send_all([example.utf8_lossy().trim_end(), "auto {mold}", "step {mold} {time - 1}"])
      expect status_field(mold, "dry") != "0"
      step_to(mold, time)
      expect status_field(mold, "dry") == "0"
    }

    expect send("a", "resin lined")
      .starts_with("ok drawn=119783641 cloth=105690808 hoses=14092833 traps=0 ")
  })
}

// ## Clients that act at once

test "of clients that create the same mold at once, only one succeeds" {
  with_server(() => {
    outcomes = simulate(
      only: [],
      () => tasks.map_index(3, i => outcome("client-{i}", create_request("blade", strip))),
    )
    expect outcomes.sorted() == ["exists", "exists", "ok"]
  })
}

test "when clients step a mold at once, every second counts" {
  with_server(() => {
    send_all([create_request("blade", strip)])
    outcomes =
      simulate(only: [], () => tasks.map_index(3, i => outcome("client-{i}", "step blade 3000")))
    expect outcomes == ["ok", "ok", "ok"]
    expect status_field("blade", "time") == "9000"
  })
}

test "when a puncture races an opening, the inlet opens only if it came first" {
  with_server(() => {
    create_tested("blade", strip)
    (opening, _) = simulate(
      only: [],
      () => tasks.all(
        () => outcome("opener", "open blade root"),
        () => outcome("puncturer", "leak blade 1 0 9000"),
      ),
    )
    seen = "{opening} {status_field("blade", "test")} {status_field("blade", "phase")}"
    expect seen == "ok passed infusing" or seen == "untested untested dry"
  })
}

// ## Shutting down

test "a shutdown doesn't wait for an idle client" {
  with_server(() => {
    send_all([create_request("blade", strip)])
    since = checkpoint()
    send_sigterm()
    expect since.exit_codes() == [0]
    expect checkpoint().at - since.at < 1000
  })
}

test "a shutdown stops a long step without waiting for it" {
  with_server(() => {
    send_all([create_request("blade", strip)])
    (stepping, _) = tasks.all(() => outcome("a", "step blade 86400"), () => send_sigterm())
    expect stepping == "stopping"
  })
}
