import server/scenarios { close, wait, write_bytes }
import ./client { all_reports, create_request, outcome, send, send_all, status_field, with_server }
import ./samples { mold_of, run, short_strip, strip }

with scenarios

// ## Reading requests

test "an unknown command closes the connection, and the lines after it aren't run" {
  with_server(() => {
    reply = write_bytes("a", "hello\n{create_request("blade", strip)}\n", 1s)
    expect reply.bytes() == "err unknown there's no such command\n"
    expect reply.is_closed()
    expect outcome("b", create_request("blade", strip)) == "ok"
  })
}

test "a request's line may be 2,048 bytes, not counting its ending" {
  ending = each("\n", "\r\n")
  with_server(() => {
    expect write_bytes("a", "list".pad_end(2_048) + ending, 1s).bytes() == "ok 0\n"

    reply = write_bytes("a", "list".pad_end(2_049) + ending, 1s)
    expect reply.bytes().starts_with("err too_long ") and reply.is_closed()
  })
}

test "a line or a layout that's too long closes the connection" {
  with_server(() => {
    long_row = "row{" 1".repeat(1_000)}\n"
    for request in ["x".repeat(3_000), "\n".repeat(1_025), long_row.repeat(66)] {
      reply = write_bytes("a", "create blade\n{request}", 1s)
      expect reply.bytes() == "err too_long the line or the layout is too long\n"
      expect reply.is_closed()
      close("a")
    }
  })
}

test "a layout that's cut off creates nothing" {
  with_server(() => {
    expect send("a", create_request("blade", strip).trim_suffix("end")) == ""
    close("a")
    expect outcome("b", create_request("blade", strip)) == "ok"
  })
}

test "a layout makes no mold if it takes over a minute, or its last line has no newline" {
  with_server(() => {
    for (mold, pause) in [("brisk", 8s), ("slow", 12s)] {
      for line in create_request(mold, strip).lines() {
        if not write_bytes(mold, "{line}\n", 100ms).is_closed() { wait(pause) } else { break }
      }
    }

    expect write_bytes("a", create_request("unended", strip), 1s).bytes() == ""
    close("a")
    expect send("b", "list") == "ok 1\nbrisk"
  })
}

// ## Carrying them out

test "a mold is created once, and a refused layout gets a single reply" {
  with_server(() => {
    expect send("a", create_request("blade", "row 4 4;row 4"))
      == "err ragged every row must have the same number of cells"
    expect outcome("a", create_request("two words", strip)) == "arguments"
    expect outcome("a", create_request("blade!", strip)) == "bad_name"

    with_crlf = create_request("blade", strip).replace("\n", "\r\n")
    expect send("a", "\r\n{with_crlf}\r") == "ok width=6 height=1"
    expect outcome("b", create_request("blade", strip)) == "exists"
  })
}

test "molds are listed by name, run apart from each other, and can be removed" {
  with_server(() => {
    send_all([create_request("b", strip), create_request("a", strip), "step a 5"])
    expect send("a", "list") == "ok 2\na\nb"
    expect (status_field("a", "time"), status_field("b", "time")) == ("5", "0")
    expect outcome("a", "remove a") == "ok"
    expect outcome("a", "remove a") == "no_mold"
    expect send("a", "list") == "ok 1\nb"
  })
}

test "a layout's no_cloth says which fitting and where, and a leak's doesn't" {
  with_server(() => {
    expect send("a", create_request("blade", "sensor s 9 0;{strip}"))
      == "err no_cloth there's no cloth at that position name=s x=9 y=0"
    expect outcome("a", create_request("blade", strip)) == "ok"
    expect send("a", "leak blade 9 0 5") == "err no_cloth there's no cloth at that position"
  })
}

test "a refused command is told why, and changes nothing" {
  with_server(() => {
    send_all([create_request("blade", strip)])
    before = all_reports("blade")
    for (request, reason) in [
      ("status", "arguments"),
      ("step blade", "arguments"),
      ("status other", "no_mold"),
      ("step other 1", "no_mold"),
      ("test other", "no_mold"),
      ("step blade 0", "bad_number"),
      ("step blade 86401", "bad_number"),
      ("step blade 99999999999999999999", "bad_number"),
      ("pace other 1", "no_mold"),
      ("pace blade 3601", "bad_number"),
      ("leak blade 0 0 0", "bad_number"),
      ("leak blade 0 0 20001", "bad_number"),
      ("leak blade 6 0 5", "no_cloth"),
      ("patch blade 0 1", "no_cloth"),
      ("open blade root", "untested"),
      ("close blade probe", "no_valve"),
      ("route blade", "arguments"),
      ("route other root", "no_mold"),
      ("route blade a!", "bad_name"),
      ("route blade probe", "no_valve"),
    ] {
      expect outcome("a", request) == reason
    }

    expect all_reports("blade") == before
  })
}

test "when two refusals apply, the same one always wins" {
  with_server(() => {
    send_all([create_request("m", "{short_strip};gel 100"), "auto m"])
    expect outcome("a", "close m nope") == "automatic"

    send_all(["step m 520"])
    expect status_field("m", "phase") == "set"
    for (request, reason) in [
      ("close m a", "set"),
      ("close m nope", "set"),
      ("leak m 9 0 5", "no_cloth"),
      ("patch m 1 0", "set"),
      ("test m", "mixed"),
    ] {
      expect outcome("a", request) == reason
    }
  })
}

// ## The server against molds that the test holds

const patchwork =
  "row 1 2 1;row 1 1 0;inlet root 0 0;inlet mid 1 1;vent tip 2 0;sensor probe 0 1;gel 90"

type Blade = left | right
type Valve = root | mid | tip | probe
type Coordinate = Int where 0 <= it <= 2

table Wait   | seconds: Int {
  moment     | 1
  little     | 40
  whole_test | 420
}

type Command =
  | create
  | remove
  | start_test
  | leak(Coordinate, Coordinate, is_large: Bool)
  | patch(Coordinate, Coordinate)
  | open(Valve)
  | close(Valve)
  | auto
  | manual
  | step(Wait)

fn request_for(name: Str, command: Command) -> Text {
  match command {
    :create => create_request(name, patchwork)
    :remove => "remove {name}"
    :start_test => "test {name}"
    :leak(x, y, is_large) => "leak {name} {x} {y} {if is_large { 9_000 } else { 30 }}"
    :patch(x, y) => "patch {name} {x} {y}"
    :open(valve) => "open {name} {valve.name}"
    :close(valve) => "close {name} {valve.name}"
    :auto => "auto {name}"
    :manual => "manual {name}"
    :step(length) => "step {name} {length.seconds}"
  }
}

// Returns the molds as a command leaves them, so a refusal can't change any.
fn after(take molds: Map<Text, Mold>, name: Str, command: Command) -> Map<Text, Mold> {
  if command is :create {
    if molds.has(name) { fail Refusal.exists }
    molds[name] = mold_of(patchwork) catch _ { panic("the layout is a good one") }
  }

  edit mold = molds.get(name) else fail Refusal.no_mold
  match command {
    :create => {}
    :remove => molds.retain((each, _) => each != name)
    :start_test => mold.start_leak_test()
    :leak(x, y, is_large) => mold.set_leak(x, y, if is_large { 9_000 } else { 30 })
    :patch(x, y) => mold.set_leak(x, y, none)
    :open(valve) => mold.set_valve(valve.name, true)
    :close(valve) => mold.set_valve(valve.name, false)
    :auto => mold.set_mode(:auto)
    :manual => mold.set_mode(:manual)
    :step(length) => run(edit mold, length.seconds)
  }

  molds
}

// Sends each command, and then expects every report on both molds to be the model's.
fn expect_server_follows(commands: [(Blade, Command)]) {
  with_server(() => {
    var molds = Map<Text, Mold>()
    for (blade, command) in [(Blade.left, Command.create), (:right, :create)] + commands {
      var expected: Text = "ok"
      molds = after(molds, blade.name, command) catch reason {
        expected = reason.word
        copy molds
      }

      expect outcome("operator", request_for(blade.name, command)) == expected
      for name, mold in molds {
        expect send("poller", Report.all.map(report => "{report.name} {name}").join("\n"))
          == Report.all.map(report => reports.write(mold, report)).join("\n")
      }
    }
  })
}

type Commands = List<(Blade, Command)> where it.size <= 24

test "any commands do through the server just what they do to a mold" (commands: Commands) {
  expect_server_follows(commands)
}

test "in each phase, a command reaches just its own mold, and changes nothing if it's refused" {
  to_set: List<Command> = [
    :start_test,
    :step(:whole_test),
    :auto,
    :step(:little),
    :manual,
    :step(:whole_test),
  ]
  tried: List<Command> = [
    :create,
    :open(:probe),
    :open(:mid),
    :close(:root),
    :close(:tip),
    :start_test,
    :leak(2, 1, true),
    :leak(0, 1, false),
    :leak(1, 1, false),
    :leak(1, 0, false),
    :patch(1, 1),
    :step(:little),
    :remove,
    :manual,
  ]
  commands = to_set[..each(0..=6)] + tried
  expect_server_follows(commands.map(command => (Blade.left, command)))
}
