import tasks
import server/scenarios { checkpoint, close, send_sigterm, wait, write_bytes }
import /test/replies { number }
import ./client {
  all_reports, create_request, create_tested, item, outcome, send, send_all, status_field, step_to,
  with_server,
}
import ./mold { Mold }
import ./refusal { Refusal }
import ./reports { Report }
import ./samples { mold_of, run, sheet, two_lines }

with scenarios

const strip = "row 4 4 4 4 4 4;inlet root 0 0;inlet mid 3 0;vent tip 5 0;sensor probe 2 0"

test "a mold is created once, and a refused layout gets a single reply" {
  with_server(() => {
    expect send("a", create_request("blade", "row 4 4;row 4"))
      == "err ragged every row must have the same number of cells"
    expect outcome("a", create_request("two words", strip)) == "arguments"
    expect outcome("a", create_request("blade!", strip)) == "bad_name"

    with_crlf = create_request("blade", strip).replace("\n", "\r\n")
    expect send("a", "\r\n{with_crlf}\r") == "ok width=6 height=1"
    expect outcome("b", create_request("blade", strip)) == "exists"
  })
}

test "a layout's no_cloth says which fitting and where, and a leak's doesn't" {
  with_server(() => {
    expect send("a", create_request("blade", "sensor s 9 0;{strip}"))
      == "err no_cloth there's no cloth at that position name=s x=9 y=0"
    expect outcome("a", create_request("blade", strip)) == "ok"
    expect send("a", "leak blade 9 0 5") == "err no_cloth there's no cloth at that position"
  })
}

test "of clients that create the same mold at once, only one succeeds" {
  with_server(() => {
    outcomes = simulate(
      only: [],
      () => tasks.map_index(3, i => outcome("client-{i}", create_request("blade", strip))),
    )
    expect outcomes.sorted() == ["exists", "exists", "ok"]
  })
}

test "a layout that's cut off creates nothing" {
  with_server(() => {
    expect send("a", create_request("blade", strip).trim_suffix("end")) == ""
    close("a")
    expect outcome("b", create_request("blade", strip)) == "ok"
  })
}

test "a layout makes no mold if it takes over a minute, or its last line has no newline" {
  with_server(() => {
    for (mold, pause) in [("brisk", 8s), ("slow", 12s)] {
      for line in create_request(mold, strip).lines() {
        if not write_bytes(mold, "{line}\n", 100ms).is_closed() { wait(pause) } else { break }
      }
    }

    expect write_bytes("a", create_request("unended", strip), 1s).bytes() == ""
    close("a")
    expect send("b", "list") == "ok 1\nbrisk"
  })
}

test "an unknown command closes the connection, and the lines after it aren't run" {
  with_server(() => {
    reply = write_bytes("a", "hello\n{create_request("blade", strip)}\n", 1s)
    expect reply.bytes() == "err unknown there's no such command\n"
    expect reply.is_closed()
    expect outcome("b", create_request("blade", strip)) == "ok"
  })
}

test "a line or a layout that's too long closes the connection" {
  with_server(() => {
    long_row = "row{" 1".repeat(1_000)}\n"
    for request in ["x".repeat(3_000), "\n".repeat(1_025), long_row.repeat(66)] {
      reply = write_bytes("a", "create blade\n{request}", 1s)
      expect reply.bytes() == "err too_long the line or the layout is too long\n"
      expect reply.is_closed()
      close("a")
    }
  })
}

test "a shutdown doesn't wait for an idle client" {
  with_server(() => {
    send_all([create_request("blade", strip)])
    since = checkpoint()
    send_sigterm()
    expect since.exit_codes() == [0]
    expect checkpoint().at - since.at < 1000
  })
}

test "a shutdown stops a long step without waiting for it" {
  with_server(() => {
    send_all([create_request("blade", strip)])
    (stepping, _) = tasks.all(() => outcome("a", "step blade 86400"), () => send_sigterm())
    expect stepping == "stopping"
  })
}

test "a leak is reported, fails the test, and is patched" {
  with_server(() => {
    send_all([create_request("blade", strip), "leak blade 4 0 250", "test blade"])
    expect send("b", "leaks blade") == "ok 1\nx=4 y=0 rate=250 state=leaking"
    expect outcome("b", "test blade") == "testing"
    expect send("a", "step blade 420")
      .starts_with("ok time=420 pace=0 mode=manual phase=dry test=failed loss=2500 pressure=12500")

    send_all(["patch blade 4 0", "test blade", "step blade 420"])
    expect send("b", "leaks blade") == "ok 0"
    expect status_field("blade", "test") == "passed"
  })
}

test "a refused command is told why, and changes nothing" {
  with_server(() => {
    send_all([create_request("blade", strip)])
    before = all_reports("blade")
    for (request, reason) in [
      ("status", "arguments"),
      ("step blade", "arguments"),
      ("status other", "no_mold"),
      ("step other 1", "no_mold"),
      ("test other", "no_mold"),
      ("step blade 0", "bad_number"),
      ("step blade 86401", "bad_number"),
      ("step blade 99999999999999999999", "bad_number"),
      ("pace other 1", "no_mold"),
      ("pace blade 3601", "bad_number"),
      ("leak blade 0 0 0", "bad_number"),
      ("leak blade 0 0 20001", "bad_number"),
      ("leak blade 6 0 5", "no_cloth"),
      ("patch blade 0 1", "no_cloth"),
      ("open blade root", "untested"),
      ("close blade probe", "no_valve"),
      ("route blade", "arguments"),
      ("route other root", "no_mold"),
      ("route blade a!", "bad_name"),
      ("route blade probe", "no_valve"),
    ] {
      expect outcome("a", request) == reason
    }

    expect all_reports("blade") == before
  })
}

test "when clients step a mold at once, every second counts" {
  with_server(() => {
    send_all([create_request("blade", strip)])
    outcomes =
      simulate(only: [], () => tasks.map_index(3, i => outcome("client-{i}", "step blade 3000")))
    expect outcomes == ["ok", "ok", "ok"]
    expect status_field("blade", "time") == "9000"
  })
}

test "automatic control keeps the valves until it's switched off" {
  with_server(() => {
    send_all([create_request("blade", strip), "auto blade", "step blade 421"])
    expect status_field("blade", "mode") == "auto" and status_field("blade", "phase") == "infusing"
    expect outcome("b", "open blade mid") == "automatic"

    send_all(["manual blade", "open blade mid", "close blade root"], connection: "b")
    expect send("a", "valves blade").lines()[1..3] == [
      "name=root x=0 y=0 cloth=dry kind=inlet valve=closed hose=100000",
      "name=mid x=3 y=0 cloth=dry kind=inlet valve=open hose=0",
    ]
  })
}

test "when a puncture races an opening, the inlet opens only if it came first" {
  with_server(() => {
    create_tested("blade", strip)
    (opening, _) = simulate(
      only: [],
      () => tasks.all(
        () => outcome("opener", "open blade root"),
        () => outcome("puncturer", "leak blade 1 0 9000"),
      ),
    )
    seen = "{opening} {status_field("blade", "test")} {status_field("blade", "phase")}"
    expect seen == "ok passed infusing" or seen == "untested untested dry"
  })
}

test "molds are listed by name, run apart from each other, and can be removed" {
  with_server(() => {
    send_all([create_request("b", strip), create_request("a", strip), "step a 5"])
    expect send("a", "list") == "ok 2\na\nb"
    expect (status_field("a", "time"), status_field("b", "time")) == ("5", "0")
    expect outcome("a", "remove a") == "ok"
    expect outcome("a", "remove a") == "no_mold"
    expect send("a", "list") == "ok 1\nb"
  })
}

test "a paced mold runs by itself until it's stopped, and ends up just as a stepped one does" {
  with_server(() => {
    for name in ["paced", "stepped"] { send_all([create_request(name, strip), "auto {name}"]) }

    // The reply takes a tenth of a second, so the clock runs for exactly ten.
    expect outcome("a", "pace paced 60") == "ok"
    wait(9900ms)
    expect outcome("a", "pace paced 0") == "ok"
    wait(5s)
    expect (status_field("paced", "time"), status_field("stepped", "time")) == ("600", "0")

    expect outcome("a", "step stepped 600") == "ok"
    expect all_reports("paced") == all_reports("stepped")
  })
}

test "a new mold doesn't take on the pace of one that was removed" {
  with_server(() => {
    send_all([create_request("blade", strip), "pace blade 3600"])
    wait(2s)
    expect status_field("blade", "pace") == "3600" and status_field("blade", "time") != "0"

    expect outcome("a", "remove blade") == "ok"
    wait(2s)
    expect outcome("a", create_request("blade", strip)) == "ok"
    wait(2s)
    expect (status_field("blade", "pace"), status_field("blade", "time")) == ("0", "0")
  })
}

// ## Lines

fn dry_route(points: [(Int, Int)]) -> Text {
  reports.listing(points.map(((x, y)) => "x={x} y={y} cloth=dry"))
}

test "a route lists a line's cells in the order of its path" {
  with_server(() => {
    lines = "inlet feed 0 0 4 2;vent back 4 2 0 0;vent ring 0 0 4 0 4 2 0 2 0 0"
    expect send("a", create_request("paths", sheet(5, 3, 2) + lines)) == "ok width=5 height=3"
    expect send("a", "route paths feed") == dry_route([(0, 0), (1, 0), (2, 1), (3, 1), (4, 2)])
    expect send("a", "route paths back") == dry_route([(4, 2), (3, 1), (2, 1), (1, 0), (0, 0)])
    expect send("a", "route paths ring") == dry_route([
      (0, 0),
      (1, 0),
      (2, 0),
      (3, 0),
      (4, 0),
      (4, 1),
      (4, 2),
      (3, 2),
      (2, 2),
      (1, 2),
      (0, 2),
      (0, 1),
    ])
    expect outcome("a", "route paths nope") == "no_valve"
  })
}

test "a route shows which cells are wet, under automatic control and once the resin has set" {
  with_server(() => {
    layout = "row 2 0;row 0 2;inlet a 0 0;vent edge 1 1 0 0;gel 100"
    send_all([create_request("corner", layout), "auto corner"])
    for (seconds, phase) in [(450, "infusing"), (100, "set")] {
      send_all(["step corner {seconds}"])
      expect status_field("corner", "phase") == phase
      expect send("a", "route corner edge") == "ok 2\nx=1 y=1 cloth=dry\nx=0 y=0 cloth=wet"
      expect send("a", "route corner a") == "ok 1\nx=0 y=0 cloth=wet"
    }
  })
}

test "a line that's malformed, leaves the cloth or is one cell too many makes no mold" {
  with_server(() => {
    for (fittings, start, ending) in [
      ("inlet a 0 0 2 0", "err no_cloth ", " name=a x=1 y=0"),
      ("inlet a 0 0 2 0 9 0", "err no_cloth ", " name=a x=9 y=0"),
      ("inlet a 0 0 2", "err bad_line ", ""),
      ("inlet a 0 0;sensor s 0 0 0 0", "err bad_line ", ""),
    ] {
      reply = send("a", create_request("gap", "row 2 0 2;vent v 2 0;{fittings}"))
      expect reply.starts_with(start) and reply.ends_with(ending)
    }

    inlets = List.filled_by(15, i => "inlet in-{i} 0 0 255 0;").join("")
    full = "{sheet(256, 1, 2)}{inlets}vent out 0 0 255 0"
    expect outcome("a", create_request("over", "{full};vent extra 0 0")) == "too_big"
    expect outcome("a", create_request("full", full)) == "ok"
    expect send("a", "list") == "ok 1\nfull"
  })
}

test "automatic control feeds one line, and opens the next a second after it's all wet" {
  with_server(() => {
    send_all([create_request("seq", two_lines), "auto seq", "step seq 421"])
    expect send("a", "resin seq").starts_with("ok drawn=600000 cloth=0 hoses=600000 traps=0 ")

    step_to("seq", 427)
    expect item("map seq", 0) == ".##"
    expect item("valves seq", 0)
      == "name=first x=0 y=0 cloth=dry kind=inlet valve=open hose=1500000"
    step_to("seq", 428)
    expect item("valves seq", 0).contains(" valve=open ")

    for (time, row, state) in [
      (460, "##.", "cloth=dry kind=inlet valve=closed hose=0"),
      (466, "###", "cloth=wet kind=inlet valve=closed hose=0"),
      (467, "###", "cloth=wet kind=inlet valve=open hose=517783"),
    ] {
      step_to("seq", time)
      expect item("map seq", 1) == row
      expect item("valves seq", 1) == "name=second x=0 y=1 {state}"
    }

    step_to("seq", 900)
    expect status_field("seq", "wet") == "12"
    expect send("a", "valves seq").count("valve=closed") == 3
    expect send("a", "resin seq")
      .starts_with("ok drawn=14214878 cloth=11192926 hoses=3021952 traps=0 ")
  })
}

test "on taking over, automatic control reopens the first line and closes one opened too soon" {
  with_server(() => {
    create_tested("taken", two_lines)
    send_all(["open taken first", "step taken 7", "close taken first", "open taken second"])
    send_all(["auto taken", "step taken 1"])
    expect item("valves taken", 0).contains(" valve=open ")
    expect item("valves taken", 1).ends_with(" valve=closed hose=0")
  })
}

test "a vacuum line vents both sides of wet cloth, and drains only once it's all wet" {
  with_server(() => {
    create_tested("strip", "row 2 2 2 2 2;inlet mid 2 0;vent edge 0 0 4 0")
    send_all(["open strip mid", "step strip 20"])
    expect item("map strip", 0) == "..#.." and status_field("strip", "islands") == "0"
    expect item("valves strip", 1)
      == "name=edge x=0 y=0 cloth=dry kind=vent valve=open hose=0 trap=0"

    send_all(["close strip edge"])
    expect item("map strip", 0) == "!!#!!" and status_field("strip", "islands") == "2"

    send_all(["open strip edge", "step strip 580"])
    expect item("valves strip", 1)
      == "name=edge x=0 y=0 cloth=wet kind=vent valve=open hose=2500000 trap=9190076"
  })
}

test "lines that cross a corner carry no resin over it" {
  with_server(() => {
    layout = "row 2 0;row 0 2;inlet a 0 0;inlet b 0 0 1 1;vent edge 0 0 1 1"
    send_all([create_request("corner", layout), "auto corner", "step corner 3600"])
    expect status_field("corner", "test") == "passed"
    expect send("a", "status corner").ends_with(" wet=1 dry=1 islands=0")
    expect item("valves corner", 1).contains(" valve=closed ")
    expect item("valves corner", 2).contains(" valve=open ")
    expect send("a", "resin corner")
      .starts_with("ok drawn=750000 cloth=250000 hoses=500000 traps=0 ")
  })
}

const blade_example: [u8] = embed "../examples/blade.txt"
const lined_example: [u8] = embed "../examples/lined.txt"

test "lines wet the example blade by 770 seconds, where its points take 5,003" {
  with_server(() => {
    for (example, mold, time) in [(blade_example, "blade", 5_003), (lined_example, "lined", 770)] {
      send_all([example.utf8_lossy().trim_end(), "auto {mold}", "step {mold} {time - 1}"])
      expect status_field(mold, "dry") != "0"
      step_to(mold, time)
      expect status_field(mold, "dry") == "0"
    }

    expect send("a", "resin lined")
      .starts_with("ok drawn=119783641 cloth=105690808 hoses=14092833 traps=0 ")
  })
}

// ## Cues

const panel = "row 2 2 2 2 2 2 2 2;".repeat(2)
  + "row 10 10 10 2 2 2 2 2;inlet root 0 0;inlet mid 2 0;vent tip 7 0;sensor thick 2 2"

const cued_panel = "cue mid thick;" + panel

test "only a cued inlet's line in the valves names a sensor" {
  with_server(() => {
    send_all([create_request("cued", "{cued_panel};inlet side 3 0")])
    expect send("a", "valves cued").lines() == [
      "ok 4",
      "name=root x=0 y=0 cloth=dry kind=inlet valve=closed hose=0",
      "name=mid x=2 y=0 cloth=dry kind=inlet valve=closed hose=0 cue=thick",
      "name=side x=3 y=0 cloth=dry kind=inlet valve=closed hose=0",
      "name=tip x=7 y=0 cloth=dry kind=vent valve=open hose=0 trap=0",
    ]
  })
}

test "a cue that's misnamed, repeated or malformed makes no mold" {
  with_server(() => {
    for (cues, reason) in [
      ("cue root thick", "bad_cue"),
      ("cue tip thick", "bad_cue"),
      ("cue nope thick", "bad_cue"),
      ("cue mid tip", "bad_cue"),
      ("cue mid nope", "bad_cue"),
      ("cue mid thick;cue mid thick", "duplicate"),
      ("cue mid", "bad_line"),
      ("cue mid thick thick", "bad_line"),
    ] {
      expect outcome("a", create_request("refused", "{panel};{cues}")) == reason
    }

    expect send("a", "list") == "ok 0"
  })
}

test "with no cue, the panel sets with an island in its thick corner" {
  with_server(() => {
    send_all([create_request("plain", panel), "auto plain", "step plain 516"])
    expect item("valves plain", 1) == "name=mid x=2 y=0 cloth=wet kind=inlet valve=open hose=47767"

    step_to("plain", 15_000)
    expect status_field("plain", "phase") == "set" and item("map plain", 2) == "##!#####"
  })
}

test "a cued inlet opens a second after resin reaches its sensor, and the panel is all wetted" {
  with_server(() => {
    send_all([create_request("cued", cued_panel), "auto cued", "step cued 600"])
    expect item("valves cued", 1)
      == "name=mid x=2 y=0 cloth=wet kind=inlet valve=closed hose=0 cue=thick"

    step_to("cued", 1_003)
    expect item("sensors cued", 0).ends_with(" arrived=1003")
    expect item("valves cued", 1).contains(" valve=closed ")
    step_to("cued", 1_004)
    expect item("valves cued", 1).ends_with(" valve=open hose=30665 cue=thick")

    step_to("cued", 1_376)
    expect send("a", "status cued").ends_with(" wet=24 dry=0 islands=0")
    expect send("a", "resin cued")
      .starts_with("ok drawn=9548551 cloth=8463506 hoses=1085045 traps=0 ")
    step_to("cued", 1_377)
    expect send("a", "valves cued").count("valve=closed") == 3
  })
}

test "a line and a point that share a sensor open together" {
  with_server(() => {
    layout = panel.replace("inlet mid 2 0", "inlet mid 2 0 2 1")
      + ";inlet side 3 0;cue mid thick;cue side thick"
    send_all([create_request("shared", layout), "auto shared"])
    for (time, state) in [(1_003, " valve=closed "), (1_004, " valve=open ")] {
      step_to("shared", time)
      expect item("valves shared", 1).contains(state) and item("valves shared", 2).contains(state)
    }

    step_to("shared", 1_296)
    expect status_field("shared", "dry") != "0"
    step_to("shared", 1_297)
    expect status_field("shared", "dry") == "0"
    expect send("a", "resin shared")
      .starts_with("ok drawn=10779621 cloth=8644347 hoses=2135274 traps=0 ")
  })
}

test "an operator may open an inlet before its cue, and automatic control closes it again" {
  with_server(() => {
    send_all([create_request("byhand", cued_panel), "auto byhand", "step byhand 600"])
    send_all(["manual byhand", "open byhand mid", "step byhand 5"])
    expect item("valves byhand", 1).ends_with(" valve=open hose=196115 cue=thick")

    send_all(["auto byhand", "step byhand 1"])
    expect item("valves byhand", 1).ends_with(" valve=closed hose=196115 cue=thick")
  })
}

test "an inlet stays closed if resin can't reach its sensor" {
  with_server(() => {
    layout = "row 2 2 2 0 2;inlet a 0 0;inlet b 1 0;vent v 2 0;vent w 4 0;sensor far 4 0;cue b far"
    send_all([create_request("apart", layout), "auto apart", "step apart 3600"])
    expect item("map apart", 0) == "###_."
    expect item("valves apart", 1).ends_with(" cloth=wet kind=inlet valve=closed hose=0 cue=far")
  })
}

// ## Handing over

// Makes a mold that has passed its test, and opens `mid` for these seconds.
fn start_at_mid(mold: Str, layout: Str, seconds: Int) {
  create_tested(mold, layout)
  send_all(["open {mold} mid", "step {mold} {seconds}"])
}

test "auto is refused while it would close every inlet, and the operator may try again later" {
  with_server(() => {
    start_at_mid("m", cued_panel, 30)
    before = all_reports("m")
    expect outcome("a", "auto m") == "would_stall"
    expect all_reports("m") == before
    expect status_field("m", "mode") == "manual" and item("valves m", 1).contains(" valve=open ")

    send_all(["step m 150"])
    expect item("valves m", 0).contains(" cloth=wet ")
    send_all(["auto m", "step m 1"])
    expect item("valves m", 0).contains(" valve=open ")
    expect item("valves m", 1).contains(" valve=closed ")
  })
}

test "auto is accepted while no cloth is wet, once all of it is, and once the resin has set" {
  with_server(() => {
    start_at_mid("early", cued_panel, 5)
    expect status_field("early", "wet") == "0"
    send_all(["auto early", "step early 3600"])
    expect send("a", "status early").contains(" wet=24 dry=0 ")
    send_all(["manual early", "auto early"])

    start_at_mid("late", cued_panel, 30)
    send_all(["close late mid", "step late 14400"])
    expect status_field("late", "phase") == "set" and status_field("late", "wet") == "1"
    send_all(["auto late"])
  })
}

test "auto is refused until all of a later line is wet" {
  with_server(() => {
    start_at_mid("m", panel.replace("inlet mid 2 0", "inlet mid 4 0 2 2"), 9)
    expect status_field("m", "wet") == "1" and item("route m mid", 2).ends_with("cloth=wet")
    expect outcome("a", "auto m") == "would_stall"

    send_all(["step m 21"])
    expect item("valves m", 1).contains(" cloth=wet ")
    send_all(["auto m"])
  })
}

// ## Pressures

test "a slow leak lets in all of its air while resin is wetting another piece of cloth" {
  set_time_limit(120s)
  (rate, vent_command, pressure) =
    each((50, "close", 10_500), (20, "close", 10_200), (1, "close", 10_010), (50, "open", 10_250))
  ramp = "row{List.filled_by(99, x => " {x + 1}").join("")};"
  layout = "{ramp.repeat(20)}{sheet(99, 1, 0)}{ramp}"
    + "inlet a 0 10 98 10;vent v 0 0 98 0;vent w 0 21;sensor s 1 21"
  with_server(() => {
    create_tested("m", layout)
    send_all(["open m a"])
    send_all(["{vent_command} m w", "leak m 2 21 {rate}", "step m 600"])
    expect number(item("sensors m", 0), "pressure") == pressure
  })
}

test "a sensor reads no lower than the air ahead of it, as resin arrives or afterwards" {
  set_time_limit(120s)
  height = each(1, 3)
  y = height / 2
  layout = "{sheet(12, height)}inlet a 0 0 0 {height - 1};vent v 11 0"
    + ";sensor s 9 {y};sensor ahead 10 {y}"
  with_server(() => {
    create_tested("m", layout)
    send_all(["close m v", "open m a"])
    for _ in 420..2_400 {
      send_all(["step m 1"])
      if item("sensors m", 1).contains(" cloth=dry ") {
        expect number(item("sensors m", 0), "pressure") >= number(item("sensors m", 1), "pressure")
      }
    }

    expect 1_860 <= number(item("sensors m", 0), "arrived") <= 1_880
  })
}

test "the last cell to be wetted reads the air that it displaced, and later falls to a vacuum" {
  with_server(() => {
    create_tested("m", "row 4 4 4 4;inlet a 0 0;vent v 3 0;sensor s 3 0")
    send_all(["open m a", "leak m 3 0 10000", "step m 315"])
    expect item("map m", 0) == "###."

    send_all(["step m 1"])
    expect item("sensors m", 0).ends_with(" arrived=736")
      and number(item("sensors m", 0), "pressure") > 75_000

    send_all(["close m a", "step m 1800"])
    expect number(item("sensors m", 0), "pressure") < 11_000
  })
}

// ## The server against molds that the test holds

const patchwork =
  "row 1 2 1;row 1 1 0;inlet root 0 0;inlet mid 1 1;vent tip 2 0;sensor probe 0 1;gel 90"

type Blade = left | right
type Valve = root | mid | tip | probe
type Coordinate = Int where 0 <= it <= 2

table Wait   | seconds: Int {
  moment     | 1
  little     | 40
  whole_test | 420
}

type Command =
  | create
  | remove
  | start_test
  | leak(Coordinate, Coordinate, is_large: Bool)
  | patch(Coordinate, Coordinate)
  | open(Valve)
  | close(Valve)
  | auto
  | manual
  | step(Wait)

fn request_for(name: Str, command: Command) -> Text {
  match command {
    :create => create_request(name, patchwork)
    :remove => "remove {name}"
    :start_test => "test {name}"
    :leak(x, y, is_large) => "leak {name} {x} {y} {if is_large { 9_000 } else { 30 }}"
    :patch(x, y) => "patch {name} {x} {y}"
    :open(valve) => "open {name} {valve.name}"
    :close(valve) => "close {name} {valve.name}"
    :auto => "auto {name}"
    :manual => "manual {name}"
    :step(length) => "step {name} {length.seconds}"
  }
}

// Returns the molds as a command leaves them, so a refusal can't change any.
fn after(take molds: Map<Text, Mold>, name: Str, command: Command) -> Map<Text, Mold> {
  if command is :create {
    if molds.has(name) { fail Refusal.exists }
    molds[name] = mold_of(patchwork) catch _ { panic("the layout is a good one") }
  }

  edit mold = molds.get(name) else fail Refusal.no_mold
  match command {
    :create => {}
    :remove => molds.retain((each, _) => each != name)
    :start_test => mold.start_leak_test()
    :leak(x, y, is_large) => mold.set_leak(x, y, if is_large { 9_000 } else { 30 })
    :patch(x, y) => mold.set_leak(x, y, none)
    :open(valve) => mold.set_valve(valve.name, true)
    :close(valve) => mold.set_valve(valve.name, false)
    :auto => mold.set_mode(:auto)
    :manual => mold.set_mode(:manual)
    :step(length) => run(edit mold, length.seconds)
  }

  molds
}

// Sends each command, and then expects every report on both molds to be the model's.
fn expect_server_follows(commands: [(Blade, Command)]) {
  with_server(() => {
    var molds = Map<Text, Mold>()
    for (blade, command) in [(Blade.left, Command.create), (:right, :create)] + commands {
      var expected: Text = "ok"
      molds = after(molds, blade.name, command) catch reason {
        expected = reason.name
        copy molds
      }

      expect outcome("operator", request_for(blade.name, command)) == expected
      for name, mold in molds {
        expect send("poller", Report.all.map(report => "{report.name} {name}").join("\n"))
          == Report.all.map(report => reports.write(mold, report)).join("\n")
      }
    }
  })
}

type Commands = List<(Blade, Command)> where it.size <= 24

test "any commands do through the server just what they do to a mold" (commands: Commands) {
  expect_server_follows(commands)
}

test "in each phase, a command reaches just its own mold, and changes nothing if it's refused" {
  to_set: List<Command> = [
    :start_test,
    :step(:whole_test),
    :auto,
    :step(:little),
    :manual,
    :step(:whole_test),
  ]
  tried: List<Command> = [
    :create,
    :open(:probe),
    :open(:mid),
    :close(:root),
    :close(:tip),
    :start_test,
    :leak(2, 1, true),
    :leak(0, 1, false),
    :leak(1, 1, false),
    :leak(1, 0, false),
    :patch(1, 1),
    :step(:little),
    :remove,
    :manual,
  ]
  commands = to_set[..each(0..=6)] + tried
  expect_server_follows(commands.map(command => (Blade.left, command)))
}
