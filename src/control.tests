import server/scenarios
import ./client { create_request, item, send, send_all, status_field, step_to, with_server }
import ./samples {
  cued_panel, cued_strip, infusing, long_plank, mold_of, panel, run, run_leak_test, sheet,
  short_strip, two_lines,
}

fn run_by_hand(inlets: [Str]) -> Mold {
  var mold = long_plank()
  run_leak_test(edit mold)
  for inlet in inlets { mold.set_valve(inlet, true) }
  run(edit mold, 12_000)
  mold
}

// ## A whole infusion

test "automatic control tests the bag, follows the front, wets everything and shuts the valves" {
  var mold = long_plank()
  mold.set_mode(:auto)
  run(edit mold, 420)
  expect mold.leak_test == :passed(0) and mold.inlet_is_open == [false, false, false]

  var stages = List<List<Bool>>()
  while not mold.has_set() {
    mold.tick()
    if stages.last() != mold.inlet_is_open { stages.push(mold.inlet_is_open) }
  }

  expect stages
    == [[true, false, false], [true, true, false], [true, true, true], [false, false, false]]
  expect mold.is_all_wet() and mold.vent_is_open == [false]
}

test "on the same mold, one inlet falls short, and opening them all at once traps islands" {
  short = run_by_hand(["root"])
  expect not short.is_all_wet() and short.islands().is_empty()

  rushed = run_by_hand(["root", "mid", "outer"])
  expect rushed.islands().size >= 2
}

test "automatic control waits after a failed test, and tests again once the bag is patched" {
  var mold = long_plank()
  mold.set_leak(3, 3, 500)
  mold.set_mode(:auto)
  run(edit mold, 2_000)
  expect mold.leak_test == :failed(5_000) and mold.resin.drawn == 0

  mold.set_leak(3, 3, none)
  run(edit mold, 421)
  expect mold.inlet_is_open == [true, false, false]
}

test "an operator may repeat a failed test under automatic control" with scenarios {
  with_server(() => {
    send_all([create_request("m", short_strip), "close m v", "test m", "step m 420"])
    send_all(["auto m", "step m 1000"])
    expect send("a", "status m").contains(" phase=dry test=failed loss=90000 pressure=10000 ")

    send_all(["test m", "step m 420"])
    expect send("a", "status m").contains(" phase=dry test=passed loss=0 ")

    send_all(["step m 1"])
    expect status_field("m", "phase") == "infusing"
  })
}

// ## Vents

test "automatic control reopens a vent that an operator closed, and watches each vent's own trap" {
  var mold = mold_of("{sheet(20, 1)}inlet in 0 0;vent far 19 0;vent near 2 0")
  mold.set_valve("far", false)
  mold.set_mode(:auto)
  run(edit mold, 1_000)
  expect mold.resin.traps[1] > 0 and mold.vent_is_open == [true, false]
}

test "automatic control closes a vent once resin shows in its trap" {
  var mold = mold_of("{sheet(20, 1)}inlet in 0 0;vent near 2 0;vent far 19 0")
  mold.set_mode(:auto)
  while mold.resin.traps[0] == 0 {
    expect mold.vent_is_open == [true, true] and not mold.has_set()
    mold.tick()
  }

  mold.tick()
  expect mold.vent_is_open == [false, true]
}

// ## Inlets

test "the first line stays open while it's partly wet, and a later one waits to be all wet" {
  var mold = mold_of(two_lines), partly_wet_counts = [0, 0]
  mold.set_mode(:auto)
  run(edit mold, 420)
  while not mold.is_all_wet() {
    wet_counts = [[0, 1, 2], [3, 4, 5]].map(row => row.count(cell => mold.resin.is_wet(cell)))
    mold.tick()
    expect mold.inlet_is_open == [true, wet_counts[1] == 3]
    for line, count in wet_counts {
      if 0 < count < 3 { partly_wet_counts[line] += 1 }
    }
  }

  expect partly_wet_counts.all(count => count > 0)
}

test "automatic control feeds one line, and opens the next a second after it's all wet"
    with scenarios {
  with_server(() => {
    send_all([create_request("seq", two_lines), "auto seq", "step seq 421"])
    expect send("a", "resin seq").starts_with("ok drawn=600000 cloth=0 hoses=600000 traps=0 ")

    step_to("seq", 427)
    expect item("map seq", 0) == ".##"
    expect item("valves seq", 0)
      == "name=first x=0 y=0 cloth=dry kind=inlet valve=open hose=1500000"
    step_to("seq", 428)
    expect item("valves seq", 0).contains(" valve=open ")

    for (time, row, state) in [
      (460, "##.", "cloth=dry kind=inlet valve=closed hose=0"),
      (466, "###", "cloth=wet kind=inlet valve=closed hose=0"),
      (467, "###", "cloth=wet kind=inlet valve=open hose=517783"),
    ] {
      step_to("seq", time)
      expect item("map seq", 1) == row
      expect item("valves seq", 1) == "name=second x=0 y=1 {state}"
    }

    step_to("seq", 900)
    expect status_field("seq", "wet") == "12"
    expect send("a", "valves seq").count("valve=closed") == 3
    expect send("a", "resin seq")
      .starts_with("ok drawn=14214878 cloth=11192926 hoses=3021952 traps=0 ")
  })
}

// ## Cues

test "a cued inlet waits for its sensor and its own cells, whichever resin gets to last" {
  (inlet, last_x) = each(("3 0", 3), ("2 0 4 0", 4))
  sensor_x = each(0..7)
  var mold = cued_strip(inlet, sensor_x)
  mold.set_mode(:auto)
  while mold.resin.is_dry(max(last_x, sensor_x)) {
    mold.tick()
    expect not mold.inlet_is_open[1] and not mold.has_set()
  }

  mold.tick()
  expect mold.inlet_is_open == [true, true]
}

test "in manual mode, a wet sensor opens nothing" {
  var mold = infusing(cued_strip("1 0", 2), "first")
  run(edit mold, 300)
  expect mold.resin.is_wet(2) and not mold.is_all_wet() and mold.inlet_is_open == [true, false]
}

test "with no cue, the panel sets with an island in its thick corner" with scenarios {
  with_server(() => {
    send_all([create_request("plain", panel), "auto plain", "step plain 516"])
    expect item("valves plain", 1) == "name=mid x=2 y=0 cloth=wet kind=inlet valve=open hose=47767"

    step_to("plain", 15_000)
    expect status_field("plain", "phase") == "set" and item("map plain", 2) == "##!#####"
  })
}

test "a cued inlet opens a second after resin reaches its sensor, and the panel is all wetted"
    with scenarios {
  with_server(() => {
    send_all([create_request("cued", cued_panel), "auto cued", "step cued 600"])
    expect item("valves cued", 1)
      == "name=mid x=2 y=0 cloth=wet kind=inlet valve=closed hose=0 cue=thick"

    step_to("cued", 1_003)
    expect item("sensors cued", 0).ends_with(" arrived=1003")
    expect item("valves cued", 1).contains(" valve=closed ")
    step_to("cued", 1_004)
    expect item("valves cued", 1).ends_with(" valve=open hose=30665 cue=thick")

    step_to("cued", 1_376)
    expect send("a", "status cued").ends_with(" wet=24 dry=0 islands=0")
    expect send("a", "resin cued")
      .starts_with("ok drawn=9548551 cloth=8463506 hoses=1085045 traps=0 ")
    step_to("cued", 1_377)
    expect send("a", "valves cued").count("valve=closed") == 3
  })
}

test "a line and a point that share a sensor open together" with scenarios {
  with_server(() => {
    layout = panel.replace("inlet mid 2 0", "inlet mid 2 0 2 1")
      + ";inlet side 3 0;cue mid thick;cue side thick"
    send_all([create_request("shared", layout), "auto shared"])
    for (time, state) in [(1_003, " valve=closed "), (1_004, " valve=open ")] {
      step_to("shared", time)
      expect item("valves shared", 1).contains(state) and item("valves shared", 2).contains(state)
    }

    step_to("shared", 1_296)
    expect status_field("shared", "dry") != "0"
    step_to("shared", 1_297)
    expect status_field("shared", "dry") == "0"
    expect send("a", "resin shared")
      .starts_with("ok drawn=10779621 cloth=8644347 hoses=2135274 traps=0 ")
  })
}

test "an inlet stays closed if resin can't reach its sensor" with scenarios {
  with_server(() => {
    layout = "row 2 2 2 0 2;inlet a 0 0;inlet b 1 0;vent v 2 0;vent w 4 0;sensor far 4 0;cue b far"
    send_all([create_request("apart", layout), "auto apart", "step apart 3600"])
    expect item("map apart", 0) == "###_."
    expect item("valves apart", 1).ends_with(" cloth=wet kind=inlet valve=closed hose=0 cue=far")
  })
}
