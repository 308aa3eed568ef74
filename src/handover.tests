// What happens when an operator hands the valves to automatic control.
import random
import server/scenarios
import /test/replies { field, number }
import ./client {
  all_reports, create_request, create_tested, item, outcome, send, send_all, status_field,
  with_server,
}
import ./mold { Mold }
import ./random_molds { operate_at_random, random_mold }
import ./reports
import ./samples {
  cued_panel, cued_strip, infusing, items, long_plank, mold_of, panel, route_of, run, run_leak_test,
  sheet, strip, two_lines,
}

test "automatic control keeps the valves until it's switched off" with scenarios {
  with_server(() => {
    send_all([create_request("blade", strip), "auto blade", "step blade 421"])
    expect status_field("blade", "mode") == "auto" and status_field("blade", "phase") == "infusing"
    expect outcome("b", "open blade mid") == "automatic"

    send_all(["manual blade", "open blade mid", "close blade root"], connection: "b")
    expect send("a", "valves blade").lines()[1..3] == [
      "name=root x=0 y=0 cloth=dry kind=inlet valve=closed hose=100000",
      "name=mid x=3 y=0 cloth=dry kind=inlet valve=open hose=0",
    ]
  })
}

// ## The valves that it sets

test "auto moves no valve until a second passes" with scenarios {
  with_server(() => {
    create_tested("m", cued_panel)
    send_all(["open m mid", "auto m"])
    expect status_field("m", "mode") == "auto"
    expect item("valves m", 0).contains(" valve=closed ")
    expect item("valves m", 1).contains(" valve=open ")

    send_all(["step m 1"])
    expect item("valves m", 0).ends_with(" valve=open hose=50000")
    expect item("valves m", 1).ends_with(" valve=closed hose=0 cue=thick")
  })
}

test "automatic control carries on from wherever an operator has left the front" {
  for (seconds, expected) in [(1, [true, false, false]), (100, [false, true, false])] {
    var mold = infusing(long_plank(), "mid")
    run(edit mold, seconds)

    mold.set_mode(:auto)
    mold.tick()
    expect mold.inlet_is_open == expected
  }
}

test "wherever an operator has wetted the cloth, the first inlet waits for resin" {
  for cell in 1..12 {
    fittings = "inlet first 0 0;inlet other {cell % 4} {cell / 4};vent out 0 0"
    var mold = infusing(mold_of(sheet(4, 3) + fittings), "other")
    while not mold.resin.is_wet(cell) { mold.tick() }

    mold.set_mode(:auto)
    mold.tick()
    expect mold.inlet_is_open == [false, true]
  }
}

test "on taking over, it closes a later line that's partly wet, and a first that's all dry" {
  var mold = infusing(mold_of("{two_lines};inlet third 2 1"), "second")
  run(edit mold, 7)
  expect mold.wet_cell_count() == 2

  mold.set_valve("first", true)
  mold.set_mode(:auto)
  mold.tick()
  expect mold.inlet_is_open == [false, false, true]
}

test "on taking over, automatic control reopens the first line and closes one opened too soon"
    with scenarios {
  with_server(() => {
    create_tested("taken", two_lines)
    send_all(["open taken first", "step taken 7", "close taken first", "open taken second"])
    send_all(["auto taken", "step taken 1"])
    expect item("valves taken", 0).contains(" valve=open ")
    expect item("valves taken", 1).ends_with(" valve=closed hose=0")
  })
}

test "an operator may open an inlet before its cue, and automatic control closes it again"
    with scenarios {
  with_server(() => {
    send_all([create_request("byhand", cued_panel), "auto byhand", "step byhand 600"])
    send_all(["manual byhand", "open byhand mid", "step byhand 5"])
    expect item("valves byhand", 1).ends_with(" valve=open hose=196115 cue=thick")

    send_all(["auto byhand", "step byhand 1"])
    expect item("valves byhand", 1).ends_with(" valve=closed hose=196115 cue=thick")
  })
}

// ## When it's refused

test "with only a cued inlet wet, it takes over just if that inlet's sensor is wet too" {
  for (sensor_x, is_accepted) in [(3, true), (6, false)] {
    var mold = infusing(cued_strip("3 0", sensor_x), "later")
    run(edit mold, 20)
    expect mold.resin.is_wet(3) and mold.inlet_is_open == [false, true]

    mold.set_valve("later", each(false, true))
    if is_accepted {
      mold.set_mode(:auto)
      mold.tick()
      expect mold.inlet_is_open == [false, true]
    } else {
      expect mold.set_mode(:auto) fails :would_stall
    }
  }
}

// Makes a mold that has passed its test, and opens `mid` for these seconds.
fn start_at_mid(mold: Str, layout: Str, seconds: Int) {
  create_tested(mold, layout)
  send_all(["open {mold} mid", "step {mold} {seconds}"])
}

test "auto is refused while it would close every inlet, and the operator may try again later"
    with scenarios {
  with_server(() => {
    start_at_mid("m", cued_panel, 30)
    before = all_reports("m")
    expect outcome("a", "auto m") == "would_stall"
    expect all_reports("m") == before
    expect status_field("m", "mode") == "manual" and item("valves m", 1).contains(" valve=open ")

    send_all(["step m 150"])
    expect item("valves m", 0).contains(" cloth=wet ")
    send_all(["auto m", "step m 1"])
    expect item("valves m", 0).contains(" valve=open ")
    expect item("valves m", 1).contains(" valve=closed ")
  })
}

test "auto is accepted while no cloth is wet, once all of it is, and once the resin has set"
    with scenarios {
  with_server(() => {
    start_at_mid("early", cued_panel, 5)
    expect status_field("early", "wet") == "0"
    send_all(["auto early", "step early 3600"])
    expect send("a", "status early").contains(" wet=24 dry=0 ")
    send_all(["manual early", "auto early"])

    start_at_mid("late", cued_panel, 30)
    send_all(["close late mid", "step late 14400"])
    expect status_field("late", "phase") == "set" and status_field("late", "wet") == "1"
    send_all(["auto late"])
  })
}

test "auto is refused until all of a later line is wet" with scenarios {
  with_server(() => {
    start_at_mid("m", panel.replace("inlet mid 2 0", "inlet mid 4 0 2 2"), 9)
    expect status_field("m", "wet") == "1" and item("route m mid", 2).ends_with("cloth=wet")
    expect outcome("a", "auto m") == "would_stall"

    send_all(["step m 21"])
    expect item("valves m", 1).contains(" cloth=wet ")
    send_all(["auto m"])
  })
}

// ## Random molds

// Works out from the replies whether resin has reached a later inlet, and any sensor that cues it.
fn wet_inlet_and_cue(mold: Mold, inlet: Int) -> (Bool, Bool) {
  valve = items(mold, :valves)[inlet]
  is_held = items(mold, :sensors).any(sensor => {
    valve.ends_with(" cue={field(sensor, "name")}") and field(sensor, "arrived") == "-"
  })

  (field(valve, "cloth") == "wet", not is_held)
}

test "whatever was done to whatever mold, a later inlet opens just when it and its cue are wet" {
  set_time_limit(120s)
  has_lines = each(false, true)
  var seen = Map<(Bool, Bool), Int>(), refused_count = 0
  for seed in 0..40 {
    var rng = random.new(seed)
    cues = ["cue v2 s", "cue v1 t;cue v2 s", "cue v2 t;cue v1 t"][seed % 3]
    var mold = random_mold(edit rng, has_lines, ["sensor s", "sensor t"], cues)
    run_leak_test(edit mold)
    for _ in 0..30 {
      operate_at_random(edit mold, edit rng) catch _ {}
      run(edit mold, rng.below(60))
      if mold.has_set() or mold.is_all_wet() { break }

      var taken_over = copy mold
      if number(reports.write(mold, :status), "wet") > 0
          and route_of(mold, items(mold, :valves)[0]).all(cell => cell.ends_with("cloth=dry"))
          and [1, 2].all(inlet => wet_inlet_and_cue(mold, inlet) != (true, true)) {
        expect taken_over.set_mode(:auto) fails :would_stall
        refused_count += 1
        continue
      }

      taken_over.set_mode(:auto)
      taken_over.tick()
      expect taken_over.inlet_is_open.has(true) == (mold.leak_test is :passed(_))
      for inlet in [1, 2] {
        state = wet_inlet_and_cue(mold, inlet)
        expect taken_over.inlet_is_open[inlet] == (state == (true, true))
        if inlet == 2 { seen.increment(state) }
      }
    }
  }

  // Resin has to have reached a cued inlet and its sensor in both orders.
  expect seen.size == 4 and seen.all((_, count) => count >= 10)
  expect refused_count >= 5
}
