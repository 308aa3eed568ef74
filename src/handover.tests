// What happens when an operator hands the valves to automatic control.
import random
import /test/replies { field, number }
import ./mold { Mold }
import ./random_molds { operate_at_random, random_mold }
import ./reports
import ./samples {
  cued_strip, infusing, items, long_plank, mold_of, route_of, run, run_leak_test, sheet, two_lines,
}

test "automatic control carries on from wherever an operator has left the front" {
  for (seconds, expected) in [(1, [true, false, false]), (100, [false, true, false])] {
    var mold = infusing(long_plank(), "mid")
    run(edit mold, seconds)

    mold.set_mode(:auto)
    mold.tick()
    expect mold.inlet_is_open == expected
  }
}

test "wherever an operator has wetted the cloth, the first inlet waits for resin" {
  for cell in 1..12 {
    fittings = "inlet first 0 0;inlet other {cell % 4} {cell / 4};vent out 0 0"
    var mold = infusing(mold_of(sheet(4, 3) + fittings), "other")
    while not mold.resin.is_wet(cell) { mold.tick() }

    mold.set_mode(:auto)
    mold.tick()
    expect mold.inlet_is_open == [false, true]
  }
}

test "on taking over, it closes a later line that's partly wet, and a first that's all dry" {
  var mold = infusing(mold_of("{two_lines};inlet third 2 1"), "second")
  run(edit mold, 7)
  expect mold.wet_cell_count() == 2

  mold.set_valve("first", true)
  mold.set_mode(:auto)
  mold.tick()
  expect mold.inlet_is_open == [false, false, true]
}

test "with only a cued inlet wet, it takes over just if that inlet's sensor is wet too" {
  for (sensor_x, is_accepted) in [(3, true), (6, false)] {
    var mold = infusing(cued_strip("3 0", sensor_x), "later")
    run(edit mold, 20)
    expect mold.resin.is_wet(3) and mold.inlet_is_open == [false, true]

    mold.set_valve("later", each(false, true))
    if is_accepted {
      mold.set_mode(:auto)
      mold.tick()
      expect mold.inlet_is_open == [false, true]
    } else {
      expect mold.set_mode(:auto) fails :would_stall
    }
  }
}

// Works out from the replies whether resin has reached a later inlet, and any sensor that cues it.
fn wet_inlet_and_cue(mold: Mold, inlet: Int) -> (Bool, Bool) {
  valve = items(mold, :valves)[inlet]
  is_held = items(mold, :sensors).any(sensor => {
    valve.ends_with(" cue={field(sensor, "name")}") and field(sensor, "arrived") == "-"
  })

  (field(valve, "cloth") == "wet", not is_held)
}

test "whatever was done to whatever mold, a later inlet opens just when it and its cue are wet" {
  set_time_limit(120s)
  has_lines = each(false, true)
  var seen = Map<(Bool, Bool), Int>(), refused_count = 0
  for seed in 0..40 {
    var rng = random.new(seed)
    cues = ["cue v2 s", "cue v1 t;cue v2 s", "cue v2 t;cue v1 t"][seed % 3]
    var mold = random_mold(edit rng, has_lines, ["sensor s", "sensor t"], cues)
    run_leak_test(edit mold)
    for _ in 0..30 {
      operate_at_random(edit mold, edit rng) catch _ {}
      run(edit mold, rng.below(60))
      if mold.has_set() or mold.is_all_wet() { break }

      var taken_over = copy mold
      if number(reports.write(mold, :status), "wet") > 0
          and route_of(mold, items(mold, :valves)[0]).all(cell => cell.ends_with("cloth=dry"))
          and [1, 2].all(inlet => wet_inlet_and_cue(mold, inlet) != (true, true)) {
        expect taken_over.set_mode(:auto) fails :would_stall
        refused_count += 1
        continue
      }

      taken_over.set_mode(:auto)
      taken_over.tick()
      expect taken_over.inlet_is_open.has(true) == (mold.leak_test is :passed(_))
      for inlet in [1, 2] {
        state = wet_inlet_and_cue(mold, inlet)
        expect taken_over.inlet_is_open[inlet] == (state == (true, true))
        if inlet == 2 { seen.increment(state) }
      }
    }
  }

  // Resin has to have reached a cued inlet and its sensor in both orders.
  expect seen.size == 4 and seen.all((_, count) => count >= 10)
  expect refused_count >= 5
}
