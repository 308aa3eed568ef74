import ./mold { Mold }
import ./samples { cued_strip, infusing, long_plank, mold_of, run, run_leak_test, sheet, two_lines }

fn run_by_hand(inlets: [Str]) -> Mold {
  var mold = long_plank()
  run_leak_test(edit mold)
  for inlet in inlets { mold.set_valve(inlet, true) }
  run(edit mold, 12_000)
  mold
}

test "automatic control tests the bag, follows the front, wets everything and shuts the valves" {
  var mold = long_plank()
  mold.set_mode(:auto)
  run(edit mold, 420)
  expect mold.leak_test == :passed(0) and mold.inlet_is_open == [false, false, false]

  var stages = List<List<Bool>>()
  while not mold.has_set() {
    mold.tick()
    if stages.last() != mold.inlet_is_open { stages.push(mold.inlet_is_open) }
  }

  expect stages
    == [[true, false, false], [true, true, false], [true, true, true], [false, false, false]]
  expect mold.is_all_wet() and mold.vent_is_open == [false]
}

test "on the same mold, one inlet falls short, and opening them all at once traps islands" {
  short = run_by_hand(["root"])
  expect not short.is_all_wet() and short.islands().is_empty()

  rushed = run_by_hand(["root", "mid", "outer"])
  expect rushed.islands().size >= 2
}

test "automatic control waits after a failed test, and tests again once the bag is patched" {
  var mold = long_plank()
  mold.set_leak(3, 3, 500)
  mold.set_mode(:auto)
  run(edit mold, 2_000)
  expect mold.leak_test == :failed(5_000) and mold.resin.drawn == 0

  mold.set_leak(3, 3, none)
  run(edit mold, 421)
  expect mold.inlet_is_open == [true, false, false]
}

test "automatic control reopens a vent that an operator closed, and watches each vent's own trap" {
  var mold = mold_of("{sheet(20, 1)}inlet in 0 0;vent far 19 0;vent near 2 0")
  mold.set_valve("far", false)
  mold.set_mode(:auto)
  run(edit mold, 1_000)
  expect mold.resin.traps[1] > 0 and mold.vent_is_open == [true, false]
}

test "automatic control closes a vent once resin shows in its trap" {
  var mold = mold_of("{sheet(20, 1)}inlet in 0 0;vent near 2 0;vent far 19 0")
  mold.set_mode(:auto)
  while mold.resin.traps[0] == 0 {
    expect mold.vent_is_open == [true, true] and not mold.has_set()
    mold.tick()
  }

  mold.tick()
  expect mold.vent_is_open == [false, true]
}

test "the first line stays open while it's partly wet, and a later one waits to be all wet" {
  var mold = mold_of(two_lines), partly_wet_counts = [0, 0]
  mold.set_mode(:auto)
  run(edit mold, 420)
  while not mold.is_all_wet() {
    wet_counts = [[0, 1, 2], [3, 4, 5]].map(row => row.count(cell => mold.resin.is_wet(cell)))
    mold.tick()
    expect mold.inlet_is_open == [true, wet_counts[1] == 3]
    for line, count in wet_counts {
      if 0 < count < 3 { partly_wet_counts[line] += 1 }
    }
  }

  expect partly_wet_counts.all(count => count > 0)
}

// ## Cues

test "a cued inlet waits for its sensor and its own cells, whichever resin gets to last" {
  (inlet, last_x) = each(("3 0", 3), ("2 0 4 0", 4))
  sensor_x = each(0..7)
  var mold = cued_strip(inlet, sensor_x)
  mold.set_mode(:auto)
  while mold.resin.is_dry(max(last_x, sensor_x)) {
    mold.tick()
    expect not mold.inlet_is_open[1] and not mold.has_set()
  }

  mold.tick()
  expect mold.inlet_is_open == [true, true]
}

test "in manual mode, a wet sensor opens nothing" {
  var mold = infusing(cued_strip("1 0", 2), "first")
  run(edit mold, 300)
  expect mold.resin.is_wet(2) and not mold.is_all_wet() and mold.inlet_is_open == [true, false]
}
