import random
import /test/replies { field, number }
import ./random_molds { height, operate_at_random, random_mold, width }
import ./reports
import ./samples { infusing, items, mold_of, route_of, run, run_leak_test, sheet }

fn plank() -> Mold {
  mold_of("{sheet(24, 5)}inlet root 0 2;inlet mid 14 2;vent tip 23 2;sensor probe 7 0")
}

test "a tight bag passes the leak test after seven minutes" {
  var mold = plank()
  mold.start_leak_test()
  run(edit mold, 419)
  expect mold.leak_test == :running(419)
  expect mold.start_leak_test() fails :testing

  mold.tick()
  expect mold.leak_test == :passed(0)
}

test "the test allows leaks of 100 pascals a minute in all, and no more" {
  var mold = plank()
  mold.set_leak(3, 3, 60)
  mold.set_leak(9, 0, 40)
  run_leak_test(edit mold)
  expect mold.leak_test == :passed(1_000)

  mold.set_leak(9, 0, 41)
  run_leak_test(edit mold)
  expect mold.leak_test == :failed(1_010)

  mold.set_leak(9, 0, none)
  run_leak_test(edit mold)
  expect mold.leak_test == :passed(600)
}

test "a bag that's punctured under vacuum, and tested with its vents closed, may leak only 100" {
  for (rate, verdict) in [
    (100, LeakTest.passed(700)),
    (101, :failed(707)),
    (142, :failed(994)),
    (143, :failed(1_001)),
  ] {
    var mold = plank()
    run(edit mold, 120)
    mold.set_valve("tip", false)
    mold.set_leak(3, 3, rate)
    run_leak_test(edit mold)
    expect mold.leak_test == verdict
  }
}

test "the test judges each piece of cloth by its own leaks, and reports the worst" {
  var mold = mold_of("row 4 4 0 4;inlet in 0 0;vent a 1 0;vent b 3 0")
  mold.set_leak(0, 0, 80)
  mold.set_leak(3, 0, 90)
  run_leak_test(edit mold)
  expect mold.leak_test == :passed(900)

  mold.set_leak(each(0, 3), 0, 101)
  run_leak_test(edit mold)
  expect mold.leak_test == :failed(1_010)
}

test "a puncture spoils the vacuum no faster with the vent open than with it closed" {
  var mold = plank()
  run(edit mold, 120)
  mold.set_valve("tip", each(false, true))
  mold.set_leak(3, 3, 18_000)
  run(edit mold, 5)
  expect mold.air.highest_pressure() == 11_500
}

test "a piece of cloth with no vent fails the test" {
  var mold = mold_of("row 4 4 0 4;inlet in 0 0;vent out 1 0")
  run_leak_test(edit mold)
  expect mold.leak_test == :failed(90_000)
}

test "a puncture voids a test, even in its last second, and patching sound film doesn't" {
  var mold = plank()
  mold.start_leak_test()
  run(edit mold, each(419, 420))
  mold.set_leak(0, 0, none)
  expect mold.leak_test is not :untested

  mold.set_leak(0, 0, 20_000)
  mold.tick()
  expect mold.leak_test == :untested
}

test "a new rate for a leak, or a patch, voids a pass, and the same rate doesn't" {
  var mold = plank()
  mold.set_leak(3, 3, 30)
  run_leak_test(edit mold)
  mold.set_leak(3, 3, 30)
  expect mold.leak_test == :passed(300)

  mold.set_leak(3, 3, each(20_000, 31, 29, none))
  expect mold.leak_test == :untested
  expect mold.set_valve("root", true) fails :untested
}

test "a second test sets a pass aside, and no inlet opens until it has passed too" {
  var mold = plank()
  run_leak_test(edit mold)
  mold.start_leak_test()
  run(edit mold, 419)
  expect mold.set_valve("root", true) fails :untested

  mold.tick()
  expect mold.set_valve("root", true) succeeds
}

fn Mold.seconds_until_wet(edit self, x: Int, y: Int) -> Int {
  start = @time
  while not @resin.is_wet(@layout.grid.cloth_at(x, y)) {
    expect not @has_set()
    @tick()
  }

  @time - start
}

test "an inlet won't open before, during or after a failed leak test" {
  var mold = plank()
  expect mold.set_valve("root", true) fails :untested

  mold.set_leak(5, 0, 500)
  mold.start_leak_test()
  run(edit mold, 419)
  expect mold.set_valve("root", true) fails :untested

  run(edit mold, 100)
  expect mold.set_valve("mid", true) fails :untested
  expect mold.resin.drawn == 0

  mold.set_leak(5, 0, none)
  expect mold.set_valve("root", true) fails :untested

  run_leak_test(edit mold)
  mold.set_valve("root", true)
  mold.tick()
  expect mold.resin.drawn > 0
  expect mold.start_leak_test() fails :mixed
}

test "the leak test fails if the vents were never open" {
  var mold = plank()
  mold.set_valve("tip", false)
  run_leak_test(edit mold)
  expect mold.leak_test == :failed(90_000)
}

fn strip(thickness: Int = 4, gel_time: Int = 86_400) -> Mold {
  mold_of("{sheet(24, 1, thickness)}inlet in 0 0;vent out 23 0;gel {gel_time}")
}

test "as Darcy's law says, twice the distance takes about four times as long" {
  var mold = infusing(strip(), "in")
  _ = mold.seconds_until_wet(0, 0)
  near = mold.seconds_until_wet(10, 0)
  far = near + mold.seconds_until_wet(20, 0)
  expect 36 * near <= 10 * far <= 40 * near
}

test "thick cloth, aging resin and a leak each slow the front" {
  var plain = infusing(strip(), "in"), thick = infusing(strip(thickness: 21), "in")
  var aging = infusing(strip(gel_time: 3_000), "in"), leaking = copy plain
  leaking.set_leak(22, 0, 5_000)

  usual = plain.seconds_until_wet(12, 0)
  expect thick.seconds_until_wet(12, 0) > usual
  expect aging.seconds_until_wet(12, 0) > usual
  expect leaking.seconds_until_wet(12, 0) > usual
}

test "resin favors no direction" {
  var mold = infusing(mold_of("{sheet(9, 9)}inlet in 4 4;vent out 4 4"), "in")
  run(edit mold, 300)
  expect mold.resin.is_wet(4 * 9 + 2)
  for x in 0..9 {
    for y in 0..9 {
      amount = mold.resin.cloth[y * 9 + x]
      expect amount == mold.resin.cloth[y * 9 + 8 - x] and amount == mold.resin.cloth[x * 9 + y]
    }
  }
}

test "resin that passes an open vent ends in its trap, and closed valves pass nothing" {
  var mold = infusing(strip(), "in")
  _ = mold.seconds_until_wet(23, 0)
  run(edit mold, 2_000)
  expect mold.resin.traps[0] > 0

  for valve in ["in", "out"] { mold.set_valve(valve, false) }
  before = mold.resin
  run(edit mold, 100)
  expect (mold.resin.drawn, mold.resin.traps) == (before.drawn, before.traps)
}

test "a closed valve passes nothing while others are open" {
  var mold = mold_of("{sheet(6, 1)}inlet in 0 0;inlet spare 1 0;vent shut 2 0;vent out 5 0")
  mold.set_valve("shut", false)
  mold = infusing(mold, "in")
  run(edit mold, 2_000)
  expect mold.resin.inlet_hoses == [500_000, 0]
  expect mold.resin.vent_hoses == [0, 500_000] and mold.resin.traps[0] == 0
}

test "an inlet whose hose is full draws no more once it's closed, though another is open" {
  inlets = each("inlet a 0 0;inlet b 8 0", "inlet b 8 0;inlet a 0 0")
  var mold = mold_of("{sheet(9, 1)}{inlets};vent out 4 0")
  mold = infusing(mold, "a")
  run(edit mold, 30)
  expect mold.resin.inlet_hoses.sorted() == [0, 500_000]

  mold.set_valve("a", false)
  mold.set_valve("b", true)
  left_half = mold.resin.cloth[..4].sum()
  run(edit mold, 30)
  expect mold.resin.cloth[..4].sum() == left_half and mold.resin.cloth[8] > 0
}

test "closing an inlet doesn't mix the resin, so a puncture still voids the pass" {
  var mold = plank()
  run_leak_test(edit mold)
  mold.set_valve("root", false)
  mold.set_leak(3, 3, 500)
  expect mold.resin_age is none and mold.leak_test == :untested
}

test "the resin ages from the first opening, and once it has set nothing can be changed" {
  var mold = infusing(strip(gel_time: 100), "in")
  run(edit mold, 50)
  for is_open in [false, true] { mold.set_valve("in", is_open) }
  run(edit mold, 49)
  expect not mold.has_set()

  mold.tick()
  before = mold.resin
  run(edit mold, 10)
  expect mold.has_set() and mold.resin == before
  expect mold.set_valve("in", false) fails :set
  expect mold.set_leak(0, 0, 5) fails :set
}

// ## Lines

test "a feed line fills its hose before any cloth, and serves its cells in order" {
  var mold = infusing(mold_of("row 2 2 20;inlet line 0 0 2 0;vent out 0 0"), "line")
  run(edit mold, 2)
  expect mold.resin.inlet_hoses == [1_200_000] and mold.resin.cloth == [0, 0, 0]

  mold.tick()
  expect mold.resin.inlet_hoses == [1_500_000] and mold.resin.cloth == [0, 0, 300_000]
}

test "a feed line, open or closed, carries no resin from one of its cells to another" {
  var mold = mold_of("row 2 0;row 0 99;inlet line 0 0 1 1;vent a 0 0;vent b 1 1")
  mold = infusing(mold, "line")
  mold.set_valve("a", false)
  run(edit mold, 3)
  expect mold.resin.inlet_hoses == [1_000_000] and mold.resin.cloth[0] > 0

  mold.set_valve("line", each(false, true))
  for _ in 0..100 {
    before = copy mold.resin
    mold.tick()
    expect mold.resin.cloth[0] >= before.cloth[0]
    if not mold.inlet_is_open[0] { expect mold.resin.cloth[0] == before.cloth[0] }
  }
}

test "a vacuum line pumps each piece of cloth under it, and passes no air between them" {
  var mold = mold_of("row 2 0;row 0 2;inlet in 0 0;vent line 0 0 1 1")
  mold.set_leak(1, 1, 60)
  run_leak_test(edit mold)
  expect mold.leak_test == :passed(600) and mold.islands().is_empty()
  expect mold.air.pressure_at(0) == 10_000 and mold.air.pressure_at(3) == 10_600

  mold.set_valve("line", false)
  run(edit mold, 60)
  expect mold.islands().size == 2
  expect mold.air.pressure_at(0) == 10_000 and mold.air.pressure_at(3) == 10_660
}

test "a vacuum line takes no resin until its last cell is wet, and then fills its hose first" {
  var mold = infusing(mold_of("row 2 2 2 30;inlet in 0 0;vent line 0 0 3 0"), "in")
  while mold.resin.is_dry(3) {
    expect mold.resin.vent_hoses == [0] and mold.resin.traps == [0] and not mold.has_set()
    mold.tick()
  }

  expect mold.resin.vent_hoses[0] > 0
  while mold.resin.traps == [0] and not mold.has_set() { mold.tick() }
  expect mold.resin.vent_hoses == [2_000_000] and mold.resin.traps[0] > 0
}

// ## The limits

fn Mold.puncture_everywhere(edit self, leak_rate: LeakRate) {
  for cell in 0..@layout.grid.size() {
    (x, y) = @layout.grid.position(cell)
    @set_leak(x, y, leak_rate)
  }
}

test "the largest mold, torn all over, fills with air in a second" {
  var mold = mold_of("{sheet(256, 64, 99)}inlet in 0 0;vent out 255 63")
  run(edit mold, 10)
  mold.set_valve("out", false)
  mold.puncture_everywhere(20_000)
  mold.tick()
  expect mold.air.highest_pressure() == 100_000
}

// The arithmetic is left to run-time guards, and is largest where several limits meet.
test "with its size, cloth, leaks and gel time at their limits, a mold's clock always runs" {
  set_time_limit(120s)
  cloth = each(sheet(1, 1, 1), sheet(1, 1, 99), sheet(256, 64, 1), sheet(256, 64, 99))
  untouched = mold_of("{cloth}inlet in 0 0;vent out 0 0;gel {each(1, 86_400)}")
  for start in [untouched, infusing(untouched, "in")] {
    for leak_rate in [1, 20_000] {
      for is_vented in [true, false] {
        var mold = copy start
        mold.set_valve("out", is_vented)
        mold.puncture_everywhere(leak_rate)
        for _ in 0..40 {
          mold.tick()
          expect mold.air.pockets.all(pocket => 10_000 <= pocket.pressure() <= 100_000)
        }
      }
    }
  }
}

// ## The rules, as a caller sees them

// Works the islands out from the picture alone, by spreading the vacuum from each open vent.
fn expect_islands_match_map(mold: Mold) {
  rows = items(mold, :map)
  var vented = Set.of(
    items(mold, :valves)
      .filter(line => line.contains("cloth=dry kind=vent valve=open"))
      .flat_map(line => route_of(mold, line))
      .filter(line => line.ends_with("cloth=dry"))
      .map(line => (number(line, "x"), number(line, "y")))
  )
  for _ in 0..width * height {
    for (x, y) in vented.keys() {
      for (near_x, near_y) in [(x - 1, y), (x + 1, y), (x, y - 1), (x, y + 1)] {
        if rows.get(near_y)?.get(near_x) is some('.' | '!') { vented.add((near_x, near_y)) }
      }
    }
  }

  for y, row in rows {
    for x, mark in row.bytes { expect (mark == '.') == vented.has((x, y)) }
  }

  expect items(mold, :islands).sum(line => number(line, "cells")) == rows.join("").count("!")
  expect number(reports.write(mold, :status), "wet") == rows.join("").count("#")
}

// Returns how many of the valves are partly wet.
fn expect_lines_keep_rules(mold: Mold, has_run_control: Bool) -> Int {
  var partly_wet_count = 0
  for index, valve in items(mold, :valves) {
    cells = route_of(mold, valve)
    dry_count = cells.count(cell => cell.ends_with("cloth=dry"))
    expect number(valve, "hose") <= 500_000 * cells.size
    if dry_count == 0 { continue }

    if dry_count < cells.size { partly_wet_count += 1 }
    if field(valve, "kind") == "vent" {
      expect valve.ends_with(" hose=0 trap=0")
    } else if index > 0 and has_run_control {
      expect field(valve, "valve") == "closed"
    }
  }

  partly_wet_count
}

test "whatever is done to whatever mold, the replies keep the rules" {
  set_time_limit(120s)
  has_lines = each(false, true)
  var infused_count = 0, island_count = 0, partly_wet_count = 0
  for seed in 0..60 {
    var rng = random.new(seed), mold = random_mold(edit rng, has_lines)
    for _ in 0..40 {
      before = copy mold
      operate_at_random(edit mold, edit rng) catch _ { expect mold == before }
      seconds = rng.below(150)
      has_run_control = seconds > 0 and mold.mode is :auto and not mold.has_set()
      run(edit mold, seconds)

      used = reports.write(mold, :resin)
      expect number(used, "drawn")
        == number(used, "cloth") + number(used, "hoses") + number(used, "traps")
      if number(used, "drawn") > 0
          or reports.write(mold, :valves).contains("kind=inlet valve=open") {
        expect field(reports.write(mold, :status), "test") == "passed"
      }

      expect 10_000 <= number(items(mold, :sensors)[0], "pressure") <= 100_000
      expect_islands_match_map(mold)
      partly_wet_count += expect_lines_keep_rules(mold, has_run_control)
    }

    if mold.resin.drawn > 0 { infused_count += 1 }
    if mold.resin.drawn > 0 and not mold.islands().is_empty() { island_count += 1 }
  }

  // The runs have to get far enough to mean something.
  expect infused_count >= 15 and island_count >= 5
  if has_lines { expect partly_wet_count >= 100 }
}
