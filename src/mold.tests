import random
import /test/replies { field, number }
import ./random_molds { height, operate_at_random, random_mold, width }
import ./reports
import ./samples { infusing, items, long_strip, mold_of, route_of, run, sheet }

// ## Valves, and the resin's age

test "a closed valve passes nothing while others are open" {
  var mold = mold_of("{sheet(6, 1)}inlet in 0 0;inlet spare 1 0;vent shut 2 0;vent out 5 0")
  mold.set_valve("shut", false)
  mold = infusing(mold, "in")
  run(edit mold, 2_000)
  expect mold.resin.inlet_hoses == [500_000, 0]
  expect mold.resin.vent_hoses == [0, 500_000] and mold.resin.traps[0] == 0
}

test "an inlet whose hose is full draws no more once it's closed, though another is open" {
  inlets = each("inlet a 0 0;inlet b 8 0", "inlet b 8 0;inlet a 0 0")
  var mold = mold_of("{sheet(9, 1)}{inlets};vent out 4 0")
  mold = infusing(mold, "a")
  run(edit mold, 30)
  expect mold.resin.inlet_hoses.sorted() == [0, 500_000]

  mold.set_valve("a", false)
  mold.set_valve("b", true)
  left_half = mold.resin.cloth[..4].sum()
  run(edit mold, 30)
  expect mold.resin.cloth[..4].sum() == left_half and mold.resin.cloth[8] > 0
}

test "the resin ages from the first opening, and once it has set nothing can be changed" {
  var mold = infusing(long_strip(gel_time: 100), "in")
  run(edit mold, 50)
  for is_open in [false, true] { mold.set_valve("in", is_open) }
  run(edit mold, 49)
  expect not mold.has_set()

  mold.tick()
  before = mold.resin
  run(edit mold, 10)
  expect mold.has_set() and mold.resin == before
  expect mold.set_valve("in", false) fails :set
  expect mold.set_leak(0, 0, 5) fails :set
}

// ## The limits

fn Mold.puncture_everywhere(edit self, leak_rate: LeakRate) {
  for cell in 0..@layout.grid.size() {
    (x, y) = @layout.grid.position(cell)
    @set_leak(x, y, leak_rate)
  }
}

test "the largest mold, torn all over, fills with air in a second" {
  var mold = mold_of("{sheet(256, 64, 99)}inlet in 0 0;vent out 255 63")
  run(edit mold, 10)
  mold.set_valve("out", false)
  mold.puncture_everywhere(20_000)
  mold.tick()
  expect mold.air.highest_pressure() == 100_000
}

// The arithmetic is left to run-time guards, and is largest where several limits meet.
test "with its size, cloth, leaks and gel time at their limits, a mold's clock always runs" {
  set_time_limit(120s)
  cloth = each(sheet(1, 1, 1), sheet(1, 1, 99), sheet(256, 64, 1), sheet(256, 64, 99))
  untouched = mold_of("{cloth}inlet in 0 0;vent out 0 0;gel {each(1, 86_400)}")
  for start in [untouched, infusing(untouched, "in")] {
    for leak_rate in [1, 20_000] {
      for is_vented in [true, false] {
        var mold = copy start
        mold.set_valve("out", is_vented)
        mold.puncture_everywhere(leak_rate)
        for _ in 0..40 {
          mold.tick()
          expect mold.air.pockets.all(pocket => 10_000 <= pocket.pressure() <= 100_000)
        }
      }
    }
  }
}

// ## The rules, as a caller sees them

// Works the islands out from the picture alone, by spreading the vacuum from each open vent.
fn expect_islands_match_map(mold: Mold) {
  rows = items(mold, :map)
  var vented = Set.of(
    items(mold, :valves)
      .filter(line => line.contains("cloth=dry kind=vent valve=open"))
      .flat_map(line => route_of(mold, line))
      .filter(line => line.ends_with("cloth=dry"))
      .map(line => (number(line, "x"), number(line, "y")))
  )
  for _ in 0..width * height {
    for (x, y) in vented.keys() {
      for (near_x, near_y) in [(x - 1, y), (x + 1, y), (x, y - 1), (x, y + 1)] {
        if rows.get(near_y)?.get(near_x) is some('.' | '!') { vented.add((near_x, near_y)) }
      }
    }
  }

  for y, row in rows {
    for x, mark in row.bytes { expect (mark == '.') == vented.has((x, y)) }
  }

  expect items(mold, :islands).sum(line => number(line, "cells")) == rows.join("").count("!")
  expect number(reports.write(mold, :status), "wet") == rows.join("").count("#")
}

// Returns how many of the valves are partly wet.
fn expect_lines_keep_rules(mold: Mold, has_run_control: Bool) -> Int {
  var partly_wet_count = 0
  for index, valve in items(mold, :valves) {
    cells = route_of(mold, valve)
    dry_count = cells.count(cell => cell.ends_with("cloth=dry"))
    expect number(valve, "hose") <= 500_000 * cells.size
    if dry_count == 0 { continue }

    if dry_count < cells.size { partly_wet_count += 1 }
    if field(valve, "kind") == "vent" {
      expect valve.ends_with(" hose=0 trap=0")
    } else if index > 0 and has_run_control {
      expect field(valve, "valve") == "closed"
    }
  }

  partly_wet_count
}

test "whatever is done to whatever mold, the replies keep the rules" {
  set_time_limit(120s)
  has_lines = each(false, true)
  var infused_count = 0, island_count = 0, partly_wet_count = 0
  for seed in 0..60 {
    var rng = random.new(seed), mold = random_mold(edit rng, has_lines)
    for _ in 0..40 {
      before = copy mold
      operate_at_random(edit mold, edit rng) catch _ { expect mold == before }
      seconds = rng.below(150)
      has_run_control = seconds > 0 and mold.mode is :auto and not mold.has_set()
      run(edit mold, seconds)

      used = reports.write(mold, :resin)
      expect number(used, "drawn")
        == number(used, "cloth") + number(used, "hoses") + number(used, "traps")
      if number(used, "drawn") > 0
          or reports.write(mold, :valves).contains("kind=inlet valve=open") {
        expect field(reports.write(mold, :status), "test") == "passed"
      }

      expect 10_000 <= number(items(mold, :sensors)[0], "pressure") <= 100_000
      expect_islands_match_map(mold)
      partly_wet_count += expect_lines_keep_rules(mold, has_run_control)
    }

    if mold.resin.drawn > 0 { infused_count += 1 }
    if mold.resin.drawn > 0 and not mold.islands().is_empty() { island_count += 1 }
  }

  // The runs have to get far enough to mean something.
  expect infused_count >= 15 and island_count >= 5
  if has_lines { expect partly_wet_count >= 100 }
}
