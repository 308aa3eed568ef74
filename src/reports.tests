import random
import /test/replies { field, number }
import ./path { Point }
import ./samples { infusing, mold_of, run, run_leak_test }

fn notched_plank() -> Mold {
  mold_of(
    "row 4 4 4 4 4 4 4 4 4 4 4 0;row 4 4 4 4 4 4 4 4 4 4 4 4;row 4 4 4 4 4 4 4 4 4 4 4 0;"
      + "inlet root 0 1;inlet mid 7 1;vent tip 11 1;sensor near 6 1;sensor far 1 0;gel 3000"
  )
}

// The second inlet has been opened first, so resin has cut the root off from the vent.
fn spoiled(seconds: Int) -> Mold {
  var mold = infusing(notched_plank(), "mid")
  mold.set_leak(7, 1, 30)
  run(edit mold, seconds)
  mold
}

test "a new mold is dry, and at the atmosphere's pressure" {
  mold = notched_plank()
  expect write(mold, :status)
    == "ok time=0 pace=0 mode=manual phase=dry test=untested loss=- pressure=100000 wet=0 dry=34 islands=0"
  expect write(mold, :resin) == "ok drawn=0 cloth=0 hoses=0 traps=0 age=- viscosity=-"
  expect write(mold, :map) == "ok 3\n..........._\n............\n..........._"
  expect write(mold, each(:front, :islands, :leaks)) == "ok 0"
}

test "a test that's running has no verdict yet" {
  var mold = notched_plank()
  mold.start_leak_test()
  run(edit mold, 419)
  expect write(mold, :status).contains(" test=running loss=- ")
}

test "closing the only vent cuts all of the dry cloth off" {
  var mold = notched_plank()
  mold.set_valve("tip", false)
  expect write(mold, :islands)
    == "ok 1\nx=0 y=0 cells=34 pressure=100000 left=0 top=0 right=11 bottom=2"
}

test "each report describes an infusion that's under way" {
  mold = spoiled(80)
  expect write(mold, :status)
    == "ok time=500 pace=0 mode=manual phase=infusing test=passed loss=0 pressure=11750 wet=9 dry=25 islands=1"
  expect write(mold, :map) == "ok 3\n!!!!!!###.._\n!!!!!!###...\n!!!!!!###.._"
  expect write(mold, :front) == "ok 6\nx=6 y=0\nx=8 y=0\nx=6 y=1\nx=8 y=1\nx=6 y=2\nx=8 y=2"
  expect write(mold, :islands)
    == "ok 1\nx=0 y=0 cells=18 pressure=11750 left=0 top=0 right=5 bottom=2"
  expect write(mold, :leaks) == "ok 1\nx=7 y=1 rate=30 state=plugged"
  expect write(mold, :sensors).lines() == [
    "ok 2",
    "name=near x=6 y=1 cloth=wet pressure=43680 arrived=453",
    "name=far x=1 y=0 cloth=dry pressure=11750 arrived=-",
  ]
  expect write(mold, :resin)
    == "ok drawn=4912680 cloth=4412680 hoses=500000 traps=0 age=80 viscosity=200"
}

test "the island is squeezed, but is still there when the resin sets" {
  mold = spoiled(3_000)
  expect write(mold, :status)
    == "ok time=3420 pace=0 mode=manual phase=set test=passed loss=0 pressure=92894 wet=31 dry=3 islands=1"
  expect write(mold, :map) == "ok 3\n!##########_\n!###########\n!##########_"
  expect write(mold, :resin)
    == "ok drawn=25780254 cloth=15490334 hoses=1000000 traps=9289920 age=3000 viscosity=-"
  expect write(mold, :valves).lines() == [
    "ok 3",
    "name=root x=0 y=1 cloth=dry kind=inlet valve=closed hose=0",
    "name=mid x=7 y=1 cloth=wet kind=inlet valve=open hose=500000",
    "name=tip x=11 y=1 cloth=wet kind=vent valve=open hose=500000 trap=9289920",
  ]
}

test "an island's bounds take in cells to the left of its first" {
  var mold = mold_of("row 0 0 4 0;row 0 4 4 4;inlet in 1 1;vent out 3 1")
  mold.set_valve("out", false)
  expect write(mold, :islands)
    == "ok 1\nx=2 y=0 cells=4 pressure=100000 left=1 top=0 right=3 bottom=1"
}

// ## The rules, as a caller sees them

const width = 6
const height = 4

// Uneven cloth with a few holes, and fittings anywhere, even on the same cells.
fn random_mold(
  edit rng: random.Rng,
  has_lines: Bool,
  sensors: [Str] = ["sensor s"],
  cues: Str = "",
) -> Mold {
  var cloth = List.filled_by(width * height, _ => [0, 1, 1, 2, 4, 4, 9, 99][rng.below(8)])
  var text = "gel {[1, 200, 5_000, 5_000][rng.below(4)]};{cues}"
  for fitting in ["inlet v0", "inlet v1", "inlet v2", "vent v3", "vent v4"] + sensors {
    count = if has_lines and not sensors.has(fitting) { 1 + rng.below(3) } else { 1 }
    points = List.filled_by(count, _ => Point { x: rng.below(width), y: rng.below(height) })
    path.walk(points, point => {
      cell = point.y * width + point.x
      cloth[cell] = max(cloth[cell], 1)
    })

    text.add(";{fitting} {points.map(point => "{point.x} {point.y}").join(" ")}")
  }

  for row in cloth.chunks(width) { text.add(";row {row.map(each => "{each}").join(" ")}") }
  mold_of(text)
}

fn operate_at_random(edit mold: Mold, edit rng: random.Rng) {
  (x, y) = (rng.below(width), rng.below(height))
  match rng.below(12) {
    0 | 1 => mold.start_leak_test()
    2 => mold.set_leak(x, y, if rng.below(3) == 0 { 20_000 } else { 30 })
    3 => mold.set_leak(x, y, none)
    4 | 5 => mold.set_mode(:auto)
    6 => mold.set_mode(:manual)
    else => mold.set_valve("v{rng.below(5)}", rng.below(4) > 0)
  }
}

fn items(mold: Mold, report: Report) -> List<Text> {
  write(mold, report).lines()[1..].map(line => "{line}")
}

// The route of a valve, given its line in `valves`.
fn route_of(mold: Mold, valve: Str) -> List<Text> {
  route(mold, field(valve, "name")).lines()[1..].map(line => "{line}")
}

// Works the islands out from the picture alone, by spreading the vacuum from each open vent.
fn expect_islands_match_map(mold: Mold) {
  rows = items(mold, :map)
  var vented = Set.of(
    items(mold, :valves)
      .filter(line => line.contains("cloth=dry kind=vent valve=open"))
      .flat_map(line => route_of(mold, line))
      .filter(line => line.ends_with("cloth=dry"))
      .map(line => (number(line, "x"), number(line, "y")))
  )
  for _ in 0..width * height {
    for (x, y) in vented.keys() {
      for (near_x, near_y) in [(x - 1, y), (x + 1, y), (x, y - 1), (x, y + 1)] {
        if rows.get(near_y)?.get(near_x) is some('.' | '!') { vented.add((near_x, near_y)) }
      }
    }
  }

  for y, row in rows {
    for x, mark in row.bytes { expect (mark == '.') == vented.has((x, y)) }
  }

  expect items(mold, :islands).sum(line => number(line, "cells")) == rows.join("").count("!")
  expect number(write(mold, :status), "wet") == rows.join("").count("#")
}

// Returns how many of the valves are partly wet.
fn expect_lines_keep_rules(mold: Mold, has_run_control: Bool) -> Int {
  var partly_wet_count = 0
  for index, valve in items(mold, :valves) {
    cells = route_of(mold, valve)
    dry_count = cells.count(cell => cell.ends_with("cloth=dry"))
    expect number(valve, "hose") <= 500_000 * cells.size
    if dry_count == 0 { continue }

    if dry_count < cells.size { partly_wet_count += 1 }
    if field(valve, "kind") == "vent" {
      expect valve.ends_with(" hose=0 trap=0")
    } else if index > 0 and has_run_control {
      expect field(valve, "valve") == "closed"
    }
  }

  partly_wet_count
}

test "whatever is done to whatever mold, the replies keep the rules" {
  set_time_limit(120s)
  has_lines = each(false, true)
  var infused_count = 0, island_count = 0, partly_wet_count = 0
  for seed in 0..60 {
    var rng = random.new(seed), mold = random_mold(edit rng, has_lines)
    for _ in 0..40 {
      before = copy mold
      operate_at_random(edit mold, edit rng) catch _ { expect mold == before }
      seconds = rng.below(150)
      has_run_control = seconds > 0 and mold.mode is :auto and not mold.has_set()
      run(edit mold, seconds)

      used = write(mold, :resin)
      expect number(used, "drawn")
        == number(used, "cloth") + number(used, "hoses") + number(used, "traps")
      if number(used, "drawn") > 0 or write(mold, :valves).contains("kind=inlet valve=open") {
        expect field(write(mold, :status), "test") == "passed"
      }

      expect 10_000 <= number(items(mold, :sensors)[0], "pressure") <= 100_000
      expect_islands_match_map(mold)
      partly_wet_count += expect_lines_keep_rules(mold, has_run_control)
    }

    if mold.resin.drawn > 0 { infused_count += 1 }
    if mold.resin.drawn > 0 and not mold.islands().is_empty() { island_count += 1 }
  }

  // The runs have to get far enough to mean something.
  expect infused_count >= 15 and island_count >= 5
  if has_lines { expect partly_wet_count >= 100 }
}

// Works out from the replies whether resin has reached a later inlet, and any sensor that cues it.
fn wet_inlet_and_cue(mold: Mold, inlet: Int) -> (Bool, Bool) {
  valve = items(mold, :valves)[inlet]
  is_held = items(mold, :sensors).any(sensor => {
    valve.ends_with(" cue={field(sensor, "name")}") and field(sensor, "arrived") == "-"
  })

  (field(valve, "cloth") == "wet", not is_held)
}

test "whatever was done to whatever mold, a later inlet opens just when it and its cue are wet" {
  set_time_limit(120s)
  has_lines = each(false, true)
  var seen = Map<(Bool, Bool), Int>(), refused_count = 0
  for seed in 0..40 {
    var rng = random.new(seed)
    cues = ["cue v2 s", "cue v1 t;cue v2 s", "cue v2 t;cue v1 t"][seed % 3]
    var mold = random_mold(edit rng, has_lines, ["sensor s", "sensor t"], cues)
    run_leak_test(edit mold)
    for _ in 0..30 {
      operate_at_random(edit mold, edit rng) catch _ {}
      run(edit mold, rng.below(60))
      if mold.has_set() or mold.is_all_wet() { break }

      var taken_over = copy mold
      if number(write(mold, :status), "wet") > 0
          and route_of(mold, items(mold, :valves)[0]).all(cell => cell.ends_with("cloth=dry"))
          and [1, 2].all(inlet => wet_inlet_and_cue(mold, inlet) != (true, true)) {
        expect taken_over.set_mode(:auto) fails :would_stall
        refused_count += 1
        continue
      }

      taken_over.set_mode(:auto)
      taken_over.tick()
      expect taken_over.inlet_is_open.has(true) == (mold.leak_test is :passed(_))
      for inlet in [1, 2] {
        state = wet_inlet_and_cue(mold, inlet)
        expect taken_over.inlet_is_open[inlet] == (state == (true, true))
        if inlet == 2 { seen.increment(state) }
      }
    }
  }

  // Resin has to have reached a cued inlet and its sensor in both orders.
  expect seen.size == 4 and seen.all((_, count) => count >= 10)
  expect refused_count >= 5
}

// ## A plain model of the listings
//
// It works from the resin in each cell and the cloth's thickness, and not from the pockets.

fn is_wet_cell(mold: Mold, cell: Int) -> Bool {
  0 < mold.layout.grid.thickness[cell] * 100_000 <= mold.resin.cloth[cell]
}

fn is_dry_cell(mold: Mold, cell: Int) -> Bool {
  mold.resin.cloth[cell] < mold.layout.grid.thickness[cell] * 100_000
}

fn are_neighbors(a: Int, b: Int) -> Bool {
  (a % width - b % width).abs() + (a / width - b / width).abs() == 1
}

fn at(cell: Int) -> Text { "x={cell % width} y={cell / width}" }

const all_cells: List<Int> = List.filled_by(width * height, cell => Int(cell))

fn plain_islands(mold: Mold) -> List<List<Int>> {
  dry = all_cells.filter(cell => is_dry_cell(mold, cell))
  var cut_off = List<List<Int>>()
  for first in dry {
    var region: List<Int> = [first]
    while dry.find_where(a => not region.has(a) and region.any(b => are_neighbors(a, b)))
        is some(i) {
      region.push(dry[i])
    }

    is_vented = [0, 1].any(vent => {
      mold.vent_is_open[vent] and mold.layout.vents[vent].cells.any(cell => region.has(cell))
    })

    if region.min() == first and not is_vented { cut_off.push(region.sorted()) }
  }

  cut_off
}

fn span(numbers: [Int]) -> (Int, Int) {
  sorted = numbers.sorted()
  (sorted[0], sorted[sorted.size - 1])
}

fn expect_plain_cloth(mold: Mold) {
  wet = all_cells.filter(cell => is_wet_cell(mold, cell))
  dry = all_cells.filter(cell => is_dry_cell(mold, cell))
  cut_off = plain_islands(mold)
  expect write(mold, :status).ends_with(" wet={wet.size} dry={dry.size} islands={cut_off.size}")
  expect items(mold, :front) == wet.filter(a => dry.any(b => are_neighbors(a, b))).map(at)
  expect items(mold, :islands) == cut_off.map(cells => {
    (left, right) = span(cells.map(cell => cell % width))
    (top, bottom) = span(cells.map(cell => cell / width))
    "{at(cells[0])} cells={cells.size} pressure={or_dash(mold.air.pressure_at(cells[0]))}"
      + " left={left} top={top} right={right} bottom={bottom}"
  })

  for cell, mark in items(mold, :map).join("").bytes {
    expect (mark == '#', mark == '!', mark is '.' | '!')
      == (wet.has(cell), cut_off.any(cells => cells.has(cell)), dry.has(cell))
  }
}

fn expect_plain_fittings(mold: Mold, arrivals: Map<Int, Int>) {
  resin = mold.resin
  fittings = mold.layout.inlets + mold.layout.vents + mold.layout.sensors
  lines = items(mold, :valves) + items(mold, :sensors)
  expect lines.size == fittings.size
  for i, fitting in fittings {
    cloth = if fitting.cells.all(cell => is_wet_cell(mold, cell)) { "wet" } else { "dry" }
    expect lines[i].starts_with("name={fitting.name} {at(fitting.cells[0])} cloth={cloth} ")
  }

  for i, valve in fittings[..5] {
    expect route_of(mold, lines[i]) == valve.cells.map(cell => {
      "{at(cell)} cloth={if is_wet_cell(mold, cell) { "wet" } else { "dry" }}"
    })
  }

  expect lines[..5].map(line => field(line, "valve") == "open")
    == mold.inlet_is_open + mold.vent_is_open
  expect lines[..5].map(line => number(line, "hose")) == resin.inlet_hoses + resin.vent_hoses
  expect lines[3..5].map(line => number(line, "trap")) == resin.traps
  expect lines[5..].map(line => field(line, "arrived").to_int())
    == mold.layout.sensors.map(sensor => arrivals.get(sensor.cells[0]))
  expect items(mold, :leaks) == mold.air.leaks.map(
    (
      cell,
      rate,
    ) => "{at(cell)} rate={rate} state={if is_wet_cell(mold, cell) { "plugged" } else { "leaking" }}"
  )
}

test "every listing agrees with the plain model, as resin spreads through whatever mold" {
  set_time_limit(120s)
  has_lines = each(false, true)
  var several_islands_count = 0, arrival_count = 0
  for seed in 0..40 {
    var rng = random.new(seed), arrivals = Map<Int, Int>()
    var mold = random_mold(edit rng, has_lines, ["sensor s", "sensor t", "sensor u"])
    run_leak_test(edit mold)
    for _ in 0..30 {
      operate_at_random(edit mold, edit rng) catch _ {}
      for _ in 0..rng.below(60) {
        mold.tick()
        for sensor in mold.layout.sensors {
          cell = sensor.cells[0]
          if is_wet_cell(mold, cell) { _ = arrivals.get_or_insert(cell, mold.time) }
        }
      }

      expect_plain_cloth(mold)
      expect_plain_fittings(mold, arrivals)
    }

    if mold.resin.drawn > 0 and plain_islands(mold).size > 1 { several_islands_count += 1 }
    arrival_count += arrivals.size
  }

  // The runs have to get far enough to mean something.
  expect several_islands_count >= 5 and arrival_count >= 15
}

fn plain_room(mold: Mold, cells: [Int]) -> F64 {
  F64(cells.sum(cell => {
    pores = mold.layout.grid.thickness[cell] * 100_000
    max(pores - mold.resin.cloth[cell], 0) + pores / 10
  }))
}

// The model keeps an unrounded pressure for each cell, which only its own region can change.
test "in whatever sealed mold, each region's pressure follows its leaks and Boyle's law" {
  set_time_limit(120s)
  var division_count = 0
  for seed in 0..40 {
    var rng = random.new(seed), mold = random_mold(edit rng, true)
    run_leak_test(edit mold)
    if mold.leak_test is not :passed(_) { continue }

    for valve in 0..5 { mold.set_valve("v{valve}", valve <= seed % 3) }
    for rate in [1, 7, 50, 5_000][..rng.below(5)] {
      mold.set_leak(rng.below(width), rng.below(height), rate) catch :no_cloth {}
    }

    var regions = plain_islands(mold), pressures = List.filled(width * height, 10_000.0)
    while not mold.has_set() and mold.time < 1_500 {
      rooms = regions.map(cells => plain_room(mold, cells))
      mold.tick()
      for index, cells in regions {
        rate = cells.sum(cell => Int(mold.air.leaks.get(cell) else 0))
        squeezed = (pressures[cells[0]] + F64(rate) / 60.0) * rooms[index] / plain_room(mold, cells)
        for cell in cells { pressures[cell] = min(squeezed, 100_000.0) }
      }

      if regions.sum(cells => cells.size) != mold.dry_cell_count() {
        if plain_islands(mold).size > regions.size { division_count += 1 }
        regions = plain_islands(mold)
      }

      // A reading is rounded down.
      for index, island in mold.islands() {
        expect -0.1 < pressures[regions[index][0]] - F64(island.pressure()) < 1.1
      }
    }
  }

  // Resin has to have cut regions in two.
  expect division_count >= 15
}

// A wet cell's own pressure runs from a vacuum to the atmosphere's as it takes a quarter more
// resin.
fn plain_resin_pressure(mold: Mold, cell: Int) -> Int {
  pores = mold.layout.grid.thickness[cell] * 100_000
  10_000 + 90_000 * 4 * (mold.resin.cloth[cell] - pores) / pores
}

test "in whatever mold, a wet sensor reads its resin, the air beside it or the air it displaced" {
  set_time_limit(120s)
  var arrival_count = 0, held_up_count = 0
  for seed in 0..60 {
    var rng = random.new(seed)
    var mold = random_mold(edit rng, true, ["sensor s", "sensor t", "sensor u"])
    run_leak_test(edit mold)
    while not mold.has_set() and mold.time < 1_200 {
      if mold.time % 30 == 0 {
        operate_at_random(edit mold, edit rng) catch _ {}
      }

      air_before = mold.layout.sensors.map(sensor => mold.air.pressure_at(sensor.cells[0]))
      mold.tick()
      for index, line in items(mold, :sensors) {
        cell = mold.layout.sensors[index].cells[0]
        if is_dry_cell(mold, cell) { continue }

        own = plain_resin_pressure(mold, cell)
        beside = all_cells
          .filter(near => are_neighbors(cell, near))
          .filter_map(near => mold.air.pressure_at(near))
        least = max(own, beside.max() else own)
        if least > own { held_up_count += 1 }
        if air_before[index] is some(displaced) {
          // In that second, a pump may have taken an eighth of the air.
          is_pumped = mold.vent_is_open.has(true)
          expect number(line, "pressure")
            >= max(least, if is_pumped { displaced * 7 / 8 } else { displaced })
          arrival_count += 1
        } else {
          expect number(line, "pressure") == least
        }
      }
    }
  }

  // The runs have to get far enough to mean something.
  expect arrival_count >= 30 and held_up_count >= 100
}
