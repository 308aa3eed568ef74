import random
import server/scenarios
import /test/replies { field, number }
import ./client { create_request, outcome, send, send_all, status_field, with_server }
import ./plain_model { all_cells, are_neighbors, is_dry_cell, is_wet_cell, plain_islands }
import ./random_molds { height, operate_at_random, random_mold, width }
import ./samples {
  cued_panel, infusing, items, mold_of, route_of, run, run_leak_test, sheet, short_strip,
}

fn notched_plank() -> Mold {
  mold_of(
    "row 4 4 4 4 4 4 4 4 4 4 4 0;row 4 4 4 4 4 4 4 4 4 4 4 4;row 4 4 4 4 4 4 4 4 4 4 4 0;"
      + "inlet root 0 1;inlet mid 7 1;vent tip 11 1;sensor near 6 1;sensor far 1 0;gel 3000"
  )
}

// The second inlet has been opened first, so resin has cut the root off from the vent.
fn spoiled(seconds: Int) -> Mold {
  var mold = infusing(notched_plank(), "mid")
  mold.set_leak(7, 1, 30)
  run(edit mold, seconds)
  mold
}

test "a new mold is dry, and at the atmosphere's pressure" {
  mold = notched_plank()
  expect write(mold, :status)
    == "ok time=0 pace=0 mode=manual phase=dry test=untested loss=- pressure=100000 wet=0 dry=34 islands=0"
  expect write(mold, :resin) == "ok drawn=0 cloth=0 hoses=0 traps=0 age=- viscosity=-"
  expect write(mold, :map) == "ok 3\n..........._\n............\n..........._"
  expect write(mold, each(:front, :islands, :leaks)) == "ok 0"
}

test "a test that's running has no verdict yet" {
  var mold = notched_plank()
  mold.start_leak_test()
  run(edit mold, 419)
  expect write(mold, :status).contains(" test=running loss=- ")
}

test "closing the only vent cuts all of the dry cloth off" {
  var mold = notched_plank()
  mold.set_valve("tip", false)
  expect write(mold, :islands)
    == "ok 1\nx=0 y=0 cells=34 pressure=100000 left=0 top=0 right=11 bottom=2"
}

test "each report describes an infusion that's under way" {
  mold = spoiled(80)
  expect write(mold, :status)
    == "ok time=500 pace=0 mode=manual phase=infusing test=passed loss=0 pressure=11750 wet=9 dry=25 islands=1"
  expect write(mold, :map) == "ok 3\n!!!!!!###.._\n!!!!!!###...\n!!!!!!###.._"
  expect write(mold, :front) == "ok 6\nx=6 y=0\nx=8 y=0\nx=6 y=1\nx=8 y=1\nx=6 y=2\nx=8 y=2"
  expect write(mold, :islands)
    == "ok 1\nx=0 y=0 cells=18 pressure=11750 left=0 top=0 right=5 bottom=2"
  expect write(mold, :leaks) == "ok 1\nx=7 y=1 rate=30 state=plugged"
  expect write(mold, :sensors).lines() == [
    "ok 2",
    "name=near x=6 y=1 cloth=wet pressure=43680 arrived=453",
    "name=far x=1 y=0 cloth=dry pressure=11750 arrived=-",
  ]
  expect write(mold, :resin)
    == "ok drawn=4912680 cloth=4412680 hoses=500000 traps=0 age=80 viscosity=200"
}

test "the island is squeezed, but is still there when the resin sets" {
  mold = spoiled(3_000)
  expect write(mold, :status)
    == "ok time=3420 pace=0 mode=manual phase=set test=passed loss=0 pressure=92894 wet=31 dry=3 islands=1"
  expect write(mold, :map) == "ok 3\n!##########_\n!###########\n!##########_"
  expect write(mold, :resin)
    == "ok drawn=25780254 cloth=15490334 hoses=1000000 traps=9289920 age=3000 viscosity=-"
  expect write(mold, :valves).lines() == [
    "ok 3",
    "name=root x=0 y=1 cloth=dry kind=inlet valve=closed hose=0",
    "name=mid x=7 y=1 cloth=wet kind=inlet valve=open hose=500000",
    "name=tip x=11 y=1 cloth=wet kind=vent valve=open hose=500000 trap=9289920",
  ]
}

test "an island's bounds take in cells to the left of its first" {
  var mold = mold_of("row 0 0 4 0;row 0 4 4 4;inlet in 1 1;vent out 3 1")
  mold.set_valve("out", false)
  expect write(mold, :islands)
    == "ok 1\nx=2 y=0 cells=4 pressure=100000 left=1 top=0 right=3 bottom=1"
}

test "leaks are listed in the order that they were made" with scenarios {
  with_server(() => {
    send_all([create_request("m", short_strip), "leak m 2 0 10", "leak m 0 0 20", "leak m 1 0 30"])
    send_all(["leak m 2 0 40", "patch m 0 0", "leak m 0 0 50"])
    expect send("a", "leaks m").lines() == [
      "ok 3",
      "x=2 y=0 rate=40 state=leaking",
      "x=1 y=0 rate=30 state=leaking",
      "x=0 y=0 rate=50 state=leaking",
    ]
  })
}

test "only a cued inlet's line in the valves names a sensor" with scenarios {
  with_server(() => {
    send_all([create_request("cued", "{cued_panel};inlet side 3 0")])
    expect send("a", "valves cued").lines() == [
      "ok 4",
      "name=root x=0 y=0 cloth=dry kind=inlet valve=closed hose=0",
      "name=mid x=2 y=0 cloth=dry kind=inlet valve=closed hose=0 cue=thick",
      "name=side x=3 y=0 cloth=dry kind=inlet valve=closed hose=0",
      "name=tip x=7 y=0 cloth=dry kind=vent valve=open hose=0 trap=0",
    ]
  })
}

fn dry_route(points: [(Int, Int)]) -> Text {
  listing(points.map(((x, y)) => "x={x} y={y} cloth=dry"))
}

test "a route lists a line's cells in the order of its path" with scenarios {
  with_server(() => {
    lines = "inlet feed 0 0 4 2;vent back 4 2 0 0;vent ring 0 0 4 0 4 2 0 2 0 0"
    expect send("a", create_request("paths", sheet(5, 3, 2) + lines)) == "ok width=5 height=3"
    expect send("a", "route paths feed") == dry_route([(0, 0), (1, 0), (2, 1), (3, 1), (4, 2)])
    expect send("a", "route paths back") == dry_route([(4, 2), (3, 1), (2, 1), (1, 0), (0, 0)])
    expect send("a", "route paths ring") == dry_route([
      (0, 0),
      (1, 0),
      (2, 0),
      (3, 0),
      (4, 0),
      (4, 1),
      (4, 2),
      (3, 2),
      (2, 2),
      (1, 2),
      (0, 2),
      (0, 1),
    ])
    expect outcome("a", "route paths nope") == "no_valve"
  })
}

test "a route shows which cells are wet, under automatic control and once the resin has set"
    with scenarios {
  with_server(() => {
    layout = "row 2 0;row 0 2;inlet a 0 0;vent edge 1 1 0 0;gel 100"
    send_all([create_request("corner", layout), "auto corner"])
    for (seconds, phase) in [(450, "infusing"), (100, "set")] {
      send_all(["step corner {seconds}"])
      expect status_field("corner", "phase") == phase
      expect send("a", "route corner edge") == "ok 2\nx=1 y=1 cloth=dry\nx=0 y=0 cloth=wet"
      expect send("a", "route corner a") == "ok 1\nx=0 y=0 cloth=wet"
    }
  })
}

// ## The listings against a plain model

fn at(cell: Int) -> Text { "x={cell % width} y={cell / width}" }

fn span(numbers: [Int]) -> (Int, Int) {
  sorted = numbers.sorted()
  (sorted[0], sorted[sorted.size - 1])
}

fn expect_plain_cloth(mold: Mold) {
  wet = all_cells.filter(cell => is_wet_cell(mold, cell))
  dry = all_cells.filter(cell => is_dry_cell(mold, cell))
  cut_off = plain_islands(mold)
  expect write(mold, :status).ends_with(" wet={wet.size} dry={dry.size} islands={cut_off.size}")
  expect items(mold, :front) == wet.filter(a => dry.any(b => are_neighbors(a, b))).map(at)
  expect items(mold, :islands) == cut_off.map(cells => {
    (left, right) = span(cells.map(cell => cell % width))
    (top, bottom) = span(cells.map(cell => cell / width))
    "{at(cells[0])} cells={cells.size} pressure={or_dash(mold.air.pressure_at(cells[0]))}"
      + " left={left} top={top} right={right} bottom={bottom}"
  })

  for cell, mark in items(mold, :map).join("").bytes {
    expect (mark == '#', mark == '!', mark is '.' | '!')
      == (wet.has(cell), cut_off.any(cells => cells.has(cell)), dry.has(cell))
  }
}

fn expect_plain_fittings(mold: Mold, arrivals: Map<Int, Int>) {
  resin = mold.resin
  fittings: List<(Text, List<Size>)> = mold.layout.inlets.map(inlet => (inlet.name, inlet.cells))
    + mold.layout.vents.map(vent => (vent.name, vent.cells))
    + mold.layout.sensors.map(sensor => (sensor.name, [sensor.cell]))
  lines = items(mold, :valves) + items(mold, :sensors)
  expect lines.size == fittings.size
  for i, (name, cells) in fittings {
    cloth = if cells.all(cell => is_wet_cell(mold, cell)) { "wet" } else { "dry" }
    expect lines[i].starts_with("name={name} {at(cells[0])} cloth={cloth} ")
  }

  for i, (_, cells) in fittings[..5] {
    expect route_of(mold, lines[i]) == cells.map(cell => {
      "{at(cell)} cloth={if is_wet_cell(mold, cell) { "wet" } else { "dry" }}"
    })
  }

  expect lines[..5].map(line => field(line, "valve") == "open")
    == mold.inlet_is_open + mold.vent_is_open
  expect lines[..5].map(line => number(line, "hose")) == resin.inlet_hoses + resin.vent_hoses
  expect lines[3..5].map(line => number(line, "trap")) == resin.traps
  expect lines[5..].map(line => field(line, "arrived").to_int())
    == mold.layout.sensors.map(sensor => arrivals.get(sensor.cell))
  expect items(mold, :leaks) == mold.air.leaks.map(
    (
      cell,
      rate,
    ) => "{at(cell)} rate={rate} state={if is_wet_cell(mold, cell) { "plugged" } else { "leaking" }}"
  )
}

test "every listing agrees with the plain model, as resin spreads through whatever mold" {
  set_time_limit(120s)
  has_lines = each(false, true)
  var several_islands_count = 0, arrival_count = 0
  for seed in 0..40 {
    var rng = random.new(seed), arrivals = Map<Int, Int>()
    var mold = random_mold(edit rng, has_lines, ["sensor s", "sensor t", "sensor u"])
    run_leak_test(edit mold)
    for _ in 0..30 {
      operate_at_random(edit mold, edit rng) catch _ {}
      for _ in 0..rng.below(60) {
        mold.tick()
        for sensor in mold.layout.sensors {
          cell = sensor.cell
          if is_wet_cell(mold, cell) { _ = arrivals.get_or_insert(cell, mold.time) }
        }
      }

      expect_plain_cloth(mold)
      expect_plain_fittings(mold, arrivals)
    }

    if mold.resin.drawn > 0 and plain_islands(mold).size > 1 { several_islands_count += 1 }
    arrival_count += arrivals.size
  }

  // The runs have to get far enough to mean something.
  expect several_islands_count >= 5 and arrival_count >= 15
}
