import server/scenarios
import ./client { create_request, create_tested, item, send, send_all, status_field, with_server }
import ./mold { Mold }
import ./samples { infusing, long_strip, mold_of, run, sheet }

// ## Thickening

test "resin only thickens with age, and sets at its gel time" {
  for gel_time in [1, 7, 14_400, 86_400] {
    expect fluidity(0, gel_time) == fresh
    expect fluidity(gel_time - 1, gel_time) > 0
    expect fluidity(gel_time, gel_time) == 0
    for age in 0..=gel_time {
      expect fluidity(age + 1, gel_time) <= fluidity(age, gel_time)
    }
  }
}

expect viscosity(fluidity(50, 100)) == 266
expect viscosity(0) is none

// ## Spreading

fn Mold.seconds_until_wet(edit self, x: Int, y: Int) -> Int {
  start = @time
  while not @resin.is_wet(@layout.grid.cloth_at(x, y)) {
    expect not @has_set()
    @tick()
  }

  @time - start
}

test "as Darcy's law says, twice the distance takes about four times as long" {
  var mold = infusing(long_strip(), "in")
  _ = mold.seconds_until_wet(0, 0)
  near = mold.seconds_until_wet(10, 0)
  far = near + mold.seconds_until_wet(20, 0)
  expect 36 * near <= 10 * far <= 40 * near
}

test "thick cloth, aging resin and a leak each slow the front" {
  var plain = infusing(long_strip(), "in"), thick = infusing(long_strip(thickness: 21), "in")
  var aging = infusing(long_strip(gel_time: 3_000), "in"), leaking = copy plain
  leaking.set_leak(22, 0, 5_000)

  usual = plain.seconds_until_wet(12, 0)
  expect thick.seconds_until_wet(12, 0) > usual
  expect aging.seconds_until_wet(12, 0) > usual
  expect leaking.seconds_until_wet(12, 0) > usual
}

test "resin favors no direction" {
  var mold = infusing(mold_of("{sheet(9, 9)}inlet in 4 4;vent out 4 4"), "in")
  run(edit mold, 300)
  expect mold.resin.is_wet(4 * 9 + 2)
  for x in 0..9 {
    for y in 0..9 {
      amount = mold.resin.cloth[y * 9 + x]
      expect amount == mold.resin.cloth[y * 9 + 8 - x] and amount == mold.resin.cloth[x * 9 + y]
    }
  }
}

test "lines that cross a corner carry no resin over it" with scenarios {
  with_server(() => {
    layout = "row 2 0;row 0 2;inlet a 0 0;inlet b 0 0 1 1;vent edge 0 0 1 1"
    send_all([create_request("corner", layout), "auto corner", "step corner 3600"])
    expect status_field("corner", "test") == "passed"
    expect send("a", "status corner").ends_with(" wet=1 dry=1 islands=0")
    expect item("valves corner", 1).contains(" valve=closed ")
    expect item("valves corner", 2).contains(" valve=open ")
    expect send("a", "resin corner")
      .starts_with("ok drawn=750000 cloth=250000 hoses=500000 traps=0 ")
  })
}

// ## Feeding

test "a feed line fills its hose before any cloth, and serves its cells in order" {
  var mold = infusing(mold_of("row 2 2 20;inlet line 0 0 2 0;vent out 0 0"), "line")
  run(edit mold, 2)
  expect mold.resin.inlet_hoses == [1_200_000] and mold.resin.cloth == [0, 0, 0]

  mold.tick()
  expect mold.resin.inlet_hoses == [1_500_000] and mold.resin.cloth == [0, 0, 300_000]
}

test "a feed line, open or closed, carries no resin from one of its cells to another" {
  var mold = mold_of("row 2 0;row 0 99;inlet line 0 0 1 1;vent a 0 0;vent b 1 1")
  mold = infusing(mold, "line")
  mold.set_valve("a", false)
  run(edit mold, 3)
  expect mold.resin.inlet_hoses == [1_000_000] and mold.resin.cloth[0] > 0

  mold.set_valve("line", each(false, true))
  for _ in 0..100 {
    before = copy mold.resin
    mold.tick()
    expect mold.resin.cloth[0] >= before.cloth[0]
    if not mold.inlet_is_open[0] { expect mold.resin.cloth[0] == before.cloth[0] }
  }
}

// ## Draining

test "resin that passes an open vent ends in its trap, and closed valves pass nothing" {
  var mold = infusing(long_strip(), "in")
  _ = mold.seconds_until_wet(23, 0)
  run(edit mold, 2_000)
  expect mold.resin.traps[0] > 0

  for valve in ["in", "out"] { mold.set_valve(valve, false) }
  before = mold.resin
  run(edit mold, 100)
  expect (mold.resin.drawn, mold.resin.traps) == (before.drawn, before.traps)
}

test "a vacuum line takes no resin until its last cell is wet, and then fills its hose first" {
  var mold = infusing(mold_of("row 2 2 2 30;inlet in 0 0;vent line 0 0 3 0"), "in")
  while mold.resin.is_dry(3) {
    expect mold.resin.vent_hoses == [0] and mold.resin.traps == [0] and not mold.has_set()
    mold.tick()
  }

  expect mold.resin.vent_hoses[0] > 0
  while mold.resin.traps == [0] and not mold.has_set() { mold.tick() }
  expect mold.resin.vent_hoses == [2_000_000] and mold.resin.traps[0] > 0
}

test "a vacuum line vents both sides of wet cloth, and drains only once it's all wet"
    with scenarios {
  with_server(() => {
    create_tested("strip", "row 2 2 2 2 2;inlet mid 2 0;vent edge 0 0 4 0")
    send_all(["open strip mid", "step strip 20"])
    expect item("map strip", 0) == "..#.." and status_field("strip", "islands") == "0"
    expect item("valves strip", 1)
      == "name=edge x=0 y=0 cloth=dry kind=vent valve=open hose=0 trap=0"

    send_all(["close strip edge"])
    expect item("map strip", 0) == "!!#!!" and status_field("strip", "islands") == "2"

    send_all(["open strip edge", "step strip 580"])
    expect item("valves strip", 1)
      == "name=edge x=0 y=0 cloth=wet kind=vent valve=open hose=2500000 trap=9190076"
  })
}
