import ./samples { layout_of }

fn notched_plank() -> Mold {
  Mold(
    layout_of(
      "row 4 4 4 4 4 4 4 4 4 4 4 0;row 4 4 4 4 4 4 4 4 4 4 4 4;row 4 4 4 4 4 4 4 4 4 4 4 0;"
        + "inlet root 0 1;inlet mid 7 1;vent tip 11 1;sensor near 6 1;sensor far 1 0;gel 3000"
    )
  )
}

// The second inlet has been opened first, so resin has cut the root off from the vent.
fn spoiled(seconds: Int) -> Mold {
  var mold = notched_plank()
  mold.start_leak_test()
  for _ in 0..420 { mold.tick() }
  mold.set_valve("mid", true)
  mold.set_leak(7, 1, 30)
  for _ in 0..seconds { mold.tick() }
  mold
}

test "a new mold is dry, and at the atmosphere's pressure" {
  mold = notched_plank()
  expect write(mold, :status)
    == "ok time=0 pace=0 mode=manual phase=dry test=untested loss=- pressure=100000 wet=0 dry=34 islands=0"
  expect write(mold, :resin) == "ok drawn=0 cloth=0 hoses=0 traps=0 age=- viscosity=-"
  expect write(mold, :map) == "ok 3\n..........._\n............\n..........._"
  expect write(mold, each(:front, :islands, :leaks)) == "ok 0"
}

test "closing the only vent cuts all of the dry cloth off" {
  var mold = notched_plank()
  mold.set_valve("tip", false)
  expect write(mold, :islands)
    == "ok 1\nx=0 y=0 cells=34 pressure=100000 left=0 top=0 right=11 bottom=2"
}

test "each report describes an infusion that's under way" {
  mold = spoiled(80)
  expect write(mold, :status)
    == "ok time=500 pace=0 mode=manual phase=infusing test=passed loss=0 pressure=11753 wet=9 dry=25 islands=1"
  expect write(mold, :map) == "ok 3\n!!!!!!###.._\n!!!!!!###...\n!!!!!!###.._"
  expect write(mold, :front) == "ok 6\nx=6 y=0\nx=8 y=0\nx=6 y=1\nx=8 y=1\nx=6 y=2\nx=8 y=2"
  expect write(mold, :islands)
    == "ok 1\nx=0 y=0 cells=18 pressure=11753 left=0 top=0 right=5 bottom=2"
  expect write(mold, :leaks) == "ok 1\nx=7 y=1 rate=30 state=plugged"
  expect write(mold, :sensors).lines() == [
    "ok 2",
    "name=near x=6 y=1 cloth=wet pressure=43667 arrived=453",
    "name=far x=1 y=0 cloth=dry pressure=11753 arrived=-",
  ]
  expect write(mold, :resin)
    == "ok drawn=4912183 cloth=4412183 hoses=500000 traps=0 age=80 viscosity=200"
}

test "the island is squeezed, but is still there when the resin sets" {
  mold = spoiled(3_000)
  expect write(mold, :status)
    == "ok time=3420 pace=0 mode=manual phase=set test=passed loss=0 pressure=92894 wet=31 dry=3 islands=1"
  expect write(mold, :map) == "ok 3\n!##########_\n!###########\n!##########_"
  expect write(mold, :resin)
    == "ok drawn=25780102 cloth=15490469 hoses=1000000 traps=9289633 age=3000 viscosity=-"
  expect write(mold, :valves).lines() == [
    "ok 3",
    "name=root x=0 y=1 cloth=dry kind=inlet valve=closed hose=0",
    "name=mid x=7 y=1 cloth=wet kind=inlet valve=open hose=500000",
    "name=tip x=11 y=1 cloth=wet kind=vent valve=open hose=500000 trap=9289633",
  ]
}

test "an island's bounds take in cells to the left of its first" {
  var mold = Mold(layout_of("row 0 0 4 0;row 0 4 4 4;inlet in 1 1;vent out 3 1"))
  mold.set_valve("out", false)
  expect write(mold, :islands)
    == "ok 1\nx=2 y=0 cells=4 pressure=100000 left=1 top=0 right=3 bottom=1"
}
