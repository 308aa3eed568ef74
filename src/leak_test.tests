import server/scenarios
import ./client { create_request, outcome, send, send_all, status_field, with_server }
import ./samples { mold_of, plank, run, run_leak_test, short_strip, strip }

test "a tight bag passes the leak test after seven minutes" {
  var mold = plank()
  mold.start_leak_test()
  run(edit mold, 419)
  expect mold.leak_test == :running(419)
  expect mold.start_leak_test() fails :testing

  mold.tick()
  expect mold.leak_test == :passed(0)
}

test "the test allows leaks of 100 pascals a minute in all, and no more" {
  var mold = plank()
  mold.set_leak(3, 3, 60)
  mold.set_leak(9, 0, 40)
  run_leak_test(edit mold)
  expect mold.leak_test == :passed(1_000)

  mold.set_leak(9, 0, 41)
  run_leak_test(edit mold)
  expect mold.leak_test == :failed(1_010)

  mold.set_leak(9, 0, none)
  run_leak_test(edit mold)
  expect mold.leak_test == :passed(600)
}

test "a bag that's punctured under vacuum, and tested with its vents closed, may leak only 100" {
  for (rate, verdict) in [
    (100, LeakTest.passed(700)),
    (101, :failed(707)),
    (142, :failed(994)),
    (143, :failed(1_001)),
  ] {
    var mold = plank()
    run(edit mold, 120)
    mold.set_valve("tip", false)
    mold.set_leak(3, 3, rate)
    run_leak_test(edit mold)
    expect mold.leak_test == verdict
  }
}

test "the test judges each piece of cloth by its own leaks, and reports the worst" {
  var mold = mold_of("row 4 4 0 4;inlet in 0 0;vent a 1 0;vent b 3 0")
  mold.set_leak(0, 0, 80)
  mold.set_leak(3, 0, 90)
  run_leak_test(edit mold)
  expect mold.leak_test == :passed(900)

  mold.set_leak(each(0, 3), 0, 101)
  run_leak_test(edit mold)
  expect mold.leak_test == :failed(1_010)
}

test "a piece of cloth with no vent fails the test" {
  var mold = mold_of("row 4 4 0 4;inlet in 0 0;vent out 1 0")
  run_leak_test(edit mold)
  expect mold.leak_test == :failed(90_000)
}

test "the leak test fails if the vents were never open" {
  var mold = plank()
  mold.set_valve("tip", false)
  run_leak_test(edit mold)
  expect mold.leak_test == :failed(90_000)
}

test "a leak is reported, fails the test, and is patched" with scenarios {
  with_server(() => {
    send_all([create_request("blade", strip), "leak blade 4 0 250", "test blade"])
    expect send("b", "leaks blade") == "ok 1\nx=4 y=0 rate=250 state=leaking"
    expect outcome("b", "test blade") == "testing"
    expect send("a", "step blade 420")
      .starts_with("ok time=420 pace=0 mode=manual phase=dry test=failed loss=2500 pressure=12500")

    send_all(["patch blade 4 0", "test blade", "step blade 420"])
    expect send("b", "leaks blade") == "ok 0"
    expect status_field("blade", "test") == "passed"
  })
}

// ## What a pass stands for

test "an inlet won't open before, during or after a failed leak test" {
  var mold = plank()
  expect mold.set_valve("root", true) fails :untested

  mold.set_leak(5, 0, 500)
  mold.start_leak_test()
  run(edit mold, 419)
  expect mold.set_valve("root", true) fails :untested

  run(edit mold, 100)
  expect mold.set_valve("mid", true) fails :untested
  expect mold.resin.drawn == 0

  mold.set_leak(5, 0, none)
  expect mold.set_valve("root", true) fails :untested

  run_leak_test(edit mold)
  mold.set_valve("root", true)
  mold.tick()
  expect mold.resin.drawn > 0
  expect mold.start_leak_test() fails :mixed
}

test "a puncture voids a test, even in its last second, and patching sound film doesn't" {
  var mold = plank()
  mold.start_leak_test()
  run(edit mold, each(419, 420))
  mold.set_leak(0, 0, none)
  expect mold.leak_test is not :untested

  mold.set_leak(0, 0, 20_000)
  mold.tick()
  expect mold.leak_test == :untested
}

test "a new rate for a leak, or a patch, voids a pass, and the same rate doesn't" {
  var mold = plank()
  mold.set_leak(3, 3, 30)
  run_leak_test(edit mold)
  mold.set_leak(3, 3, 30)
  expect mold.leak_test == :passed(300)

  mold.set_leak(3, 3, each(20_000, 31, 29, none))
  expect mold.leak_test == :untested
  expect mold.set_valve("root", true) fails :untested
}

test "a second test sets a pass aside, and no inlet opens until it has passed too" {
  var mold = plank()
  run_leak_test(edit mold)
  mold.start_leak_test()
  run(edit mold, 419)
  expect mold.set_valve("root", true) fails :untested

  mold.tick()
  expect mold.set_valve("root", true) succeeds
}

test "closing an inlet doesn't mix the resin, so a puncture still voids the pass" {
  var mold = plank()
  run_leak_test(edit mold)
  mold.set_valve("root", false)
  mold.set_leak(3, 3, 500)
  expect mold.resin_age is none and mold.leak_test == :untested
}

test "a pass outlasts the vacuum, and the resin then ages without flowing until a vent opens"
    with scenarios {
  with_server(() => {
    send_all([create_request("m", short_strip), "leak m 1 0 100", "test m", "step m 420"])
    send_all(["close m v", "step m 54000"])
    expect send("a", "status m").contains(" test=passed loss=1000 pressure=100000 ")

    send_all(["open m a", "step m 60"])
    expect send("a", "resin m") == "ok drawn=0 cloth=0 hoses=0 traps=0 age=60 viscosity=200"

    send_all(["open m v", "step m 60"])
    expect send("a", "resin m")
      == "ok drawn=1586223 cloth=1086223 hoses=500000 traps=0 age=120 viscosity=200"
  })
}
