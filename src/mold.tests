import ./samples { layout_of, sheet }

fn plank() -> Mold {
  Mold(layout_of("{sheet(24, 5)}inlet root 0 2;inlet mid 14 2;vent tip 23 2;sensor probe 7 0"))
}

fn Mold.run(edit self, seconds: Int) {
  for _ in 0..seconds { @tick() }
}

fn Mold.run_leak_test(edit self) {
  @start_leak_test()
  @run(420)
}

test "a tight bag passes the leak test after seven minutes" {
  var mold = plank()
  mold.start_leak_test()
  mold.run(419)
  expect mold.leak_test == :running(419)
  expect mold.start_leak_test() fails :testing

  mold.tick()
  expect mold.leak_test == :passed(0)
}

test "the test allows leaks of 100 pascals a minute in all, and no more" {
  var mold = plank()
  mold.set_leak(3, 3, 60)
  mold.set_leak(9, 0, 40)
  mold.run_leak_test()
  expect mold.leak_test == :passed(1_000)

  mold.set_leak(9, 0, 41)
  mold.run_leak_test()
  expect mold.leak_test == :failed(1_010)

  mold.set_leak(9, 0, none)
  mold.run_leak_test()
  expect mold.leak_test == :passed(600)
}

test "a piece of cloth with no vent fails the test" {
  var mold = Mold(layout_of("row 4 4 0 4;inlet in 0 0;vent out 1 0"))
  mold.run_leak_test()
  expect mold.leak_test == :failed(90_000)
}

test "a puncture voids a test, even in its last second, and patching sound film doesn't" {
  var mold = plank()
  mold.start_leak_test()
  mold.run(each(419, 420))
  mold.set_leak(0, 0, none)
  expect mold.leak_test is not :untested

  mold.set_leak(0, 0, 20_000)
  mold.tick()
  expect mold.leak_test == :untested
}
