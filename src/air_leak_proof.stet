// Why a leak test can't hide a leak. Nothing here runs.
//
// The test's `loss` is one pressure, taken at its end. Mold claims that a pass's loss takes in all
// that any region's leaks let in during the whole test, even while the pump was on. The argument:
//
// 1. A pocket *shows* a leak for some seconds if it's short of a full vacuum by at least what that
//    leak lets in during them. No pocket is below a full vacuum, so at first each shows its leaks
//    for 0 seconds.
// 2. A second without pumping adds a second's leakage, so it shows them for one more
//    (`Pocket.leak`).
// 3. So does a second of pumping, early in the test. The pump only draws a pocket toward five
//    minutes' leakage short of a full vacuum, and it's shut off after two (`Pocket.pump`).
// 4. So each second of a test adds one, for every pocket (`Air.exchange`). Mold claims this of a
//    running test, and a change to the leaks voids it.
// 5. At the end, each pocket shows its leaks for the whole test, so a small loss means small leaks
//    (`leaks_are_small`).
part of air

// These are the leak test's numbers as README.md gives them. They aren't taken from leak_test.stet,
// so that one slip can't change both.
const pumped_seconds = 120
const test_minutes = 7
const test_seconds = 60 * test_minutes
const passing_loss = 1_000

// A rate is counted only up to this, so that in a test's time it can't fill a pocket. That's still
// far too much to pass.
const largest_counted_rate = 10_000

// The least pressure that shows a leak for these seconds, in sixtieths of a pascal, since a rate is
// for a minute.
spec fn showing_pressure(rate: Int, seconds: Int) -> Int {
  60 * full_vacuum + min(rate, largest_counted_rate) * seconds
}

spec fn Pocket.shows_leak(self, rate: Int, seconds: Int) -> Bool {
  60 * @air >= showing_pressure(rate, seconds) * @volume
}

pub spec fn Air.shows_leaks(self, seconds: Int) -> Bool {
  every pocket in @pockets { pocket.shows_leak(total_leak(@leaks, pocket.cells), seconds) }
}

// Steps 2 and 3: at any time in a test before `until`, the pocket shows a leak for a second more
// than it did.
spec fn Pocket.shows_leak_longer(self, was: Pocket, rate: Int, until: Int) -> Bool {
  every seconds in 0..until {
    if was.shows_leak(rate, seconds) { @shows_leak(rate, seconds + 1) }
  }
}

// Step 4: the same of every pocket, provided that the pump is shut off in time.
spec fn Air.shows_leaks_longer(self, was: Air, is_pumping: Bool) -> Bool {
  every seconds in 0..showing_limit(is_pumping) {
    if was.shows_leaks(seconds) { @shows_leaks(seconds + 1) }
  }
}

spec fn showing_limit(is_pumping: Bool) -> Int {
  if is_pumping { pumped_seconds } else { test_seconds }
}

// The pump works from a pressure, which is rounded down by less than a pascal.
proof fn pressure_shows_leak(pocket: Pocket, rate: Int, seconds: Int) {
  require pocket.volume > 0, rate >= 0, seconds >= 0

  spec least = showing_pressure(rate, seconds)
  claim if pocket.shows_leak(rate, seconds) { 60 * (pocket.pressure_or_zero() + 1) > least }
  claim if 60 * pocket.pressure_or_zero() >= least { pocket.shows_leak(rate, seconds) }
}

// Step 5.
pub proof fn leaks_are_small(air: Air, loss: Int) {
  require air.shows_leaks(test_seconds), loss <= passing_loss
  require every pocket in air.pockets {
    pocket.has_room() and pocket.pressure_or_zero() <= full_vacuum + loss
  }

  claim every cells in air.regions() { test_minutes * total_leak(air.leaks, cells) <= loss }
}
