// The vacuum leak test. The pump draws the bag down and is then shut off, and the test passes if
// every pocket of air is still near a full vacuum when the hold ends, and is losing it only slowly.
import ./air { full_vacuum }

const draw_down_seconds = 120
const hold_seconds = 300
const max_loss = 1_000
const max_leak_rate = 100  // in pascals a minute

// A loss is how far the worst pocket ended from a full vacuum, in pascals.
pub type LeakTest = untested | running(seconds: Int) | passed(loss: Int) | failed(loss: Int)

pub fn LeakTest.is_holding(self) -> Bool {
  self is :running(seconds) and seconds >= draw_down_seconds
}

// Returns the test as it is a second later, given the highest pressure and leak rate of any pocket.
pub fn after_second(seconds: Int, pressure: Int, leak_rate: Int) -> LeakTest {
  // It passes only after seven minutes, with at most 11 kPa in the bag and 100 Pa a minute getting
  // in, and then it always does.
  claim (result is :passed(_))
    == (seconds + 1 >= 7 * 60 and pressure <= 11_000 and leak_rate <= 100)

  if seconds + 1 < draw_down_seconds + hold_seconds { return :running(seconds + 1) }
  loss = pressure - full_vacuum
  if loss <= max_loss and leak_rate <= max_leak_rate { :passed(loss) } else { :failed(loss) }
}
