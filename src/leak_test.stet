// The vacuum leak test. The pump draws the bag down and is then shut off, and the test passes if
// every pocket of air is still near a full vacuum when the hold ends.
import ./air { full_vacuum }

const draw_down_seconds = 120
const hold_seconds = 300
const max_loss = 1_000

// A loss is how far the worst pocket ended from a full vacuum, in pascals.
pub type LeakTest = untested | running(seconds: Int) | passed(loss: Int) | failed(loss: Int)

pub fn LeakTest.is_holding(self) -> Bool {
  self is :running(seconds) and seconds >= draw_down_seconds
}

// Returns the test as it is a second later, when the worst pocket is at this pressure.
pub fn after_second(seconds: Int, pressure: Int) -> LeakTest {
  // It passes only after seven minutes, with at most 11 kPa in the bag, and then it always does.
  claim (result is :passed(_)) == (seconds + 1 >= 7 * 60 and pressure <= 11_000)

  if seconds + 1 < draw_down_seconds + hold_seconds { return :running(seconds + 1) }
  loss = pressure - full_vacuum
  if loss <= max_loss { :passed(loss) } else { :failed(loss) }
}
