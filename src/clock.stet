// Moves molds through simulated time. That's done in short batches, so that a long run doesn't hold
// up other clients.
import shared_state
import tasks
import server/listener
import ./refusal { Refusal }
import ./state { Shared }

// Returns once the mold is this much older.
pub fn step(name: Str, seconds: Int) {
  id = shared_state.read(Shared, state => state.id_of(name))
  var left = seconds
  loop {
    left -= shared_state.change(Shared, (state, _) => state.step_batch(name, id, left))
    if left == 0 { return }
    if not tasks.yield_now() or listener.is_draining() { fail Refusal.stopping }
  }
}

// Runs the molds that have a pace, until the server stops.
pub fn keep_pace() {
  var next_beat = Clock.monotonic() + 1s
  while tasks.sleep(max(next_beat - Clock.monotonic(), 0s)) is :woke {
    missed_count = (Clock.monotonic() - next_beat).seconds()
    next_beat += 1s * (missed_count + 1)
    shared_state.change(Shared, (state, _) => state.begin_beat())
    while run_round() and Clock.monotonic() < next_beat {}
  }
}

// Gives one batch to each mold that's owed time, so that a large one can't starve the rest. Returns
// whether another round may have work to do.
fn run_round() -> Bool {
  names = shared_state.read(Shared, state => state.names_with_time_owed())
  for name in names {
    tasks.isolated(
      () => shared_state.change(Shared, (state, _) => state.pace_batch(name))
    ) catch why {
      Log.line("stopped the clock of {name}: {why}")
      shared_state.change(Shared, (state, _) => state.stop_clock(name))
    }

    if not tasks.yield_now() { return false }
  }

  not names.is_empty()
}
