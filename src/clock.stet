// Moves molds through simulated time. That's done in short batches, so that a long run doesn't hold
// up other clients.
import shared_state
import tasks
import server/listener
import ./refusal { Refusal }
import ./state { Shared }

// Returns once the mold is this much older.
pub fn step(name: Str, seconds: Int) {
  id = shared_state.read(Shared, state => state.id_of(name))
  var left = seconds
  loop {
    left -= shared_state.change(Shared, (state, _) => state.step_batch(name, id, left))
    if left == 0 { return }
    if not tasks.yield_now() or listener.is_draining() { fail Refusal.stopping }
  }
}
