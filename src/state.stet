// The molds, which all connections share. A change runs on a draft, so if it's refused or panics,
// the state stays as it was.
import shared_state { SharedState, Table, Visitor }
import ./mold { Mold }
import ./refusal { Refusal }
import ./words { Name }

const max_molds = 256

// A batch simulates about this many cells for a second each, which takes a few milliseconds.
const batch_work = 250_000
const work_per_second = 100  // What a second costs apart from its cells.

pub shared port Shared = SharedState<State>

pub type State { molds: Table<Text, Mold> = Table() }
  claim @molds.size() <= max_molds

fn State.visit_tables(edit self, edit visitor: Visitor) { @molds.visit(edit visitor) }

pub fn new() -> SharedState<State> { shared_state.new(State {}, State.visit_tables) }

pub fn State.create(edit self, name: Name, take mold: Mold) {
  if @molds.has(name) { fail Refusal.exists }
  if @molds.size() >= max_molds { fail Refusal.full }
  @molds.put(name, mold)
}

pub fn State.mold(self, name: Str) -> read Mold fails Refusal {
  @molds.get(name) else fail Refusal.no_mold
}

pub fn State.mold_to_edit(edit self, name: Str) -> edit Mold fails Refusal {
  edit mold = @molds.get_to_edit(name) else fail Refusal.no_mold
  mold
}

// Simulates as many of these seconds as fit in a batch, and returns how many that was.
pub fn State.run_batch(edit self, name: Str, seconds: Int) -> Int {
  edit mold = @mold_to_edit(name)
  count = min(seconds, batch_work.ceil_div(mold.layout.grid.size() + work_per_second))
  for _ in 0..count { mold.tick() }
  count
}
