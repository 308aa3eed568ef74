// The molds, which all connections share. A change runs on a draft, so if it's refused or panics,
// the state stays as it was.
import shared_state { SharedState, Table, Visitor }
import ./mold { Mold }
import ./refusal { Refusal }
import ./words { Name }

const max_molds = 256

// A batch simulates about this many cells for a second each, which takes a few milliseconds.
const batch_work = 250_000
const work_per_second = 100  // What a second costs apart from its cells.

pub shared port Shared = SharedState<State>

// This tells a mold from a later one that has the same name.
pub type MoldId = distinct Int

// Each change to a mold copies its cells, which is what lets a panic leave it whole.
type Entry { id: MoldId, mold: Mold }

// Simulated seconds in each real second.
pub type Pace = Int where 0 <= it <= 3_600

// `owed` is what's still to be simulated in this real second.
type Pacing { pace: Pace, owed: Int = 0 }

pub type State {
  molds: Table<Text, Entry> = Table(),
  paced: Table<Text, Pacing> = Table(),  // The molds whose clocks run by themselves.
  created_count: Int = 0,
}
  claim @molds.size() <= max_molds

fn State.visit_tables(edit self, edit visitor: Visitor) {
  @molds.visit(edit visitor)
  @paced.visit(edit visitor)
}

pub fn new() -> SharedState<State> { shared_state.new(State {}, State.visit_tables) }

pub fn State.create(edit self, name: Name, take mold: Mold) {
  if @molds.has(name) { fail Refusal.exists }
  if @molds.size() >= max_molds { fail Refusal.full }
  @created_count += 1
  @molds.put(name, Entry { id: MoldId(@created_count), mold })
}

pub fn State.remove(edit self, name: Str) {
  if not @molds.has(name) { fail Refusal.no_mold }
  @molds.remove(name)
  @paced.remove(name)
}

pub fn State.names(self) -> List<Text> { @molds.keys().sorted() }

fn State.entry(self, name: Str) -> read Entry fails Refusal {
  @molds.get(name) else fail Refusal.no_mold
}

fn State.entry_to_edit(edit self, name: Str) -> edit Entry fails Refusal {
  edit entry = @molds.get_to_edit(name) else fail Refusal.no_mold
  entry
}

pub fn State.id_of(self, name: Str) -> MoldId { @entry(name).id }

pub fn State.mold(self, name: Str) -> read Mold fails Refusal { @entry(name).mold }

pub fn State.mold_to_edit(edit self, name: Str) -> edit Mold fails Refusal {
  @entry_to_edit(name).mold
}

// ## Time

// Simulates as many of these seconds as fit in a batch, and returns how many that was.
pub fn State.step_batch(edit self, name: Str, id: MoldId, seconds: Int) -> Int {
  edit entry = @entry_to_edit(name)
  if entry.id != id { fail Refusal.no_mold }
  run_batch(edit entry.mold, seconds)
}

fn run_batch(edit mold: Mold, seconds: Int) -> Int {
  claim if seconds > 0 {
    0 < result <= seconds and mold.time == old mold.time + result
  }

  // Lines may share cells, so a small mold's can be far more work than its cloth.
  active_cells = if mold.has_set() {
    0
  } else {
    mold.layout.grid.size() + mold.layout.valve_cell_count()
  }

  count = min(seconds, batch_work.ceil_div(active_cells + work_per_second))
  for _ in 0..count { mold.tick() }
  count
}

pub fn State.pace_of(self, name: Str) -> Pace { @paced.get(name)?.pace else 0 }

// A lower pace holds at once, so what's still owed at the old one is dropped.
pub fn State.set_pace(edit self, name: Str, pace: Pace) {
  if not @molds.has(name) { fail Refusal.no_mold }
  if pace == 0 {
    @stop_clock(name)
  } else {
    edit pacing = @paced.get_or_insert(name, Pacing { pace })
    if pace < pacing.pace { pacing.owed = 0 }
    pacing.pace = pace
  }
}

pub fn State.stop_clock(edit self, name: Str) { @paced.remove(name) }

// Starts a real second. What's left of the last one is dropped, so on a busy server a mold runs
// slowly, and doesn't race to catch up later.
pub fn State.begin_beat(edit self) {
  for name in @paced.keys() {
    edit pacing = @paced.at_to_edit(name)
    pacing.owed = pacing.pace
  }
}

pub fn State.names_with_time_owed(self) -> List<Text> {
  @paced.keys_where((_, pacing) => pacing.owed > 0)
}

// The mold may have been stopped or removed since it was listed as being owed time.
pub fn State.pace_batch(edit self, name: Str) {
  edit pacing = @paced.get_to_edit(name) else return
  pacing.owed -= run_batch(edit @molds.at_to_edit(name).mold, pacing.owed)
}
