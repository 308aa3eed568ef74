// The molds, which all connections share. A change runs on a draft, so if it's refused or panics,
// the state stays as it was.
import shared_state { SharedState, Table, Visitor }
import ./layout { Layout }
import ./refusal { Refusal }
import ./words { Name }

const max_molds = 256

pub shared port Shared = SharedState<State>

pub type State { molds: Table<Text, Layout> = Table() }
  claim @molds.size() <= max_molds

fn State.visit_tables(edit self, edit visitor: Visitor) { @molds.visit(edit visitor) }

pub fn new() -> SharedState<State> { shared_state.new(State {}, State.visit_tables) }

pub fn State.create(edit self, name: Name, layout: Layout) {
  if @molds.has(name) { fail Refusal.exists }
  if @molds.size() >= max_molds { fail Refusal.full }
  @molds.put(name, layout)
}
