import ./samples { medium_mold, mold_of, sheet }

fn small_mold() -> Mold { mold_of("row 4 4;inlet in 0 0;vent out 1 0") }

test "a long step doesn't carry on in a new mold of the same name" {
  var state = State {}
  state.create("blade", small_mold())
  id = state.id_of("blade")
  count = state.step_batch("blade", id, 86_400)
  expect 0 < count < 86_400 and state.mold("blade").time == count

  state.remove("blade")
  state.create("blade", small_mold())
  expect state.step_batch("blade", id, 1) fails :no_mold
}

test "a small mold with the most lines gets a batch no longer than one with as much cloth" {
  lines = List.filled_by(64, i => "inlet in-{i} 0 0 31 0;vent out-{i} 0 0 31 0;").join("")
  var lined = mold_of(sheet(32, 1) + lines)
  var large = mold_of("{sheet(64, 64)}inlet in 0 0;vent out 1 0")
  expect run_batch(edit lined, 86_400) <= run_batch(edit large, 86_400)
}

test "a full server has room again once a mold is removed" {
  var state = State {}
  for i in 0..256 { state.create("mold-{i}", small_mold()) }
  expect state.create("extra", small_mold()) fails :full

  state.remove("mold-7")
  state.create("extra", small_mold())
}

test "time that a mold was owed is dropped at the next beat, or when its clock is stopped" {
  var state = State {}
  state.create("blade", small_mold())
  state.set_pace("blade", 10)
  for _ in 0..3 { state.begin_beat() }
  state.pace_batch("blade")
  expect state.mold("blade").time == 10 and state.names_with_time_owed().is_empty()

  state.begin_beat()
  expect state.names_with_time_owed() == ["blade"]
  state.set_pace("blade", 0)
  state.pace_batch("blade")
  expect state.mold("blade").time == 10
}

table Speed | pace: Pace {
  stopped   | 0
  slow      | 1
  brisk     | 1_500
  fastest   | 3_600
}

type Event = set_pace(Speed) | beat | batch
type Events = List<Event> where it.size <= 24

// A beat at the higher paces takes several batches, so a pace can change while one is partly run.
test "whenever a mold is slowed down, it runs no faster than that from then on" (events: Events) {
  var state = State {}
  state.create("blade", medium_mold())
  var pace = 0, limit = 0
  for event in [Event.set_pace(:fastest), :beat] + events + [Event.batch] {
    time = state.mold("blade").time
    match event {
      :set_pace(speed) => {
        state.set_pace("blade", speed.pace)
        if speed.pace < pace { limit = time }
        pace = speed.pace
      }
      :beat => {
        state.begin_beat()
        limit = time + pace
      }
      :batch => {
        state.pace_batch("blade")
        expect state.mold("blade").time <= limit
        expect state.mold("blade").time > time or time == limit
      }
    }
  }
}
