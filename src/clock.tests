import ./samples { medium_mold }
import ./state { Pace }

with Shared = state.new()

fn create(name: Str) {
  shared_state.change(Shared, (state, _) => state.create(name, medium_mold()))
}

fn time_of(name: Str) -> Int { shared_state.read(Shared, state => state.mold(name).time) }

fn set_pace(name: Str, pace: Pace) {
  shared_state.change(Shared, (state, _) => state.set_pace(name, pace))
}

fn wait_for_first_batch(name: Str) {
  while time_of(name) == 0 { _ = tasks.yield_now() }
}

test "others act partway through a long step, and it stops when its mold is replaced" {
  create("blade")
  _ = tasks.all(
    () => { expect step("blade", 86_400) fails :no_mold },
    () => {
      wait_for_first_batch("blade")
      expect time_of("blade") < 86_400
      shared_state.change(Shared, (state, _) => state.remove("blade"))
      create("blade")
    },
  )
  expect time_of("blade") == 0
}

test "a step that's cut short keeps the seconds that it had run" {
  create("blade")
  tasks.cancel_when(
    () => { expect step("blade", 86_400) fails :stopping },
    () => wait_for_first_batch("blade"),
  )
  expect 0 < time_of("blade") < 86_400
}

test "each mold keeps its own pace, even one of several batches, and a pace can be changed" {
  for name in ["fast", "slow", "still"] { create(name) }
  set_pace("fast", 3_600)
  set_pace("slow", 7)
  tasks.cancel_when(() => {
    _ = tasks.sleep(2500ms)
    expect (time_of("fast"), time_of("slow"), time_of("still")) == (7_200, 14, 0)

    set_pace("fast", 5)
    _ = tasks.sleep(2s)
    expect (time_of("fast"), time_of("slow"), time_of("still")) == (7_210, 28, 0)
  }, keep_pace)
}

test "a paced mold that's also stepped counts the seconds of both" {
  create("blade")
  set_pace("blade", 3_600)
  tasks.cancel_when(() => {
    _ = tasks.sleep(1s)
    _ = tasks.map_index(2, _ => step("blade", 2_500))
    _ = tasks.sleep(500ms)
  }, keep_pace)

  expect time_of("blade") == 3_600 + 2 * 2_500
}

// A process that's held up finds that the clock has moved on without it.
shared type HeldUpClock { lost: Duration = 0s }

HeldUpClock is Clock {
  fn now(self) -> Moment { Clock.now() + @lost }

  fn monotonic(self) -> MonotonicTime { Clock.monotonic() + @lost }

  fn monotonic_micros(self) -> Int { Clock.monotonic_micros() + @lost.micros() }
}

test "a server that was held up doesn't make up a beat" with Clock = HeldUpClock {} {
  create("blade")
  set_pace("blade", 100)
  tasks.cancel_when(() => {
    _ = tasks.sleep(1500ms)
    Clock.lost = 4s
    _ = tasks.sleep(1s)
  }, keep_pace)

  expect time_of("blade") == 200
}

type Fifths = Int where 0 <= it <= 50
type Stalls = List<Fifths> where it.size <= 8

test "however the server stalls, a mold advances just once in each real second that it sees" (
  stalls: Stalls,
) with Clock = HeldUpClock {} {
  create("blade")
  set_pace("blade", 1)
  start = Clock.monotonic()
  tasks.cancel_when(() => {
    // This looks halfway between the moments at which a beat can fall.
    _ = tasks.sleep(1100ms)
    for fifths in stalls {
      before = time_of("blade")
      Clock.lost += 200ms * fifths
      while time_of("blade") == before { _ = tasks.sleep(200ms) }

      woken = (Clock.monotonic() - start).seconds()
      for _ in 0..10 {
        expect time_of("blade") == before + 1 + (Clock.monotonic() - start).seconds() - woken
        _ = tasks.sleep(200ms)
      }
    }
  }, keep_pace)
}

test "a mold that's slowed down partway through a second doesn't run on at its old pace" {
  create("blade")
  set_pace("blade", 3_600)
  tasks.cancel_when(() => {
    _ = tasks.sleep(1s)
    wait_for_first_batch("blade")
    set_pace("blade", 1)
    slowed_at = time_of("blade")
    expect slowed_at < 3_600

    _ = tasks.sleep(1500ms)
    expect time_of("blade") == slowed_at + 1
  }, keep_pace)
}
