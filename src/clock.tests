import server/scenarios { wait }
import ./client { all_reports, create_request, outcome, send_all, status_field, with_server }
import ./samples { medium_mold, strip }
import ./state { Pace }

with Shared = state.new()

fn create(name: Str) {
  shared_state.change(Shared, (state, _) => state.create(name, medium_mold()))
}

fn time_of(name: Str) -> Int { shared_state.read(Shared, state => state.mold(name).time) }

fn set_pace(name: Str, pace: Pace) {
  shared_state.change(Shared, (state, _) => state.set_pace(name, pace))
}

fn wait_for_first_batch(name: Str) {
  while time_of(name) == 0 { _ = tasks.yield_now() }
}

// ## Steps

test "others act partway through a long step, and it stops when its mold is replaced" {
  create("blade")
  _ = tasks.all(
    () => { expect step("blade", 86_400) fails :no_mold },
    () => {
      wait_for_first_batch("blade")
      expect time_of("blade") < 86_400
      shared_state.change(Shared, (state, _) => state.remove("blade"))
      create("blade")
    },
  )
  expect time_of("blade") == 0
}

test "a step that's cut short keeps the seconds that it had run" {
  create("blade")
  tasks.cancel_when(
    () => { expect step("blade", 86_400) fails :stopping },
    () => wait_for_first_batch("blade"),
  )
  expect 0 < time_of("blade") < 86_400
}

// ## Paces

test "each mold keeps its own pace, even one of several batches, and a pace can be changed" {
  for name in ["fast", "slow", "still"] { create(name) }
  set_pace("fast", 3_600)
  set_pace("slow", 7)
  tasks.cancel_when(() => {
    _ = tasks.sleep(2500ms)
    expect (time_of("fast"), time_of("slow"), time_of("still")) == (7_200, 14, 0)

    set_pace("fast", 5)
    _ = tasks.sleep(2s)
    expect (time_of("fast"), time_of("slow"), time_of("still")) == (7_210, 28, 0)
  }, keep_pace)
}

test "a paced mold that's also stepped counts the seconds of both" {
  create("blade")
  set_pace("blade", 3_600)
  tasks.cancel_when(() => {
    _ = tasks.sleep(1s)
    _ = tasks.map_index(2, _ => step("blade", 2_500))
    _ = tasks.sleep(500ms)
  }, keep_pace)

  expect time_of("blade") == 3_600 + 2 * 2_500
}

test "a paced mold runs by itself until it's stopped, and ends up just as a stepped one does"
    with scenarios {
  with_server(() => {
    for name in ["paced", "stepped"] { send_all([create_request(name, strip), "auto {name}"]) }

    // The reply takes a tenth of a second, so the clock runs for exactly ten.
    expect outcome("a", "pace paced 60") == "ok"
    wait(9900ms)
    expect outcome("a", "pace paced 0") == "ok"
    wait(5s)
    expect (status_field("paced", "time"), status_field("stepped", "time")) == ("600", "0")

    expect outcome("a", "step stepped 600") == "ok"
    expect all_reports("paced") == all_reports("stepped")
  })
}

test "a new mold doesn't take on the pace of one that was removed" with scenarios {
  with_server(() => {
    send_all([create_request("blade", strip), "pace blade 3600"])
    wait(2s)
    expect status_field("blade", "pace") == "3600" and status_field("blade", "time") != "0"

    expect outcome("a", "remove blade") == "ok"
    wait(2s)
    expect outcome("a", create_request("blade", strip)) == "ok"
    wait(2s)
    expect (status_field("blade", "pace"), status_field("blade", "time")) == ("0", "0")
  })
}

test "a mold that's slowed down partway through a second doesn't run on at its old pace" {
  create("blade")
  set_pace("blade", 3_600)
  tasks.cancel_when(() => {
    _ = tasks.sleep(1s)
    wait_for_first_batch("blade")
    set_pace("blade", 1)
    slowed_at = time_of("blade")
    expect slowed_at < 3_600

    _ = tasks.sleep(1500ms)
    expect time_of("blade") == slowed_at + 1
  }, keep_pace)
}

// ## A server that stalls

// A process that's held up finds that the clock has moved on without it.
shared type HeldUpClock { lost: Duration = 0s }

HeldUpClock is Clock {
  fn now(self) -> Moment { Clock.now() + @lost }

  fn monotonic(self) -> MonotonicTime { Clock.monotonic() + @lost }

  fn monotonic_micros(self) -> Int { Clock.monotonic_micros() + @lost.micros() }
}

test "a server that was held up doesn't make up a beat" with Clock = HeldUpClock {} {
  create("blade")
  set_pace("blade", 100)
  tasks.cancel_when(() => {
    _ = tasks.sleep(1500ms)
    Clock.lost = 4s
    _ = tasks.sleep(1s)
  }, keep_pace)

  expect time_of("blade") == 200
}

type Fifths = Int where 0 <= it <= 50
type Stalls = List<Fifths> where it.size <= 8

test "however the server stalls, a mold advances just once in each real second that it sees" (
  stalls: Stalls,
) with Clock = HeldUpClock {} {
  create("blade")
  set_pace("blade", 1)
  start = Clock.monotonic()
  tasks.cancel_when(() => {
    // This looks halfway between the moments at which a beat can fall.
    _ = tasks.sleep(1100ms)
    for fifths in stalls {
      before = time_of("blade")
      Clock.lost += 200ms * fifths
      while time_of("blade") == before { _ = tasks.sleep(200ms) }

      woken = (Clock.monotonic() - start).seconds()
      for _ in 0..10 {
        expect time_of("blade") == before + 1 + (Clock.monotonic() - start).seconds() - woken
        _ = tasks.sleep(200ms)
      }
    }
  }, keep_pace)
}
