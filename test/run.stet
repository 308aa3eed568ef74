// Runs the built server, for what a simulation can't show: real sockets, the largest mold, and how
// it treats other clients while it's busy. Each check makes its own molds.
import exec
import net
import settings
import tasks
import server/listener { Connection }
import ./replies { number }

const example: [u8] = embed "../examples/blade.txt"

// The largest sheet, fed along its left edge.
const edge_fed = "row{" 2".repeat(256)}\n".repeat(64) + "inlet a 0 0 0 63\nvent v 255 0\n"

fn check(is_right: Bool, what: Str) {
  if not is_right { panic("wrong: {what}") }
}

fn read_line(edit connection: Connection) -> Text { connection.read_line(1_024).utf8_lossy() }

fn ask(edit connection: Connection, request: Str) -> Text {
  connection.send("{request}\n")
  reply = read_line(edit connection)
  check(reply.starts_with("ok"), reply)
  reply
}

fn ask_all(edit connection: Connection, requests: [Text]) {
  for request in requests { _ = ask(edit connection, request) }
}

fn ask_for_list(edit connection: Connection, request: Str) -> List<Text> {
  count = ask(edit connection, request).trim_prefix("ok ").to_int() else panic("no count")
  List.filled_by(count, _ => read_line(edit connection))
}

fn start_example(edit client: Connection) {
  ask_all(edit client, [example.utf8_lossy().trim_end(), "auto blade"])
}

fn infuse_example(edit client: Connection) {
  start_example(edit client)
  check(ask(edit client, "step blade 5400").ends_with("dry=0 islands=0"), "the example is wetted")
  _ = ask(edit client, "remove blade")
}

fn front_of(rows: [Text]) -> List<Text> {
  var front = List<Text>()
  for y, row in rows {
    for x, mark in row.bytes {
      touches_dry = [(x - 1, y), (x + 1, y), (x, y - 1), (x, y + 1)].any(
        ((near_x, near_y)) => rows.get(near_y)?.get(near_x) is some('.' | '!')
      )
      if mark == '#' and touches_dry { front.push("x={x} y={y}") }
    }
  }

  front
}

// Makes the largest mold, and opens all 64 of its inlets at once, which traps many islands.
fn start_largest(edit client: Connection) {
  var request = "create big\ngel 86400\n" + "row{" 10".repeat(256)}\n".repeat(64)
  for i in 0..64 {
    request.add("inlet in-{i} {4 * i} {i % 4 * 4}\n")
    request.add("vent out-{i} {4 * i} 63\nsensor at-{i} {4 * i} 20\n")
  }

  ask_all(edit client, [request + "end", "test big", "step big 420"])
  for i in 0..64 { _ = ask(edit client, "open big in-{i}") }
}

fn infuse_largest(edit client: Connection) {
  start_largest(edit client)
  status = ask(edit client, "step big 2000")

  used = ask(edit client, "resin big")
  held = number(used, "cloth") + number(used, "hoses") + number(used, "traps")
  check(held > 0 and number(used, "drawn") == held, used)

  islands = ask_for_list(edit client, "islands big")
  check(islands.size > 0 and islands.size == number(status, "islands"), status)
  rows = ask_for_list(edit client, "map big")
  check(rows.join("").count("#") == number(status, "wet"), "the map")
  check(
    rows.join("").count("!") == islands.sum(line => number(line, "cells")),
    "the islands' cells",
  )

  front = ask_for_list(edit client, "front big")
  check(front.size >= 256, "the front crosses the mold")
  check(front == front_of(rows), "the front is the one on the map")
  check(ask_for_list(edit client, "valves big").size == 128, "the valves")
  check(ask_for_list(edit client, "sensors big").size == 64, "the sensors")
  _ = ask(edit client, "remove big")
}

// One feed line winds through all but one of the 4,096 cells that a mold's valves may cover.
fn infuse_longest_line(edit client: Connection) {
  rows = "row{" 99".repeat(256)}\n".repeat(64)
  turns = List.filled_by(16, y => if y % 2 == 0 { "0 {y} 255 {y}" } else { "255 {y} 0 {y}" })
  points = turns.join(" ").trim_suffix(" 0 15") + " 1 15"
  _ = ask(edit client, "create wound\n{rows}inlet feed {points}\nvent out 0 63\nend")
  ask_all(edit client, ["auto wound", "step wound 500"])

  route = ask_for_list(edit client, "route wound feed")
  check(route.size == 4_095 and route.all(line => line.ends_with("cloth=wet")), "the route")
  check(number(ask(edit client, "resin wound"), "hoses") == 4_095 * 500_000, "the hose")
  _ = ask(edit client, "remove wound")

  // The longest layout can cover millions of cells.
  zigzag = List.filled_by(18, i => " {i % 2 * 255} {3 * i}").join("")
  client.send("create over\n{rows}inlet in 0 0\n{"vent v{zigzag}\n".repeat(700)}end\n")
  check(read_line(edit client).starts_with("err too_big"), "too many cells are refused")
}

// All 63 later inlets have cues. The sensors alternate between the first inlet and the far corner.
fn infuse_most_cues(edit client: Connection) {
  var layout = "row{" 2".repeat(256)}\n".repeat(64) + "vent out 255 63\n"
  for i in 0..64 {
    layout.add("inlet in-{i} 1 0\nsensor at-{i} {if i % 2 == 0 { "1 0" } else { "255 63" }}\n")
    if i > 0 { layout.add("cue in-{i} at-{i}\n") }
  }

  ask_all(edit client, ["create cued\n{layout}end", "auto cued", "step cued 500"])

  valves = ask_for_list(edit client, "valves cued")
  for i in 1..64 {
    check(valves[i].ends_with(" cue=at-{i}"), valves[i])
    check(valves[i].contains(" valve=open ") == (i % 2 == 0), valves[i])
  }

  _ = ask(edit client, "remove cued")

  // These bring the layout to its limit of 1,024 lines.
  client.send("create over\n{layout}{"cue in-63 at-63\n".repeat(768)}end\n")
  check(read_line(edit client).starts_with("err duplicate"), "too many cues are refused")
}

// Makes a mold that has passed its test, works its valves, and runs it until the resin sets.
fn islands_once_set(edit client: Connection, layout: Str, valve_lines: [Text]) -> List<Text> {
  ask_all(edit client, ["create m\n{layout}end", "test m", "step m 420"])
  ask_all(edit client, valve_lines)
  _ = ask(edit client, "step m 14400")
  islands = ask_for_list(edit client, "islands m")
  _ = ask(edit client, "remove m")
  islands
}

// The lower piece is infused with its vent closed, first alone and then beside the upper one.
fn infuse_beside_other_piece(edit client: Connection) {
  layout = "row{List.filled_by(99, x => " {x + 1}").join("")}\n".repeat(50)
    + "row{" 0".repeat(99)}\n"
    + "row{" 4".repeat(40)}{" 0".repeat(59)}\n".repeat(12)
    + "inlet a 0 25 98 25\ninlet b 0 56\nvent v 0 0 98 0\nvent w 39 56\n"
  alone = islands_once_set(edit client, layout, ["close m w", "open m b"])
  beside = islands_once_set(edit client, layout, ["close m w", "open m b", "open m a"])

  island = alone.last() else panic("no island")
  check(beside.last() == island, "another piece's resin changes {island}")
  check(island.starts_with("x=21 y=51 cells=228 "), island)
  check(20_150 <= number(island, "pressure") <= 20_250, island)
}

// Resin fills 37% of the largest mold, which is sealed, and squeezes its air into the rest.
fn infuse_largest_sealed(edit client: Connection) {
  layout = "row{List.filled_by(256, x => " {2 + x / 16}").join("")}\n".repeat(64)
    + "inlet a 0 0 255 0\nvent v 0 63\n"
  [island] = islands_once_set(edit client, layout, ["close m v", "open m a"])
    else panic("there isn't just one island")
  check(15_000 <= number(island, "pressure") <= 16_000, island)
}

fn time_of(edit client: Connection, mold: Str) -> Int {
  number(ask(edit client, "status {mold}"), "time")
}

// Returns once a mold's clock has passed a time.
fn watch(edit client: Connection, mold: Str, time: Int) {
  for _ in 0..600 {
    if time_of(edit client, mold) > time { return }
    _ = tasks.sleep(100ms)
  }

  panic("the clock of {mold} is stuck")
}

// The largest mold takes most of a real second over a pace of 3,600, and is slowed partway through.
fn slow_down_largest(edit client: Connection) {
  ask_all(edit client, ["create m\n{edge_fed}gel 3000\nend", "auto m", "step m 420", "pace m 3600"])

  watch(edit client, "m", 420)
  _ = ask(edit client, "pace m 1")
  start = Clock.monotonic()
  first = time_of(edit client, "m")
  _ = tasks.sleep(1s)
  second = time_of(edit client, "m")

  // That's at most 2, unless this machine has held the script up.
  most = (Clock.monotonic() - start).seconds() + 1
  check(second - first <= most, "a slowed mold ran from {first} to {second}")
  _ = ask(edit client, "remove m")
}

// Sends a request on a new connection, and closes that without reading the reply.
fn send_and_hang_up(port: net.Port, request: Str) {
  socket = net.connect("127.0.0.1", port)
  var connection = listener.wrap_outgoing(socket.id(), 60s)
  connection.send("{request}\n")
  connection.flush()
}

fn step_outlasts_its_client(edit client: Connection, port: net.Port) {
  ask_all(edit client, ["create m\n{edge_fed}end", "auto m"])
  send_and_hang_up(port, "step m 3000")
  watch(edit client, "m", 2_999)
  status = ask(edit client, "status m")
  check(number(status, "time") == 3_000 and number(status, "wet") == 960, status)

  _ = tasks.sleep(1s)
  check(ask(edit client, "status m") == status, "the mold stays where the step left it")
  _ = ask(edit client, "remove m")
}

// Gives the server more than it can keep up with. It still has to answer, run a small mold, and
// stop.
fn overload_and_shut_down(edit client: Connection, port: net.Port, server: exec.Child) {
  start_example(edit client)
  start_largest(edit client)
  before_step = time_of(edit client, "big")

  socket = net.connect("127.0.0.1", port)
  var stepper = listener.wrap_outgoing(socket.id(), 60s)
  stepper.send("step big 86400\n")
  stepper.flush()
  watch(edit client, "big", before_step)

  // The small mold starts from 0, so it takes three beats to pass twice its pace.
  small_pace = 100
  ask_all(edit client, ["pace big 3600", "pace blade {small_pace}"])
  watch(edit client, "blade", 2 * small_pace)

  // A shutdown cuts the long step short, and says so.
  check(exec.stop(server, :term, 10s) is :exited(0), "the server stops cleanly")
  check(read_line(edit stepper).starts_with("err stopping"), "the step is told of the shutdown")
}

fn main() {
  program = Env.get("PROGRAM") else panic("PROGRAM isn't set")
  port = settings.port("PORT") else panic("PORT isn't set")
  command = exec.any_program(program, ["--listen", "127.0.0.1:{port}"])
  :started(server) = exec.start(command, exec.Start { output: :pipe, error: :inherit })
    else panic("the server didn't start")
  if Exec.stream(server, :output)?.next() is none { panic("the server didn't start") }

  socket = net.connect("127.0.0.1", port)
  var client = listener.wrap_outgoing(socket.id(), 60s)
  infuse_example(edit client)
  infuse_largest(edit client)
  infuse_longest_line(edit client)
  infuse_most_cues(edit client)
  infuse_beside_other_piece(edit client)
  infuse_largest_sealed(edit client)
  slow_down_largest(edit client)
  step_outlasts_its_client(edit client, port)
  overload_and_shut_down(edit client, port, server)
}
