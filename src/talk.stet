// Handles one connection: it reads each request, carries it out, and sends the reply.
import net
import shared_state
import server/config
import server/listener
import ./clock
import ./layout
import ./mold { Mold }
import ./protocol { Operation, Request }
import ./refusal { Refusal }
import ./reports { Report }
import ./state { Shared }

// The largest grid fits in these with room to spare.
const max_line_size = 2_048
const max_layout_lines = 1_024
const max_layout_size = 128 << 10

pub const options: listener.Options = listener.Options {
  request_read_timeout: 60s,
  shutdown_timeout: 4s,
  memory_per_connection: 1 << 20,  // The longest reply, a leak in every cell, is 580 KB.
}

pub fn handle_connection(edit connection: listener.Connection) {
  loop {
    connection.mark_idle()  // A shutdown doesn't wait for a connection that is between requests.
    line = connection.read_line(max_line_size).utf8_lossy()
    if line.is_blank() { continue }

    layout_lines = if protocol.has_layout(line) { read_layout(edit connection) } else { [] }
    reply = respond(protocol.parse(line), layout_lines) catch reason {
      // The client may be speaking another protocol, so its later lines mustn't run as commands.
      if reason is :unknown { return connection.send("{reason.reply()}\n") }
      reason.reply()
    }

    connection.send("{reply}\n")
  }
}

// Reads through the `end` line, and returns the lines before it.
fn read_layout(edit connection: listener.Connection) -> List<Text> {
  var lines = List<Text>(), size = 0
  loop {
    line = connection.read_line(max_line_size).utf8_lossy()
    if line.trim() == "end" { return lines }

    size += line.size
    if size > max_layout_size or lines.size == max_layout_lines { fail listener.EndReason.too_long }
    lines.push(line)
  }
}

fn respond(request: Request, layout_lines: [Text]) -> Text {
  match request {
    :create(name) => {
      plan = layout.parse(layout_lines)
      if not config.has_memory_for_growth() { fail Refusal.full }
      shared_state.change(Shared, (state, _) => state.create(name, Mold(plan)))
      "ok width={plan.grid.width} height={plan.grid.height()}"
    }
    :remove(name) => {
      shared_state.change(Shared, (state, _) => state.remove(name))
      "ok"
    }
    :list => reports.listing(shared_state.read(Shared, state => state.names()))
    :operate(name, operation) => {
      shared_state.change(Shared, (state, _) => operate(edit state.mold_to_edit(name), operation))
      "ok"
    }
    :step(name, seconds) => {
      clock.step(name, seconds)
      read_report(name, :status)
    }
    :set_pace(name, pace) => {
      shared_state.change(Shared, (state, _) => state.set_pace(name, pace))
      "ok"
    }
    :report(name, report) => read_report(name, report)
    :route(name, valve) =>
      shared_state.read(Shared, state => reports.route(state.mold(name), valve))
  }
}

fn operate(edit mold: Mold, operation: Operation) {
  match operation {
    :start_leak_test => mold.start_leak_test()
    :set_leak(x, y, leak_rate) => mold.set_leak(x, y, leak_rate)
    :set_valve(valve, is_open) => mold.set_valve(valve, is_open)
    :set_mode(mode) => mold.set_mode(mode)
  }
}

fn read_report(name: Str, report: Report) -> Text {
  shared_state.read(Shared, state => reports.write(state.mold(name), report, state.pace_of(name)))
}

// The listener calls this whenever a connection ends, unless handle_connection returned normally.
pub fn send_goodbye(socket: net.Conn, reason: listener.EndReason) {
  match reason {
    :full => _ = Net.write(socket, "{Refusal.full.reply()}\n")
    :too_long => _ = Net.write(socket, "{Refusal.too_long.reply()}\n")
    :draining | :idle | :stopped(_) | :closed | :aborted => {}
  }
}
