// Parses a line into a request. README.md lists the commands.
import ./air { LeakRate }
import ./mold { Mode }
import ./refusal { Refusal }
import ./reports { Report }
import ./state { Pace }
import ./words { Name, parse_name, parse_number }

pub type StepSeconds = Int where 1 <= it <= 86_400

pub type Request =
  | create(mold: Name)
  | remove(mold: Name)
  | list
  | operate(mold: Name, operation: Operation)
  | step(mold: Name, seconds: StepSeconds)
  | set_pace(mold: Name, pace: Pace)
  | report(mold: Name, report: Report)
  | route(mold: Name, valve: Name)

pub type Operation =
  | start_leak_test
  | set_leak(x: Int, y: Int, leak_rate: LeakRate?)
  | set_valve(valve: Name, is_open: Bool)
  | set_mode(Mode)

// Whether a layout follows this line. That's so even if the line is refused.
pub fn has_layout(line: Str) -> Bool { line.words().first() == "create" }

pub fn parse(line: Str) -> Request {
  match line.words().list() {
    ["create", mold] => :create(parse_name(mold))
    ["remove", mold] => :remove(parse_name(mold))
    ["list"] => :list
    ["test", mold] => :operate(parse_name(mold), :start_leak_test)
    ["leak", mold, x, y, rate] => {
      leak_rate = LeakRate.of(parse_number(rate)) else fail Refusal.bad_number
      :operate(parse_name(mold), :set_leak(parse_number(x), parse_number(y), leak_rate))
    }
    ["patch", mold, x, y] =>
      :operate(parse_name(mold), :set_leak(parse_number(x), parse_number(y), none))
    ["open", mold, valve] => :operate(parse_name(mold), :set_valve(parse_name(valve), true))
    ["close", mold, valve] => :operate(parse_name(mold), :set_valve(parse_name(valve), false))
    ["auto", mold] => :operate(parse_name(mold), :set_mode(:auto))
    ["manual", mold] => :operate(parse_name(mold), :set_mode(:manual))
    ["step", mold, seconds] =>
      :step(parse_name(mold), StepSeconds.of(parse_number(seconds)) else fail Refusal.bad_number)
    ["pace", mold, pace] =>
      :set_pace(parse_name(mold), Pace.of(parse_number(pace)) else fail Refusal.bad_number)
    ["route", mold, valve] => :route(parse_name(mold), parse_name(valve))
    [word, mold] if Report.from_name(word) is some(report) => :report(parse_name(mold), report)
    [word, ..] if is_command(word) => fail Refusal.arguments
    else => fail Refusal.unknown
  }
}

fn is_command(word: Str) -> Bool {
  word is "create" | "remove" | "list" | "test" | "leak" | "patch" | "open" | "close" | "auto"
      | "manual" | "step" | "pace" | "route"
    or Report.from_name(word) is not none
}
