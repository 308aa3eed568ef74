// Parses a line into a request. README.md lists the commands.
import ./air { LeakRate }
import ./mold { Mode }
import ./refusal { Refusal }
import ./reports { Report }
import ./state { Pace }
import ./words { Name, parse_name, parse_number }

pub type StepSeconds = Int where 1 <= it <= 86_400

pub type Request =
  | create(mold: Name)
  | remove(mold: Name)
  | list
  | operate(mold: Name, operation: Operation)
  | step(mold: Name, seconds: StepSeconds)
  | set_pace(mold: Name, pace: Pace)
  | report(mold: Name, report: Report)
  | route(mold: Name, valve: Name)

pub type Operation =
  | start_leak_test
  | set_leak(x: Int, y: Int, leak_rate: LeakRate?)
  | set_valve(valve: Name, is_open: Bool)
  | set_mode(Mode)

// Whether a layout follows this line. That's so even if the line is refused.
pub fn has_layout(line: Str) -> Bool { line.words().first() == "create" }

pub fn parse(line: Str) -> Request {
  words = line.words().list()
  command = words.first() else fail Refusal.unknown
  arguments = words[1..]
  match command {
    "create" => :create(only_mold(arguments))
    "remove" => :remove(only_mold(arguments))
    "list" => if arguments.is_empty() { :list } else { fail Refusal.arguments }
    "test" => :operate(only_mold(arguments), :start_leak_test)
    "leak" => {
      [mold, x, y, rate] = arguments else fail Refusal.arguments
      leak_rate = LeakRate.of(parse_number(rate)) else fail Refusal.bad_number
      :operate(parse_name(mold), :set_leak(parse_number(x), parse_number(y), leak_rate))
    }
    "patch" => {
      [mold, x, y] = arguments else fail Refusal.arguments
      :operate(parse_name(mold), :set_leak(parse_number(x), parse_number(y), none))
    }
    "open" => {
      (mold, valve) = mold_and_word(arguments)
      :operate(mold, :set_valve(parse_name(valve), true))
    }
    "close" => {
      (mold, valve) = mold_and_word(arguments)
      :operate(mold, :set_valve(parse_name(valve), false))
    }
    "auto" => :operate(only_mold(arguments), :set_mode(:auto))
    "manual" => :operate(only_mold(arguments), :set_mode(:manual))
    "step" => {
      (mold, seconds) = mold_and_word(arguments)
      :step(mold, StepSeconds.of(parse_number(seconds)) else fail Refusal.bad_number)
    }
    "pace" => {
      (mold, pace) = mold_and_word(arguments)
      :set_pace(mold, Pace.of(parse_number(pace)) else fail Refusal.bad_number)
    }
    "route" => {
      (mold, valve) = mold_and_word(arguments)
      :route(mold, parse_name(valve))
    }
    else => {
      report = Report.from_name(command) else fail Refusal.unknown
      :report(only_mold(arguments), report)
    }
  }
}

fn only_mold(arguments: [Str]) -> Name {
  [mold] = arguments else fail Refusal.arguments
  parse_name(mold)
}

fn mold_and_word(arguments: [Str]) -> (Name, Str) {
  [mold, word] = arguments else fail Refusal.arguments
  (parse_name(mold), word)
}
