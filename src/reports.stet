// The replies to what callers poll. README.md describes each one.
import ./leak_test { LeakTest }
import ./mold { Mold }

pub type Report = status | leaks

pub fn write(mold: Mold, report: Report) -> Text {
  match report {
    :status => status(mold)
    :leaks => listing(leaks(mold))
  }
}

fn listing(lines: [Text]) -> Text {
  var reply = "ok {lines.size}"
  for line in lines { reply.add("\n{line}") }
  reply
}

fn or_dash(number: Int?) -> Text {
  if number is some(n) { "{n}" } else { "-" }
}

fn position(mold: Mold, cell: Int) -> Text {
  (x, y) = mold.layout.grid.position(cell)
  "x={x} y={y}"
}

fn status(mold: Mold) -> Text {
  "ok time={mold.time} {test_fields(mold.leak_test)} pressure={or_dash(mold.air.highest_pressure())}"
}

fn test_fields(leak_test: LeakTest) -> Text {
  match leak_test {
    :untested => "test=untested loss=-"
    :running(_) => "test=running loss=-"
    :passed(loss) => "test=passed loss={loss}"
    :failed(loss) => "test=failed loss={loss}"
  }
}

fn leaks(mold: Mold) -> List<Text> {
  mold.air.leaks.map((cell, rate) => {
    state = if mold.resin.is_wet(cell) { "plugged" } else { "leaking" }
    "{position(mold, cell)} rate={rate} state={state}"
  })
}
