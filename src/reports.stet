// The replies to what callers poll. README.md describes each one.
import ./flow
import ./leak_test { LeakTest }
import ./mold { Mold }

pub type Report = status | front | map | islands | leaks | resin | valves | sensors

pub fn write(mold: Mold, report: Report, pace: Int = 0) -> Text {
  match report {
    :status => status(mold, pace)
    :front => listing(mold.front().map(cell => position(mold, cell)))
    :map => listing(picture(mold))
    :islands => listing(islands(mold))
    :leaks => listing(leaks(mold))
    :resin => resin_used(mold)
    :valves => listing(valves(mold))
    :sensors => listing(sensors(mold))
  }
}

pub fn route(mold: Mold, name: Str) -> Text {
  cells = mold.layout.cells_under(mold.layout.valve(name))
  listing(cells.map(cell => "{position(mold, cell)} {cloth_field(mold.resin.is_wet(cell))}"))
}

pub fn listing(lines: [Text]) -> Text {
  var reply = "ok {lines.size}"
  for line in lines { reply.add("\n{line}") }
  reply
}

fn or_dash(number: Int?) -> Text {
  if number is some(n) { "{n}" } else { "-" }
}

fn position(mold: Mold, cell: Int) -> Text {
  (x, y) = mold.layout.grid.position(cell)
  "x={x} y={y}"
}

fn status(mold: Mold, pace: Int) -> Text {
  "ok time={mold.time} pace={pace} mode={mold.mode.name} phase={phase(mold)} {test_fields(mold.leak_test)}"
    + " pressure={or_dash(mold.air.highest_pressure())}"
    + " wet={mold.wet_cell_count()} dry={mold.dry_cell_count()} islands={mold.islands().size}"
}

fn phase(mold: Mold) -> Str {
  if mold.resin_age is none { "dry" } else if mold.has_set() { "set" } else { "infusing" }
}

fn test_fields(leak_test: LeakTest) -> Text {
  match leak_test {
    :untested => "test=untested loss=-"
    :running(_) => "test=running loss=-"
    :passed(loss) => "test=passed loss={loss}"
    :failed(loss) => "test=failed loss={loss}"
  }
}

fn leaks(mold: Mold) -> List<Text> {
  mold.air.leaks.map((cell, rate) => {
    state = if mold.resin.is_wet(cell) { "plugged" } else { "leaking" }
    "{position(mold, cell)} rate={rate} state={state}"
  })
}

fn picture(mold: Mold) -> List<Text> {
  grid = mold.layout.grid
  var marks: List<Str> = List.filled_by(grid.size(), cell => {
    if not grid.has_cloth(cell) { "_" } else if mold.resin.is_wet(cell) { "#" } else { "." }
  })

  for island in mold.islands() {
    for cell in island.cells { marks[cell] = "!" }
  }

  marks.chunks(grid.width).map(row => row.join(""))
}

// An island's position is that of its first cell, and the other four numbers bound it.
fn islands(mold: Mold) -> List<Text> {
  mold.islands().map(island => {
    var (left, top) = mold.layout.grid.position(island.cells[0]), right = left, bottom = top
    for cell in island.cells {
      (x, y) = mold.layout.grid.position(cell)
      left = min(left, x)
      right = max(right, x)
      bottom = max(bottom, y)
    }

    "{position(mold, island.cells[0])} cells={island.cells.size} pressure={island.pressure()}"
      + " left={left} top={top} right={right} bottom={bottom}"
  })
}

fn resin_used(mold: Mold) -> Text {
  resin = mold.resin
  hoses = resin.inlet_hoses.sum() + resin.vent_hoses.sum()
  viscosity = if mold.fluidity() is some(fluidity) { flow.viscosity(fluidity) } else { none }
  "ok drawn={resin.drawn} cloth={resin.cloth.sum()} hoses={hoses} traps={resin.traps.sum()}"
    + " age={or_dash(mold.resin_age)} viscosity={or_dash(viscosity)}"
}

fn valves(mold: Mold) -> List<Text> {
  var lines = List<Text>()
  for index, inlet in mold.layout.inlets {
    cue = if inlet.cue is some(sensor) { " cue={mold.layout.sensors[sensor].name}" } else { "" }
    lines.push(
      "{fitting_fields(mold, inlet.name, inlet.cells)} kind=inlet {valve_field(mold.inlet_is_open[index])}"
        + " hose={mold.resin.inlet_hoses[index]}{cue}"
    )
  }

  for index, vent in mold.layout.vents {
    lines.push(
      "{fitting_fields(mold, vent.name, vent.cells)} kind=vent {valve_field(mold.vent_is_open[index])}"
        + " hose={mold.resin.vent_hoses[index]} trap={mold.resin.traps[index]}"
    )
  }

  lines
}

fn valve_field(is_open: Bool) -> Str {
  if is_open { "valve=open" } else { "valve=closed" }
}

fn sensors(mold: Mold) -> List<Text> {
  var lines = List<Text>()
  for index, sensor in mold.layout.sensors {
    pressure = mold.sensor_pressure(sensor.cell)
    arrived = or_dash(mold.arrivals[index])
    lines.push(
      "{fitting_fields(mold, sensor.name, [sensor.cell])} pressure={pressure} arrived={arrived}"
    )
  }

  lines
}

fn fitting_fields(mold: Mold, name: Str, cells: [Size]) -> Text {
  "name={name} {position(mold, cells[0])} {cloth_field(mold.resin.are_all_wet(cells))}"
}

fn cloth_field(is_wet: Bool) -> Str {
  if is_wet { "cloth=wet" } else { "cloth=dry" }
}
