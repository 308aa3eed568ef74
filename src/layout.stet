// What an engineer gives to make a mold: the cloth, what's fitted to it, and the resin's gel time.
import ./grid { Grid, Thickness }
import ./path { Point }
import ./refusal { Place, Refusal }
import ./words { Name, parse_name, parse_number }

const max_fittings = 64  // of each kind
const max_valve_cells = 4_096

// The seconds from when the resin is mixed until it has set.
pub type GelTime = Int where 1 <= it <= 86_400
const default_gel_time = 14_400

// The cells under an inlet or a vent are in the order of its path. A cue is the place, in
// `Layout.sensors`, of the sensor that automatic control waits for.
pub data Inlet { name: Name, cells: List<Size>, cue: Size? = none } where not cells.is_empty()
pub data Vent { name: Name, cells: List<Size> } where not cells.is_empty()
pub data Sensor { name: Name, cell: Size }

// An inlet or a vent, by its place in the layout.
pub type Valve = inlet(Size) | vent(Size)

pub type Layout {
  pub readonly grid: Grid,
  pub readonly inlets: List<Inlet>,  // Automatic control begins with the first.
  pub readonly vents: List<Vent>,
  pub readonly sensors: List<Sensor>,
  pub readonly gel_time: GelTime,
}
  // Only a later inlet has a cue, and it's always to one of the sensors.
  claim @inlets.size > 0 and @inlets[0].cue is none
  claim every inlet in @inlets {
    if inlet.cue is some(sensor) { sensor < @sensors.size }
  }

// A `cue` line as it was written, before its names are looked up.
type CueLine { inlet: Text, sensor: Text }

pub fn Layout.valve(self, name: Str) -> Valve {
  if @inlets.find_where(inlet => inlet.name == name) is some(index) { return :inlet(index) }
  :vent(@vents.find_where(vent => vent.name == name) else fail Refusal.no_valve)
}

pub fn Layout.cells_under(self, valve: Valve) -> [Size] {
  match valve {
    :inlet(index) => @inlets[index].cells
    :vent(index) => @vents[index].cells
  }
}

pub fn Layout.valve_cell_count(self) -> Int { count_cells(@inlets, @vents) }

// Reads the lines between `create` and `end`, which may come in any order.
pub fn parse(lines: [Text]) -> Layout {
  grid = parse_grid(lines)
  var inlets = List<Inlet>(), vents = List<Vent>(), sensors = List<Sensor>()
  var cue_lines = List<CueLine>(), gel_time: GelTime? = none
  for line in lines {
    words = line.words().list()
    match words {
      [] | ["row", ..] => {}
      ["inlet", word, ..] => {
        (name, cells) = parse_valve(grid, word, words[2..])
        inlets.push(Inlet { name, cells })
      }
      ["vent", word, ..] => {
        (name, cells) = parse_valve(grid, word, words[2..])
        vents.push(Vent { name, cells })
      }
      ["sensor", word, x, y] => {
        name = parse_name(word)
        sensors.push(Sensor { name, cell: cell_under(grid, name, parse_point(x, y)) })
      }
      ["cue", inlet, sensor] => cue_lines.push(CueLine { inlet, sensor })
      ["gel", seconds] => {
        if gel_time is not none { fail Refusal.duplicate }
        gel_time = GelTime.of(parse_number(seconds)) else fail Refusal.bad_number
      }
      else => fail Refusal.bad_line
    }
  }

  if inlets.is_empty() or vents.is_empty() { fail Refusal.incomplete }
  if max(inlets.size, max(vents.size, sensors.size)) > max_fittings { fail Refusal.too_big }
  if count_cells(inlets, vents) > max_valve_cells { fail Refusal.too_big }

  names = inlets.map(inlet => inlet.name)
    + vents.map(vent => vent.name)
    + sensors.map(sensor => sensor.name)
  if Set.of(names).size < names.size { fail Refusal.duplicate }

  for line in cue_lines { add_cue(edit inlets, sensors, line) }
  Layout { grid, inlets, vents, sensors, gel_time: gel_time else default_gel_time }
}

// The first inlet starts the infusion, so it can't wait for a sensor.
fn add_cue(edit inlets: [Inlet], sensors: [Sensor], line: CueLine) {
  inlet = inlets.find_where(each => each.name == line.inlet) else fail Refusal.bad_cue
  sensor = sensors.find_where(each => each.name == line.sensor) else fail Refusal.bad_cue
  if inlet == 0 { fail Refusal.bad_cue }
  if inlets[inlet].cue is not none { fail Refusal.duplicate }
  inlets[inlet].cue = sensor
}

// A cell that several valves share counts once for each.
fn count_cells(inlets: [Inlet], vents: [Vent]) -> Int {
  inlets.sum(inlet => inlet.cells.size) + vents.sum(vent => vent.cells.size)
}

fn parse_grid(lines: [Text]) -> Grid {
  var rows = List<List<Thickness>>()
  for line in lines {
    words = line.words().list()
    if words is ["row", ..] { rows.push(words[1..].map(parse_thickness)) }
  }

  Grid(rows)
}

fn parse_thickness(word: Str) -> Thickness {
  Thickness.of(parse_number(word)) else fail Refusal.bad_number
}

fn parse_point(x: Str, y: Str) -> Point { Point { x: parse_number(x), y: parse_number(y) } }

// Returns an inlet's or a vent's name, and the cells under it.
fn parse_valve(grid: Grid, name_word: Str, numbers: [Str]) -> (Name, List<Size>) {
  if numbers.is_empty() or numbers.size % 2 != 0 { fail Refusal.bad_line }
  name = parse_name(name_word)
  points = numbers.chunks(2).map(pair => parse_point(pair[0], pair[1]))

  // The listed points are checked first, which also keeps every leg within the grid.
  for point in points { _ = cell_under(grid, name, point) }

  var cells = List<Size>(), is_passed = List.filled(grid.size(), false)
  path.walk(points, point => {
    cell = cell_under(grid, name, point)
    if not replace(edit is_passed[cell], true) { cells.push(cell) }
  })

  (name, cells)
}

fn cell_under(grid: Grid, name: Name, point: Point) -> Size {
  grid.cloth_at(point.x, point.y) catch :no_cloth(_) {
    fail Refusal.no_cloth(Place { fitting: name, x: point.x, y: point.y })
  }
}
