// What an engineer gives to make a mold: the cloth, what's fitted to it, and the resin's gel time.
import ./grid { Grid, Thickness }
import ./path { Point }
import ./refusal { Refusal }
import ./words { Name, parse_name, parse_number }

const max_fittings = 64  // of each kind
const max_valve_cells = 4_096

// The seconds from when the resin is mixed until it has set.
pub type GelTime = Int where 1 <= it <= 86_400
const default_gel_time = 14_400

// An inlet, a vent or a sensor, and the cells under it in the order of its path. A sensor has one.
pub data Fitting { name: Name, cells: List<Size> } where not cells.is_empty()

// A layout is refused with this, in place of a plain `no_cloth`, so that the client can be told
// where.
pub data OffCloth { name: Name, x: Int, y: Int }

pub type Layout {
  pub readonly grid: Grid,
  pub readonly inlets: List<Fitting>,  // Automatic control begins with the first.
  pub readonly vents: List<Fitting>,
  pub readonly sensors: List<Fitting>,
  pub readonly cues: List<Fitting?>,  // For each inlet, the sensor that it's tied to.
  pub readonly gel_time: GelTime,
}
  // Only a later inlet has a cue.
  claim @cues.size == @inlets.size and @cues.size > 0 and @cues[0] is none

// A `cue` line as it was written, before its names are looked up.
type CueLine { inlet: Text, sensor: Text }

// Returns the inlet or the vent of this name.
pub fn Layout.valve(self, name: Str) -> read Fitting fails Refusal {
  if @inlets.first_where(inlet => inlet.name == name) is some(inlet) { return inlet }
  @vents.first_where(vent => vent.name == name) else fail Refusal.no_valve
}

pub fn Layout.valve_cell_count(self) -> Int { count_cells(@inlets) + count_cells(@vents) }

// Reads the lines between `create` and `end`, which may come in any order.
pub fn parse(lines: [Text]) -> Layout {
  grid = parse_grid(lines)
  var inlets = List<Fitting>(), vents = List<Fitting>(), sensors = List<Fitting>()
  var cue_lines = List<CueLine>(), gel_time: GelTime? = none
  for line in lines {
    words = line.words().list()
    match words {
      [] | ["row", ..] => {}
      ["inlet", name, ..] => inlets.push(parse_fitting(grid, name, words[2..]))
      ["vent", name, ..] => vents.push(parse_fitting(grid, name, words[2..]))
      ["sensor", name, _, _] => sensors.push(parse_fitting(grid, name, words[2..]))
      ["cue", inlet, sensor] => cue_lines.push(CueLine { inlet, sensor })
      ["gel", seconds] => {
        if gel_time is not none { fail Refusal.duplicate }
        gel_time = GelTime.of(parse_number(seconds)) else fail Refusal.bad_number
      }
      else => fail Refusal.bad_line
    }
  }

  if inlets.is_empty() or vents.is_empty() { fail Refusal.incomplete }
  if max(inlets.size, max(vents.size, sensors.size)) > max_fittings { fail Refusal.too_big }
  if count_cells(inlets) + count_cells(vents) > max_valve_cells { fail Refusal.too_big }

  names = (inlets + vents + sensors).map(fitting => fitting.name)
  if Set.of(names).size < names.size { fail Refusal.duplicate }

  cues = resolve_cues(cue_lines, inlets, sensors)
  Layout { grid, inlets, vents, sensors, cues, gel_time: gel_time else default_gel_time }
}

// The first inlet starts the infusion, so it can't wait for a sensor.
fn resolve_cues(lines: [CueLine], inlets: [Fitting], sensors: [Fitting]) -> List<Fitting?> {
  var cues: List<Fitting?> = List.filled(inlets.size, none)
  for line in lines {
    inlet = inlets.find_where(each => each.name == line.inlet) else fail Refusal.bad_cue
    sensor = sensors.first_where(each => each.name == line.sensor) else fail Refusal.bad_cue
    if inlet == 0 { fail Refusal.bad_cue }
    if cues[inlet] is not none { fail Refusal.duplicate }
    cues[inlet] = sensor
  }

  cues
}

// A cell that several fittings share counts once for each.
fn count_cells(fittings: [Fitting]) -> Int { fittings.sum(fitting => fitting.cells.size) }

fn parse_grid(lines: [Text]) -> Grid {
  var rows = List<List<Thickness>>()
  for line in lines {
    words = line.words().list()
    if words is ["row", ..] { rows.push(words[1..].map(parse_thickness)) }
  }

  Grid(rows)
}

fn parse_thickness(word: Str) -> Thickness {
  Thickness.of(parse_number(word)) else fail Refusal.bad_number
}

fn parse_fitting(grid: Grid, name_word: Str, numbers: [Str]) -> Fitting {
  if numbers.is_empty() or numbers.size % 2 != 0 { fail Refusal.bad_line }
  name = parse_name(name_word)
  points =
    numbers.chunks(2).map(pair => Point { x: parse_number(pair[0]), y: parse_number(pair[1]) })

  // The listed points are checked first, which also keeps every leg within the grid.
  for point in points { _ = cell_under(grid, name, point) }

  var cells = List<Size>(), is_passed = List.filled(grid.size(), false)
  path.walk(points, point => {
    cell = cell_under(grid, name, point)
    if not replace(edit is_passed[cell], true) { cells.push(cell) }
  })

  Fitting { name, cells }
}

fn cell_under(grid: Grid, name: Name, point: Point) -> Size {
  grid.cloth_at(point.x, point.y) catch :no_cloth { fail OffCloth { name, x: point.x, y: point.y } }
}
