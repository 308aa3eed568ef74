// What an engineer gives to make a mold: the cloth, what's fitted to it, and the resin's gel time.
import ./grid { Grid, Thickness }
import ./refusal { Refusal }
import ./words { Name, parse_name, parse_number }

const max_fittings = 64  // of each kind

// The seconds from when the resin is mixed until it has set.
pub type GelTime = Int where 1 <= it <= 86_400
const default_gel_time = 14_400

// An inlet, a vent or a sensor.
pub data Fitting { name: Name, cell: Size }

// A layout is refused with this, in place of a plain `no_cloth`, so that the client can be told
// where.
pub data OffCloth { name: Name, x: Int, y: Int }

pub type Layout {
  pub readonly grid: Grid,
  pub readonly inlets: List<Fitting>,  // Automatic control begins with the first.
  pub readonly vents: List<Fitting>,
  pub readonly sensors: List<Fitting>,
  pub readonly gel_time: GelTime,
}

// Reads the lines between `create` and `end`, which may come in any order.
pub fn parse(lines: [Text]) -> Layout {
  grid = parse_grid(lines)
  var inlets = List<Fitting>(), vents = List<Fitting>(), sensors = List<Fitting>()
  var gel_time: GelTime? = none
  for line in lines {
    match line.words().list() {
      [] | ["row", ..] => {}
      ["inlet", name, x, y] => inlets.push(parse_fitting(grid, name, x, y))
      ["vent", name, x, y] => vents.push(parse_fitting(grid, name, x, y))
      ["sensor", name, x, y] => sensors.push(parse_fitting(grid, name, x, y))
      ["gel", seconds] => {
        if gel_time is not none { fail Refusal.duplicate }
        gel_time = GelTime.of(parse_number(seconds)) else fail Refusal.bad_number
      }
      else => fail Refusal.bad_line
    }
  }

  if inlets.is_empty() or vents.is_empty() { fail Refusal.incomplete }
  if max(inlets.size, max(vents.size, sensors.size)) > max_fittings { fail Refusal.too_big }

  names = (inlets + vents + sensors).map(fitting => fitting.name)
  if Set.of(names).size < names.size { fail Refusal.duplicate }
  Layout { grid, inlets, vents, sensors, gel_time: gel_time else default_gel_time }
}

fn parse_grid(lines: [Text]) -> Grid {
  var rows = List<List<Thickness>>()
  for line in lines {
    words = line.words().list()
    if words is ["row", ..] { rows.push(words[1..].map(parse_thickness)) }
  }

  Grid(rows)
}

fn parse_thickness(word: Str) -> Thickness {
  Thickness.of(parse_number(word)) else fail Refusal.bad_number
}

fn parse_fitting(grid: Grid, name: Str, x: Str, y: Str) -> Fitting {
  checked_name = parse_name(name)
  Fitting {
    name: checked_name,
    cell: cell_under(grid, checked_name, parse_number(x), parse_number(y)),
  }
}

fn cell_under(grid: Grid, name: Name, x: Int, y: Int) -> Size {
  grid.cloth_at(x, y) catch :no_cloth { fail OffCloth { name, x, y } }
}
