// The air that's left in the dry cloth. Each dry region holds one pocket of it. A pocket with an
// open vent is pumped down, and any other is squeezed by the resin until it pushes back as hard.
import ./grid { Grid }
import ./regions { are_dry_regions }
import ./resin { Resin, only_soaks }

// Pressures are absolute, in pascals.
pub const atmosphere = 100_000
pub const full_vacuum = 10_000

// How fast a leak raises the pressure of a pocket that isn't being pumped, in pascals a minute.
pub type LeakRate = Int where 1 <= it <= 20_000

// The pump falls short of a full vacuum by what a pocket's leaks let in during this many minutes.
const pump_lag_minutes = 5

pub type Pocket {
  pub readonly cells: List<Size>,
  volume: Int,

  // Pressure times volume, which squeezing leaves as it is. A stored pressure would lose a large
  // pocket's slow changes to rounding.
  air: Int,
}

fn Pocket.new(take cells: List<Size>, resin: Resin, pressure: Int) -> Pocket {
  volume = room_for_air(cells, resin)
  Pocket { cells, volume, air: pressure * volume }
}

// Air has the empty pores, and a tenth more between the fibers. That tenth stays behind when the
// cell is wetted, which is how a very small pocket disappears.
fn room_for_air(cells: [Size], resin: Resin) -> Int {
  cells.sum(cell => max(resin.pores[cell] - resin.cloth[cell], 0) + resin.pores[cell] / 10)
}

pub fn Pocket.pressure(self) -> Int { @air / @volume }

// Air that's over the atmosphere's pressure lifts the bag and escapes.
fn Pocket.set_air(edit self, air: Int) { @air = min(air, atmosphere * @volume) }

// A second's pumping closes an eighth of the gap to the best vacuum that the leaks allow.
fn Pocket.pump(edit self, leak_rate: Int) {
  best = min(full_vacuum + pump_lag_minutes * leak_rate, atmosphere)
  @set_air((best + (@pressure() - best) * 7 / 8) * @volume)
}

fn Pocket.leak(edit self, leak_rate: Int) { @set_air(@air + (leak_rate * @volume).ceil_div(60)) }

pub type Air {
  pub readonly pockets: List<Pocket>,
  pub readonly leaks: Map<Int, LeakRate> = Map(),  // By cell. Resin plugs a leak by wetting it.
  pocket_of: List<Int?>,                           // Each dry cell's place in `pockets`.
}
  claim is_index(@pocket_of, @regions())
  claim every method except [make_way] { @regions() == old @regions() }

// Each pocket's cells.
pub spec fn Air.regions(self) -> [List<Size>] { @pockets.map(pocket => pocket.cells) }

spec fn is_index(pocket_of: [Int?], regions: [List<Size>]) -> Bool {
  (every index, cells in regions {
    every cell in cells { cell < pocket_of.size and pocket_of[cell] == index }
  })
    and every cell, place in pocket_of {
      if place is some(index) { 0 <= index < regions.size and regions[index].has(cell) }
    }
}

pub fn Air.new(grid: Grid, resin: Resin) -> Air {
  proved require resin.pores.size == grid.size()
  claim are_dry_regions(grid, resin, result.regions())

  pockets = regions.find_dry(grid, resin).map(cells => Pocket(cells, resin, atmosphere))
  Air { pocket_of: index_by_cell(grid, pockets), pockets }
}

fn index_by_cell(grid: Grid, pockets: [Pocket]) -> List<Int?> {
  proved require every j in 0..pockets.size {
    every i in 0..j {
      every cell in pockets[i].cells { not pockets[j].cells.has(cell) }
    }
  }

  claim is_index(result, pockets.map(pocket => pocket.cells))

  var pocket_of: List<Int?> = List.filled(grid.size(), none)
  for index, pocket in pockets {
    for cell in pocket.cells { pocket_of[cell] = index }
  }

  pocket_of
}

// Returns none unless the cell is dry.
pub fn Air.pressure_at(self, cell: Int) -> Int? { @pockets[try @pocket_of[cell]].pressure() }

// The pressure of the pocket with the worst vacuum, or none once all of the cloth is wet.
pub fn Air.highest_pressure(self) -> Int? { @pockets.map(pocket => pocket.pressure()).max() }

// With no rate, this patches the cell.
pub fn Air.set_leak(edit self, cell: Int, leak_rate: LeakRate?) {
  match leak_rate {
    some(rate) => @leaks[cell] = rate
    none => @leaks.retain((leaking, _) => leaking != cell)
  }
}

// Returns the pockets that hold none of these cells.
pub fn Air.cut_off_from(self, vent_cells: [Size]) -> List<Pocket> {
  claim result == @pockets.filter(pocket => not vent_cells.any(cell => pocket.cells.has(cell)))

  vented = @pockets_at(vent_cells)
  var islands = List<Pocket>()
  for index, pocket in @pockets {
    if not vented.has(index) { islands.push(pocket) }
  }

  islands
}

fn Air.pockets_at(self, cells: [Size]) -> Set<Int> {
  claim every index, pocket in @pockets {
    result.has(index) == cells.any(cell => pocket.cells.has(cell))
  }

  Set.of(cells.filter_map(cell => @pocket_of[cell]))
}

// Runs for a second, in which air leaks in, and is pumped out at these cells.
pub fn Air.exchange(edit self, pumped_cells: [Size]) {
  var leak_rates = List.filled(@pockets.size, 0)
  for cell, rate in @leaks {
    if @pocket_of[cell] is some(index) { leak_rates[index] += rate }
  }

  pumped = @pockets_at(pumped_cells)
  for index, edit pocket in @pockets {
    if pumped.has(index) { pocket.pump(leak_rates[index]) } else { pocket.leak(leak_rates[index]) }
  }
}

// Call this after resin has moved. It squeezes the pockets, and divides any that the resin has cut.
pub fn Air.make_way(edit self, grid: Grid, resin: Resin) {
  proved require resin.pores.size == grid.size()
  claim identical(@leaks, old @leaks)
  claim every was: Resin {
    if only_soaks(was, resin) and are_dry_regions(grid, was, old @regions()) {
      are_dry_regions(grid, resin, @regions())
    }
  }

  for edit pocket in @pockets {
    pocket.volume = room_for_air(pocket.cells, resin)
    pocket.set_air(pocket.air)
  }

  if not @pockets.any(pocket => pocket.cells.any(cell => resin.is_wet(cell))) {
    prove @regions() == old @regions()
    prove every was: Resin {
      if only_soaks(was, resin) and are_dry_regions(grid, was, @regions()) {
        are_dry_regions(grid, resin, @regions())
      }
    } by {
      regions.still_dry(grid, was, resin, @regions())
    }

    return
  }

  pockets = regions.find_dry(grid, resin).map(cells => {
    pressure = @pressure_at(cells[0]) else panic("wet cloth never dries out")
    Pocket(cells, resin, pressure)
  })

  @pocket_of = index_by_cell(grid, pockets)
  @pockets = pockets
}
