// The air that's left in the dry cloth. Each dry region holds one pocket of it. A pocket with an
// open vent is pumped down, and any other is squeezed by the resin until it pushes back as hard.
part air_leak_proof

import ./grid { Grid }
import ./regions { are_dry_regions }
import ./resin { Resin, only_soaks, wet_at }

// Pressures are absolute, in pascals.
pub const atmosphere = 100_000
pub const full_vacuum = 10_000

// How fast a leak raises the pressure of a pocket that isn't being pumped, in pascals a minute.
pub type LeakRate = Int where 1 <= it <= 20_000

// The pump falls short of a full vacuum by what a pocket's leaks let in during this many minutes.
const pump_lag_minutes = 5

pub type Pocket {
  pub readonly cells: List<Size>,
  volume: Int,

  // Pressure times volume, which squeezing leaves as it is. A stored pressure would lose a large
  // pocket's slow changes to rounding.
  air: Int,
}
  claim @volume >= 0 and @air >= 0

// A new pocket is at the atmosphere's pressure.
fn Pocket.new(take cells: List<Size>, resin: Resin) -> Pocket {
  volume = room_for_air(cells, resin)
  Pocket { cells, volume, air: atmosphere * volume }
}

// Returns a pocket of some of this one's cells, whose share of the air goes by volume. A part that
// has every cell keeps all of the air, with nothing lost to rounding.
fn Pocket.part(self, take cells: List<Size>, resin: Resin) -> Pocket {
  volume = room_for_air(cells, resin)
  air = @air.mul_div(volume, @volume, :floor) else panic("a pocket has room for each of its parts")
  Pocket { cells, volume, air }
}

// Air has the empty pores, and a tenth more between the fibers. That tenth stays behind when the
// cell is wetted, which is how a very small pocket disappears.
fn room_for_air(cells: [Size], resin: Resin) -> Int {
  claim result == room_in(cells, resin)

  cells.sum(cell => max(resin.pores[cell] - resin.cloth[cell], 0) + resin.pores[cell] / 10)
}

// The same for claims, which count nothing for a cell that's off the grid.
spec fn room_in(cells: [Size], resin: Resin) -> Int {
  cells.sum(cell => {
    pores = resin.pores.get(cell) else 0
    max(pores - (resin.cloth.get(cell) else 0), 0) + pores / 10
  })
}

pub fn Pocket.pressure(self) -> Int { @air / @volume }

// The pressure, which for claims is defined even if the pocket has no room.
pub spec fn Pocket.pressure_or_zero(self) -> Int {
  if @volume == 0 { 0 } else { @air / @volume }
}

pub spec fn Pocket.has_room(self) -> Bool { @volume > 0 }

// Whether the pocket has gained no more air than a second of this leak, rounded up.
spec fn Pocket.gained_at_most(self, was: Pocket, rate: Int) -> Bool {
  @volume == was.volume and 60 * (@air - was.air) < rate * @volume + 60
}

// The pocket's air and a whole second of this leak, less any over the atmosphere's pressure.
pub spec fn Pocket.air_after_leak(self, rate: Int) -> Int {
  min(@air + (rate * @volume).ceil_div(60), atmosphere * @volume)
}

// Air that's over the atmosphere's pressure lifts the bag and escapes.
fn Pocket.set_air(edit self, air: Int) {
  proved require air >= 0

  @air = min(air, atmosphere * @volume)
}

// Fits the pocket's air into the room that the resin now leaves it.
fn Pocket.squeeze(edit self, resin: Resin) {
  @volume = room_for_air(@cells, resin)
  @set_air(@air)
}

// A second's pumping closes an eighth of the gap to the best vacuum that the leaks allow. A
// pocket that's below that vacuum rises to it only as fast as its leaks let air in.
fn Pocket.pump(edit self, leak_rate: Int) {
  proved require leak_rate >= 0
  claim @cells == old @cells
  claim @gained_at_most(old self, leak_rate)
  claim @shows_leak_longer(old self, leak_rate, until: pumped_seconds)

  best = min(full_vacuum + pump_lag_minutes * leak_rate, atmosphere)
  pumped = best + (@pressure() - best) * 7 / 8
  spec before = self
  @leak(leak_rate)
  @air = min(@air, pumped * @volume)
  prove every seconds in 0..pumped_seconds {
    if before.shows_leak(leak_rate, seconds) { @shows_leak(leak_rate, seconds + 1) }
  } by {
    pressure_shows_leak(before, leak_rate, seconds)
    pressure_shows_leak(self, leak_rate, seconds + 1)
  }
}

fn Pocket.leak(edit self, leak_rate: Int) {
  proved require leak_rate >= 0
  claim @cells == old @cells
  claim @gained_at_most(old self, leak_rate)
  claim @air == (old self).air_after_leak(leak_rate)
  claim @shows_leak_longer(old self, leak_rate, until: test_seconds)

  // No leak can let in more than a whole atmosphere in a second.
  @set_air(@air + (min(leak_rate, 60 * atmosphere) * @volume).ceil_div(60))
}

pub type Air {
  pub readonly pockets: List<Pocket>,
  pub readonly leaks: Map<Int, LeakRate> = Map(),  // By cell. Resin plugs a leak by wetting it.
  pocket_of: List<Int?>,                           // Each dry cell's place in `pockets`.

  // The cells that were wetted when resin last moved, and the pressure of the air that each held.
  pub readonly displaced: Map<Int, Int> = Map(),
}
  claim is_index(@pocket_of, @regions())
  claim every method except [make_way] { @regions() == old @regions() }

// Each pocket's cells.
pub spec fn Air.regions(self) -> [List<Size>] { @pockets.map(pocket => pocket.cells) }

// The sum of the rates of the leaks in these cells.
pub spec fn total_leak(leaks: Map<Int, LeakRate>, cells: [Size]) -> Int {
  claim result >= 0

  leaks.entry_list()
    .sum(leak => if cells.any(cell => cell == leak.key) { Int(leak.value) } else { 0 })
}

// Whether each pocket fills just the room that the resin leaves it.
pub spec fn Air.fills_room(self, resin: Resin) -> Bool {
  every pocket in @pockets { pocket.volume == room_in(pocket.cells, resin) }
}

// Whether this much air is spread evenly through the room that these cells have now, less any over
// the atmosphere's pressure. So each pocket among them has its share by volume, to the last whole
// unit, and the rest is in the cells that have been wetted.
pub spec fn Air.holds(self, air: Int, cells: [Size], resin: Resin) -> Bool {
  room = room_in(cells, resin)
  kept = min(air, atmosphere * room)
  every pocket in @pockets {
    if room > 0 and pocket.cells.first() is some(first) and cells.has(first) {
      pocket.air * room <= kept * pocket.volume < (pocket.air + 1) * room
    }
  }
}

// Whether each pocket of `was` still has all of its air, in whatever pockets it has become.
pub spec fn Air.keeps_air_of(self, was: Air, resin: Resin) -> Bool {
  every pocket in was.pockets { @holds(pocket.air, pocket.cells, resin) }
}

spec fn is_index(pocket_of: [Int?], regions: [List<Size>]) -> Bool {
  (every index, cells in regions {
    every cell in cells { cell < pocket_of.size and pocket_of[cell] == index }
  })
    and every cell, place in pocket_of {
      if place is some(index) { 0 <= index < regions.size and regions[index].has(cell) }
    }
}

pub fn Air.new(grid: Grid, resin: Resin) -> Air {
  proved require resin.pores.size == grid.size()
  claim are_dry_regions(grid, resin, result.regions())
  claim result.shows_leaks(0) and result.fills_room(resin)

  pockets = regions.find_dry(grid, resin).map(cells => Pocket(cells, resin))
  Air { pocket_of: index_by_cell(grid, pockets), pockets }
}

fn index_by_cell(grid: Grid, pockets: [Pocket]) -> List<Int?> {
  proved require every j in 0..pockets.size {
    every i in 0..j {
      every cell in pockets[i].cells { not pockets[j].cells.has(cell) }
    }
  }

  claim is_index(result, pockets.map(pocket => pocket.cells))

  var pocket_of: List<Int?> = List.filled(grid.size(), none)
  for index, pocket in pockets {
    for cell in pocket.cells { pocket_of[cell] = index }
  }

  pocket_of
}

// Returns none unless the cell is dry.
pub fn Air.pressure_at(self, cell: Int) -> Int? { @pockets[try @pocket_of[cell]].pressure() }

// The pressure of the pocket with the worst vacuum, or none once all of the cloth is wet.
pub fn Air.highest_pressure(self) -> Int? {
  claim (result is none) == @pockets.is_empty()
  claim if result is some(highest) {
    (every pocket in @pockets { pocket.has_room() and pocket.pressure_or_zero() <= highest })
      and any pocket in @pockets { pocket.pressure_or_zero() == highest }
  }

  @pockets.map(pocket => pocket.pressure()).max()
}

// How fast the leakiest pocket loses its vacuum with the pump off, or 0 if there are none.
pub fn Air.highest_leak_rate(self) -> Int {
  claim every cells in @regions() { total_leak(@leaks, cells) <= result }
  claim result == 0 or any cells in @regions() { total_leak(@leaks, cells) == result }

  @leak_rates().max() else 0
}

// With no rate, this patches the cell.
pub fn Air.set_leak(edit self, cell: Int, leak_rate: LeakRate?) {
  claim if (old self).shows_leaks(0) { @shows_leaks(0) }

  match leak_rate {
    some(rate) => @leaks[cell] = rate
    none => @leaks.retain((leaking, _) => leaking != cell)
  }
}

// Returns the pockets that hold none of these cells.
pub fn Air.cut_off_from(self, vent_cells: [Size]) -> List<Pocket> {
  claim result == @pockets.filter(pocket => not vent_cells.any(cell => pocket.cells.has(cell)))

  vented = @pockets_at(vent_cells)
  var islands = List<Pocket>()
  for index, pocket in @pockets {
    if not vented.has(index) { islands.push(pocket) }
  }

  islands
}

fn Air.pockets_at(self, cells: [Size]) -> Set<Int> {
  claim every index, pocket in @pockets {
    result.has(index) == cells.any(cell => pocket.cells.has(cell))
  }

  Set.of(cells.filter_map(cell => @pocket_of[cell]))
}

// How fast air is leaking into each pocket.
fn Air.leak_rates(self) -> List<Int> {
  claim result.size == @pockets.size
  claim every index, pocket in @pockets { result[index] == total_leak(@leaks, pocket.cells) }

  var rates = List.filled(@pockets.size, 0)
  for cell, rate in @leaks {
    if @pocket_of[cell] is some(index) { rates[index] += rate }
  }

  rates
}

// Runs for a second, in which air leaks in, and is pumped out at these cells.
pub fn Air.exchange(edit self, pumped_cells: [Size]) {
  // Air gets in only through the leaks, and no faster than their rates, wherever the pump is.
  claim every index, was in old @pockets {
    @pockets[index].gained_at_most(was, total_leak(@leaks, was.cells))
  }

  // A pocket that isn't pumped keeps its air, and gains all that its leaks let in.
  claim every index, was in old @pockets {
    if not pumped_cells.any(cell => was.cells.has(cell)) {
      @pockets[index].air == was.air_after_leak(total_leak(@leaks, was.cells))
    }
  }

  // A leak test can't hide a leak, as air_leak_proof.stet explains.
  claim @shows_leaks_longer(old self, is_pumping: not pumped_cells.is_empty())

  leak_rates = @leak_rates()
  pumped = @pockets_at(pumped_cells)
  for index, edit pocket in @pockets {
    invariant every i in index..@pockets.size { @pockets[i] == (old @pockets)[i] }
    invariant every i in 0..index {
      @pockets[i].shows_leak_longer(
        (old @pockets)[i],
        leak_rates[i],
        showing_limit(not pumped_cells.is_empty()),
      )
    }

    if pumped.has(index) { pocket.pump(leak_rates[index]) } else { pocket.leak(leak_rates[index]) }
  }
}

// Call this after resin has moved. It squeezes the pockets, and divides any that the resin has cut.
// In between it sets `displaced`, which the sensors read.
pub fn Air.make_way(edit self, grid: Grid, resin: Resin) {
  proved require resin.pores.size == grid.size()
  claim identical(@leaks, old @leaks)

  // No air goes missing, or passes from one pocket to another.
  claim @fills_room(resin)
  claim @keeps_air_of(old self, resin)

  // If the pockets were the dry regions before the resin moved, they are again now.
  claim every was: Resin {
    if only_soaks(was, resin) and are_dry_regions(grid, was, old @regions()) {
      are_dry_regions(grid, resin, @regions())
    }
  }

  for edit pocket in @pockets { pocket.squeeze(resin) }

  wetted = wetted_cells(@pockets, resin)
  @displaced = @pressures_in(wetted)
  if wetted.is_empty() {
    prove @regions() == old @regions()
    prove every was: Resin {
      if only_soaks(was, resin) and are_dry_regions(grid, was, @regions()) {
        are_dry_regions(grid, resin, @regions())
      }
    } by {
      regions.still_dry(grid, was, resin, @regions())
    }

    return
  }

  pockets = @divided_pockets(grid, resin)
  @pocket_of = index_by_cell(grid, pockets)
  @pockets = pockets
}

// Returns the cells of these pockets that are no longer dry.
fn wetted_cells(pockets: [Pocket], resin: Resin) -> List<Size> {
  claim every pocket in pockets {
    every cell in pocket.cells { result.has(cell) == wet_at(resin, cell) }
  }

  var wetted = List<Size>()
  for pocket in pockets {
    for cell in pocket.cells {
      if resin.is_wet(cell) { wetted.push(cell) }
    }
  }

  wetted
}

fn Air.pressures_in(self, cells: [Size]) -> Map<Int, Int> {
  Map.of(cells, cell => (Int(cell), @pressure_at(cell) else panic("the cell is in a pocket")))
}

// Returns a pocket for each region that's dry now, with its share of the one that it was part of.
fn Air.divided_pockets(self, grid: Grid, resin: Resin) -> List<Pocket> {
  proved require resin.pores.size == grid.size()

  regions.find_dry(grid, resin).map(cells => {
    index = @pocket_of[cells[0]] else panic("wet cloth never dries out")
    @pockets[index].part(cells, resin)
  })
}
