// How much resin moves in a second. It follows Darcy's law: flow is in proportion to the drop in
// pressure and the cloth's permeability, and falls as the resin thickens.
import ./air { Air, atmosphere, full_vacuum }
import ./grid { touches }
import ./layout { Layout }
import ./resin { Resin, has_wet, only_soaks, wet_at }

// How freely the resin flows, in thousandths of how it did when fresh.
const fresh = 1_000
pub type Fluidity = Int where 0 <= it <= fresh

const fresh_viscosity = 200  // in millipascal seconds

const pressure_range = atmosphere - full_vacuum

// In a second, a wet cell gives each neighbor at most a fifth of its surplus. With four neighbors,
// any share over a quarter would make the pressures oscillate.
const neighbor_share = 5
const vent_share = 4

// Resin thickens slowly at first, then faster, and sets at exactly its gel time.
pub fn fluidity(age: Int, gel_time: Int) -> Fluidity {
  if age >= gel_time { 0 } else { fresh - fresh * age * age / (gel_time * gel_time) }
}

// In millipascal seconds, or none once the resin has set.
pub fn viscosity(fluidity: Fluidity) -> Int? {
  if fluidity == 0 { none } else { fresh_viscosity * fresh / fluidity }
}

// The surplus that a wet cell holds at the atmosphere's pressure.
fn full_lift(resin: Resin, cell: Int) -> Int { resin.pores[cell] / 4 }

// A dry cell is at its pocket's pressure. A wet one's rises as its surplus lifts the bag.
pub fn pressure(resin: Resin, air: Air, cell: Int) -> Int {
  if resin.is_wet(cell) {
    return full_vacuum + resin.surplus(cell) * pressure_range / full_lift(resin, cell)
  }

  air.pressure_at(cell) else panic("cloth that isn't wet is in a pocket")
}

// The pot is at the atmosphere's pressure, and an open inlet brings its cells up toward that.
pub fn feed(edit resin: Resin, air: Air, inlet: Int, cells: [Size], fluidity: Fluidity) {
  claim only_soaks(old resin, resin)
  claim resin.vent_hoses == old resin.vent_hoses and resin.traps == old resin.traps
  claim every other: Int {
    other == inlet or resin.inlet_hoses.get(other) == (old resin).inlet_hoses.get(other)
  }

  // It gives resin to no cloth but its own.
  claim every cell in 0..resin.pores.size {
    cells.any(each => each == cell) or resin.cloth[cell] == (old resin).cloth[cell]
  }

  for cell in cells {
    drop = atmosphere - pressure(resin, air, cell)
    if drop <= 0 { continue }
    resin.draw(inlet, cell, full_lift(resin, cell) * drop * fluidity / (pressure_range * fresh))
  }
}

// Every cell's pressure is read before any resin moves, so that no direction is favored.
pub fn spread(edit resin: Resin, air: Air, layout: Layout, fluidity: Fluidity) {
  claim resin.drawn == old resin.drawn
  claim only_soaks(old resin, resin)
  claim resin.inlet_hoses == old resin.inlet_hoses
  claim resin.vent_hoses == old resin.vent_hoses and resin.traps == old resin.traps

  // Resin gets to a cell only from a wet one beside it.
  claim has_wet(old resin) or identical(resin, old resin)
  claim before Resin.seep(_, from, to, _) { touches(layout.grid, from, to) }

  grid = layout.grid
  was_wet = List.filled_by(grid.size(), cell => resin.is_wet(cell))
  pressures: List<Int?> = List.filled_by(grid.size(), cell => {
    if grid.has_cloth(cell) { pressure(resin, air, cell) } else { none }
  })

  for cell in 0..grid.size() {
    if not was_wet[cell] { continue }
    here = pressures[cell] else panic("a wet cell has cloth")
    grid.each_neighbor(cell, neighbor => {
      if pressures[neighbor] is some(there) and there < here {
        // The thinner cell limits the opening between the two. The thicker one is packed tighter,
        // so 21 mm of cloth is half as permeable as 1 mm.
        opening = min(full_lift(resin, cell), full_lift(resin, neighbor))
        packing = 19 + Int(max(grid.thickness[cell], grid.thickness[neighbor]))
        amount = opening * (here - there) * fluidity * 20
          / (neighbor_share * pressure_range * fresh * packing)
        resin.seep(cell, neighbor, amount)
      }
    })
  }
}

// An open vent draws off resin once all of its cells are wet. Until then its membrane passes only
// air.
pub fn drain(edit resin: Resin, vent: Int, cells: [Size], fluidity: Fluidity) {
  claim identical(resin, old resin) or every cell in cells { wet_at(old resin, cell) }
  claim only_soaks(old resin, resin)
  claim resin.drawn == old resin.drawn and resin.inlet_hoses == old resin.inlet_hoses
  claim every other: Int {
    other == vent
      or (resin.vent_hoses.get(other) == (old resin).vent_hoses.get(other)
        and resin.traps.get(other) == (old resin).traps.get(other))
  }

  if not resin.are_all_wet(cells) { return }
  for cell in cells {
    resin.bleed(cell, vent, resin.surplus(cell) * fluidity / (vent_share * fresh))
  }
}
