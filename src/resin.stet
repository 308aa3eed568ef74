// Where all of a mold's resin is, in whole microliters. The methods here are the only ways to move
// it, so the flow model can choose any amounts without making or losing a drop.
import ./layout { Layout }

const pores_per_millimeter = 100_000  // A cell is half a meter square, and cloth is 40% air.
pub const hose_capacity_per_cell = 500_000

pub type Resin {
  pub readonly pores: List<Size>,             // How much it takes to wet each cell.
  pub readonly inlet_capacities: List<Size>,  // How much it takes to fill each hose.
  pub readonly vent_capacities: List<Size>,
  pub readonly drawn: Int = 0,
  pub readonly cloth: List<Int>,
  pub readonly inlet_hoses: List<Int>,
  pub readonly vent_hoses: List<Int>,
  pub readonly traps: List<Int>,  // Each vent's hose overflows into its own trap.
}
  // Resin drawn equals the resin in the cloth, hoses and traps.
  claim @drawn == @cloth.sum() + @inlet_hoses.sum() + @vent_hoses.sum() + @traps.sum()

  // No place balances the books by holding less than nothing, or more than fits.
  claim every amount in @cloth { amount >= 0 }
  claim every amount in @traps { amount >= 0 }
  claim @inlet_hoses.size == @inlet_capacities.size and @vent_hoses.size == @vent_capacities.size
  claim every inlet, amount in @inlet_hoses { 0 <= amount <= @inlet_capacities[inlet] }
  claim every vent, amount in @vent_hoses { 0 <= amount <= @vent_capacities[vent] }

  // Wet cloth stays wet.
  claim @cloth.size == @pores.size
  claim every method { only_soaks(old self, self) }

// These two say for claims what `is_wet` and `is_dry` say for code, and are false off the grid.
pub spec fn wet_at(resin: Resin, cell: Int) -> Bool {
  0 <= cell < resin.pores.size and resin.pores[cell] > 0 and resin.cloth[cell] >= resin.pores[cell]
}

pub spec fn dry_at(resin: Resin, cell: Int) -> Bool {
  0 <= cell < resin.pores.size and resin.cloth[cell] < resin.pores[cell]
}

pub spec fn has_wet(resin: Resin) -> Bool {
  any cell in 0..resin.pores.size { wet_at(resin, cell) }
}

pub spec fn has_dry(resin: Resin) -> Bool {
  any cell in 0..resin.pores.size { dry_at(resin, cell) }
}

pub spec fn any_wet(resin: Resin, cells: [Size]) -> Bool {
  any cell in cells { wet_at(resin, cell) }
}

pub spec fn all_wet(resin: Resin, cells: [Size]) -> Bool {
  every cell in cells { wet_at(resin, cell) }
}

// No resin has left the pores of any cell.
pub spec fn only_soaks(was: Resin, now: Resin) -> Bool {
  now.pores == was.pores
    and every cell in 0..was.pores.size { now.cloth[cell] >= min(was.cloth[cell], was.pores[cell]) }
}

pub fn Resin.new(layout: Layout) -> Resin {
  claim result.drawn == 0

  Resin {
    pores: layout.grid.thickness.map(thickness => thickness * pores_per_millimeter),
    inlet_capacities: layout.inlets.map(inlet => inlet.cells.size * hose_capacity_per_cell),
    vent_capacities: layout.vents.map(vent => vent.cells.size * hose_capacity_per_cell),
    cloth: List.filled(layout.grid.size(), 0),
    inlet_hoses: List.filled(layout.inlets.size, 0),
    vent_hoses: List.filled(layout.vents.size, 0),
    traps: List.filled(layout.vents.size, 0),
  }
}

// A cell is wet once its pores are full. One with no cloth is neither wet nor dry.
pub fn Resin.is_wet(self, cell: Int) -> Bool { 0 < @pores[cell] <= @cloth[cell] }

pub fn Resin.is_dry(self, cell: Int) -> Bool { @cloth[cell] < @pores[cell] }

pub fn Resin.are_all_wet(self, cells: [Size]) -> Bool { cells.all(cell => @is_wet(cell)) }

// What a cell holds beyond its pores, by lifting the bag. Only this can flow on, so wet cloth never
// dries out.
pub fn Resin.surplus(self, cell: Int) -> Int { max(@cloth[cell] - @pores[cell], 0) }

// Draws from the pot into an inlet's hose, and once that's full, on into the cell.
pub fn Resin.draw(edit self, inlet: Int, cell: Int, amount: Size) {
  claim @drawn == old @drawn + amount
  claim every other, held in @cloth { other == cell or held == (old @cloth)[other] }
  claim if @inlet_hoses[inlet] < @inlet_capacities[inlet] { @cloth == old @cloth }

  kept = min(amount, @inlet_capacities[inlet] - @inlet_hoses[inlet])
  @drawn += amount
  @inlet_hoses[inlet] += kept
  @cloth[cell] += amount - kept
}

// Moves as much of `wanted` as the first cell can spare.
pub fn Resin.seep(edit self, from: Int, to: Int, wanted: Size) {
  claim @drawn == old @drawn
  claim every other, held in @cloth { other == from or other == to or held == (old @cloth)[other] }

  amount = min(wanted, @surplus(from))
  @cloth[from] -= amount
  @cloth[to] += amount
}

// Moves as much of `wanted` as the cell can spare into a vent's hose, and on into its trap.
pub fn Resin.bleed(edit self, cell: Int, vent: Int, wanted: Size) {
  claim @drawn == old @drawn
  claim every other, held in @cloth { other == cell or held == (old @cloth)[other] }

  amount = min(wanted, @surplus(cell))
  kept = min(amount, @vent_capacities[vent] - @vent_hoses[vent])
  @cloth[cell] -= amount
  @vent_hoses[vent] += kept
  @traps[vent] += amount - kept
}
