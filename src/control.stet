// Automatic control's policy: which valves it wants open, given where the resin is.
import ./layout { Layout }
import ./resin { Resin, wet_at }

// The first inlet starts the infusion, and from then on an inlet waits for resin to reach it. So
// if an operator has started somewhere else, the first inlet waits too.
pub fn wants_inlet_open(layout: Layout, resin: Resin, inlet: Int) -> Bool {
  resin.is_wet(layout.inlets[inlet].cell) or (inlet == 0 and not has_wet_cloth(resin))
}

// A vent that has begun to fill its trap only wastes resin. Closing it also lets the pressure build
// up, which squeezes out the last small pockets.
pub fn wants_vent_open(resin: Resin, vent: Int) -> Bool { resin.traps[vent] == 0 }

fn has_wet_cloth(resin: Resin) -> Bool {
  claim result == any cell in 0..resin.pores.size { wet_at(resin, cell) }

  for cell in 0..resin.cloth.size {
    if resin.is_wet(cell) { return true }
  }

  false
}
