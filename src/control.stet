// Automatic control's policy: which valves it wants open, given where the resin is.
import ./layout { Inlet, Layout }
import ./resin { Resin, has_wet }

// A later inlet waits for resin to reach all of its cells, and its sensor too if it has a cue. The
// first starts the infusion, and wets its own cells unevenly, so one of them is enough. If an
// operator has started somewhere else, it waits for that one.
pub fn wants_inlet_open(layout: Layout, resin: Resin, inlet: Int) -> Bool {
  Inlet { cells, cue, .. } = layout.inlets[inlet]
  if cue is some(sensor) and not resin.is_wet(layout.sensors[sensor].cell) { return false }
  if inlet > 0 { return resin.are_all_wet(cells) }
  cells.any(cell => resin.is_wet(cell)) or not has_wet_cloth(resin)
}

pub fn wants_any_inlet_open(layout: Layout, resin: Resin) -> Bool {
  for inlet in 0..layout.inlets.size {
    if wants_inlet_open(layout, resin, inlet) { return true }
  }

  false
}

// A vent that has begun to fill its trap only wastes resin. Closing it also lets the pressure build
// up, which squeezes out the last small pockets.
pub fn wants_vent_open(resin: Resin, vent: Int) -> Bool { resin.traps[vent] == 0 }

fn has_wet_cloth(resin: Resin) -> Bool {
  claim result == has_wet(resin)

  for cell in 0..resin.cloth.size {
    if resin.is_wet(cell) { return true }
  }

  false
}
