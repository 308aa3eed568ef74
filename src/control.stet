// Automatic control: how it's put in charge, what it does each second, and the rules that it keeps.
part of mold

pub type Mode = manual | auto

// ## Handing over

pub fn Mold.set_mode(edit self, mode: Mode) {
  claim fails == (mode is :auto and stalls(old self))
  claim if succeeds {
    identical(self, Mold { ..old self, mode })
  } else {
    identical(self, old self)
  }

  if mode is :auto and @would_stall() { fail Refusal.would_stall }
  @mode = mode
}

// Whether there's still cloth to wet, and automatic control would hold no inlet open to wet it.
fn Mold.would_stall(self) -> Bool {
  claim result == stalls(self)

  if @has_set() or @is_all_wet() { return false }
  for inlet in 0..@layout.inlets.size {
    if wants_inlet_open(@layout, @resin, inlet) { return false }
  }

  true
}

// ## The policy

// Starts the leak test if the bag needs one, and sets every valve for the coming second.
fn Mold.run_control(edit self) {
  proved require not @has_set() and @mode is :auto
  claim keeps_control_rules(old self, @inlet_is_open, @vent_is_open)

  // These keep the proofs of `tick` short.
  claim if @resin_age != old @resin_age {
    old @resin_age is none and @resin_age == 0 and @inlet_is_open.has(true)
  }

  claim @leak_test == if old @leak_test is :untested { :running(0) } else { old @leak_test }
  claim has_wet(@resin) or every inlet in 1..@inlet_is_open.size { not @inlet_is_open[inlet] }

  // A failed test is left for an operator, since another would fail too until the bag is patched.
  if @leak_test is :untested { @leak_test = :running(0) }

  for vent in 0..@vent_is_open.size {
    invariant every done in 0..vent {
      @vent_is_open[done] == (has_dry(@resin) and @resin.traps.get(done) == 0)
    }

    @vent_is_open[vent] = not @is_all_wet() and wants_vent_open(@resin, vent)
  }

  may_feed = @leak_test is :passed(_) and not @is_all_wet()
  for inlet in 0..@inlet_is_open.size {
    invariant every done in 0..inlet {
      @inlet_is_open[done] == (may_feed and may_be_open(@layout, @resin, done))
    }

    @set_inlet(inlet, may_feed and wants_inlet_open(@layout, @resin, inlet))
  }
}

// A later inlet waits for resin to reach all of its cells, and its sensor too if it has a cue. The
// first starts the infusion, and wets its own cells unevenly, so one of them is enough. If an
// operator has started somewhere else, it waits for that one.
fn wants_inlet_open(layout: Layout, resin: Resin, inlet: Int) -> Bool {
  claim result == may_be_open(layout, resin, inlet)

  Inlet { cells, cue, .. } = layout.inlets[inlet]
  if cue is some(sensor) and not resin.is_wet(layout.sensors[sensor].cell) { return false }
  if inlet > 0 { return resin.are_all_wet(cells) }
  cells.any(cell => resin.is_wet(cell)) or not has_wet_cloth(resin)
}

// A vent that has begun to fill its trap only wastes resin. Closing it also lets the pressure build
// up, which squeezes out the last small pockets.
fn wants_vent_open(resin: Resin, vent: Int) -> Bool { resin.traps[vent] == 0 }

fn has_wet_cloth(resin: Resin) -> Bool {
  claim result == has_wet(resin)

  for cell in 0..resin.cloth.size {
    if resin.is_wet(cell) { return true }
  }

  false
}

// ## The rules
//
// They're written apart from the policy, so that one slip can't change both.

// `Mold.tick` claims this of each second that automatic control runs. `was` is the mold before that
// second, and the lists say which valves are open after it.
spec fn keeps_control_rules(was: Mold, inlet_is_open: [Bool], vent_is_open: [Bool]) -> Bool {
  opaque

  stays_behind_front(was, inlet_is_open)
    and if has_dry(was.resin) {
      keeps_feeding(was, inlet_is_open) and vents_follow_traps(was, vent_is_open)
    } else {
      not inlet_is_open.has(true) and not vent_is_open.has(true)
    }
}

// It opens no inlet ahead of the resin, and leaves none open there, even one that an operator
// opened.
spec fn stays_behind_front(was: Mold, inlet_is_open: [Bool]) -> Bool {
  every inlet, is_open in inlet_is_open {
    if is_open { may_be_open(was.layout, was.resin, inlet) }
  }
}

// After a pass, it holds open every inlet that's due. It starts the infusion at the first, and from
// then on it always leaves one open.
spec fn keeps_feeding(was: Mold, inlet_is_open: [Bool]) -> Bool {
  if was.leak_test is not :passed(_) { return true }
  (every inlet, is_open in inlet_is_open { is_open or not is_due(was.layout, was.resin, inlet) })
    and if was.resin_age is none { inlet_is_open.first() == true } else { inlet_is_open.has(true) }
}

// It holds open just the vents whose traps are empty.
spec fn vents_follow_traps(was: Mold, vent_is_open: [Bool]) -> Bool {
  every vent, is_open in vent_is_open { is_open == (was.resin.traps.get(vent) == 0) }
}

// An inlet may be open once it's due, and the first also while no cloth is wet.
spec fn may_be_open(layout: Layout, resin: Resin, inlet: Int) -> Bool {
  is_due(layout, resin, inlet) or (inlet == 0 and not has_wet(resin))
}

// The first inlet is due once resin has reached any of its cells. A later one is due once it has
// reached all of them, and the inlet's sensor too if it has a cue.
spec fn is_due(layout: Layout, resin: Resin, inlet: Int) -> Bool {
  Inlet { cells, cue, .. } = layout.inlets.get(inlet) else return false
  if inlet == 0 {
    any_wet(resin, cells)
  } else {
    all_wet(resin, cells) and if cue is some(sensor) { wet_at(resin, layout.sensors[sensor].cell) }
  }
}

// Whether an infusion is partway through, with no inlet that automatic control may hold open.
spec fn stalls(mold: Mold) -> Bool {
  (mold.resin_age else 0) < mold.layout.gel_time
    and has_wet(mold.resin)
    and has_dry(mold.resin)
    and not has_due_inlet(mold.layout, mold.resin)
}

spec fn has_due_inlet(layout: Layout, resin: Resin) -> Bool {
  any inlet in 0..layout.inlets.size { is_due(layout, resin, inlet) }
}

// Wet cloth stays wet, so an inlet that's due stays due, and resin's moving can't begin a stall.
proof fn stays_due(layout: Layout, was: Resin, now: Resin) {
  require only_soaks(was, now)
  claim if has_due_inlet(layout, was) { has_due_inlet(layout, now) }
}
