// One mold, and the rules for operating it. Nothing here waits or reads a clock.
import ./air { Air, LeakRate }
import ./layout { Layout }
import ./leak_test { LeakTest }
import ./refusal { Refusal }
import ./resin { Resin }

pub type Mold {
  pub readonly layout: Frozen<Layout>,
  pub readonly time: Int = 0,  // Simulated seconds since the mold was created.
  pub readonly leak_test: LeakTest = :untested,
  pub readonly resin: Resin,
  pub readonly air: Air,
}

pub fn Mold.new(take layout: Layout) -> Mold {
  resin = Resin(layout)
  Mold { air: Air(layout.grid, resin), resin, layout: Frozen.of(layout) }
}

pub fn Mold.open_vent_cells(self) -> List<Size> { @layout.vents.map(vent => vent.cell) }

// ## What an operator does

pub fn Mold.start_leak_test(edit self) {
  if @leak_test is :running(_) { fail Refusal.testing }
  @leak_test = :running(0)
}

// Punctures the bag, or with no rate, patches it. A test says nothing about a bag that has changed.
pub fn Mold.set_leak(edit self, x: Int, y: Int, leak_rate: LeakRate?) {
  cell = @layout.grid.cloth_at(x, y)
  if @air.leaks.get(cell) == leak_rate { return }

  @air.set_leak(cell, leak_rate)
  @leak_test = :untested
}

// ## The passing of time

// Simulates one second.
pub fn Mold.tick(edit self) {
  @time += 1
  pumped_cells = if @leak_test.is_holding() { [] } else { @open_vent_cells() }
  @air.exchange(pumped_cells)

  if @leak_test is :running(seconds) {
    pressure = @air.highest_pressure() else panic("a test is only run on dry cloth")
    @leak_test = leak_test.after_second(seconds, pressure)
  }
}
