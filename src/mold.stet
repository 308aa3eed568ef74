// One mold, and the rules for operating it. Nothing here waits or reads a clock.
part control

import ./air { Air, LeakRate, Pocket }
import ./flow { Fluidity }
import ./grid { is_cloth, touches }
import ./layout { Inlet, Layout, Vent }
import ./leak_test { LeakTest }
import ./refusal { Refusal }
import ./regions { are_dry_regions }
import ./resin { Resin, all_wet, any_wet, dry_at, has_dry, has_wet, only_soaks, wet_at }

pub type Mold {
  pub readonly layout: Frozen<Layout>,
  pub readonly time: Int = 0,  // Simulated seconds since the mold was created.
  pub readonly mode: Mode = :manual,
  pub readonly leak_test: LeakTest = :untested,
  pub readonly resin_age: Size? = none,  // The resin is mixed when the first inlet opens.
  pub readonly inlet_is_open: List<Bool>,
  pub readonly vent_is_open: List<Bool>,
  pub readonly arrivals: List<Int?>,  // When resin reached each sensor.
  pub readonly resin: Resin,
  pub readonly air: Air,
}
  // No inlet is open, and not a drop has been drawn, unless the leak test has passed.
  claim if @resin_age is not none { @leak_test is :passed(_) }
  claim if @resin_age is none {
    @resin.drawn == 0 and every is_open in @inlet_is_open { not is_open }
  }
  claim if @resin_age is none {
    every amount in @resin.cloth { amount == 0 }
  }

  // The claims on a pass end once the resin is mixed, and only the opening of an inlet mixes it.
  claim every pub method {
    if old @resin_age is none and @resin_age is some(age) {
      @inlet_is_open.has(true) and age == @time - old @time
    }
  }

  // A pass is true of the bag as it is now. Until the infusion begins, the leaks in each piece of
  // cloth add up to at most 100 Pa a minute, however the vents were worked.
  claim if @resin_age is none and @leak_test is :passed(_) { is_tight(@air) }

  // Its loss takes in all that they let in during the test's seven minutes.
  claim if @resin_age is none and @leak_test is :passed(loss) {
    loss <= 1_000
      and every cells in @air.regions() { 7 * air.total_leak(@air.leaks, cells) <= loss }
  }

  // That follows from these: no pocket is below a full vacuum, and a test's leaks build up in it.
  // The whole argument is in air_leak_proof.stet.
  claim if @resin_age is none { @air.shows_leaks(0) }
  claim if @leak_test is :running(seconds) { 0 <= seconds < 420 and @air.shows_leaks(seconds) }

  // So a claim about each of these lists is about every valve.
  claim @inlet_is_open.size == @layout.inlets.size and @vent_is_open.size == @layout.vents.size

  // Resin can wet just the cells that have cloth.
  claim @resin.pores.size == @layout.grid.size()
  claim every cell, thickness in @layout.grid.thickness {
    (@resin.pores[cell] > 0) == (thickness > 0)
  }

  // A hose holds half a liter for each of its cells.
  claim @resin.inlet_capacities == @layout.inlets.map(inlet => 500_000 * inlet.cells.size)
  claim @resin.vent_capacities == @layout.vents.map(vent => 500_000 * vent.cells.size)

  // A vacuum line's hose and trap are empty unless all of the cloth under it is wet.
  claim membranes_hold(@layout.vents, @resin)

  // The pockets of air are just the regions of dry cloth.
  claim are_dry_regions(@layout.grid, @resin, @air.regions())
  claim @air.fills_room(@resin)

  // Automatic control is never in charge of an infusion that it can't carry on.
  claim if @mode is :auto { not stalls(self) }

  // Wet cloth stays wet.
  claim every pub method { only_soaks(old @resin, @resin) }

  // So that a new command can't go around the claims on `tick` and `set_valve`, no other method
  // moves air, moves or ages resin, works a valve or passes a test. The mode and the bag have one
  // method each.
  claim every pub method { identical(@layout, old @layout) }
  claim every pub method except [tick] { identical(@resin, old @resin) and @time == old @time }
  claim every pub method except [tick] {
    if @leak_test is :passed(_) { @leak_test == old @leak_test }
  }
  claim every pub method except [tick] {
    if old @resin_age is not none { @resin_age == old @resin_age }
  }
  claim every pub method except [tick] { identical(@air.pockets, old @air.pockets) }
  claim every pub method except [set_mode] { @mode == old @mode }
  claim every pub method except [set_leak] { identical(@air.leaks, old @air.leaks) }
  claim every pub method except [tick, set_valve] {
    @inlet_is_open == old @inlet_is_open and @vent_is_open == old @vent_is_open
  }

spec fn membranes_hold(vents: [Vent], resin: Resin) -> Bool {
  every index, vent in vents {
    (resin.vent_hoses.get(index) == 0 and resin.traps.get(index) == 0) or all_wet(resin, vent.cells)
  }
}

pub fn Mold.new(take layout: Layout) -> Mold {
  resin = Resin(layout)
  Mold {
    inlet_is_open: List.filled(layout.inlets.size, false),
    vent_is_open: List.filled(layout.vents.size, true),
    arrivals: List.filled(layout.sensors.size, none),
    air: Air(layout.grid, resin),
    resin,
    layout: Frozen.of(layout),
  }
}

pub fn Mold.has_set(self) -> Bool {
  // Other claims use this function, so a slip in it would change them too.
  claim result == ((@resin_age else 0) >= @layout.gel_time)

  @resin_age is some(age) and age >= @layout.gel_time
}

pub fn Mold.is_all_wet(self) -> Bool {
  claim result == every cell in 0..@resin.pores.size { not dry_at(@resin, cell) }

  @air.pockets.is_empty()
}

pub fn Mold.dry_cell_count(self) -> Int {
  claim result == range_list(0, @resin.pores.size).count(cell => dry_at(@resin, cell))

  @air.pockets.sum(pocket => pocket.cells.size)
}

pub fn Mold.wet_cell_count(self) -> Int {
  claim result == range_list(0, @resin.pores.size).count(cell => wet_at(@resin, cell))

  @layout.grid.thickness.count(thickness => thickness > 0) - @dry_cell_count()
}

pub fn Mold.fluidity(self) -> Fluidity? { flow.fluidity(try @resin_age, @layout.gel_time) }

pub fn Mold.open_vent_cells(self) -> List<Size> {
  claim every cell: Size { result.has(cell) == has_open_vent(self, cell) }

  var cells = List<Size>()
  for index, vent in @layout.vents {
    if @vent_is_open[index] { cells.extend(vent.cells) }
  }

  cells
}

spec fn has_open_vent(mold: Mold, cell: Int) -> Bool {
  any index, vent in mold.layout.vents {
    vent.cells.any(each => each == cell) and mold.vent_is_open.get(index) == true
  }
}

// The dry regions that are cut off from every open vent.
pub fn Mold.islands(self) -> List<Pocket> {
  claim result
    == @air.pockets.filter(pocket => not pocket.cells.any(cell => has_open_vent(self, cell)))

  @air.cut_off_from(@open_vent_cells())
}

// The wet cells that touch dry cloth.
pub fn Mold.front(self) -> List<Size> {
  claim every cell: Size { result.has(cell) == is_on_front(self, cell) }

  var cells = List<Size>()
  for cell in 0..@layout.grid.size() {
    invariant every each: Size { cells.has(each) == (each < cell and is_on_front(self, each)) }

    if not @resin.is_wet(cell) { continue }
    var touches_dry = false
    @layout.grid.each_neighbor(cell, neighbor => {
      if @resin.is_dry(neighbor) { touches_dry = true }
    })

    if touches_dry { cells.push(cell) }
  }

  cells
}

spec fn is_on_front(mold: Mold, cell: Int) -> Bool {
  wet_at(mold.resin, cell) and any near in 0..mold.resin.pores.size {
    touches(mold.layout.grid, cell, near) and dry_at(mold.resin, near)
  }
}

// What a sensor in this cell reads. A newly wet cell has no surplus yet, so its own pressure starts
// from a full vacuum, but resin that's pushing air back is at no less than that air's.
pub fn Mold.sensor_pressure(self, cell: Size) -> Int {
  // It's never lower than the air in a dry cell beside it.
  claim every pocket in @air.pockets {
    if pocket.cells.any(near => touches(@layout.grid, cell, near)) {
      result >= pocket.pressure_or_zero()
    }
  }

  var highest = flow.pressure(@resin, @air, cell)
  if @air.displaced.get(cell) is some(pressure) { highest = max(highest, pressure) }
  @layout.grid.each_neighbor(cell, neighbor => {
    if @air.pressure_at(neighbor) is some(pressure) { highest = max(highest, pressure) }
  })

  highest
}

// ## What an operator does

pub fn Mold.start_leak_test(edit self) {
  // A test that's accepted starts from the beginning, whatever an earlier one found.
  claim fails == old (@resin_age is not none or @leak_test is :running(_))
  claim if succeeds { @leak_test == :running(0) }
  claim if fails { identical(self, old self) }

  if @resin_age is not none { fail Refusal.mixed }
  if @leak_test is :running(_) { fail Refusal.testing }
  @leak_test = :running(0)
}

// Punctures the bag, or with no rate, patches it. A test says nothing about a bag that has changed,
// so a mold that hasn't begun its infusion needs a new one.
pub fn Mold.set_leak(edit self, x: Int, y: Int, leak_rate: LeakRate?) {
  // Before the infusion, any change to the leaks voids the test.
  claim if @resin_age is none and @air.leaks != old @air.leaks { @leak_test is :untested }
  claim if succeeds {
    every cell: Int {
      @air.leaks.get(cell)
        == if cell == y * @layout.grid.width + x { leak_rate } else { (old @air).leaks.get(cell) }
    }
  }

  claim succeeds == (is_cloth(@layout.grid, x, y) and not @has_set())
  claim if fails { identical(self, old self) }

  cell = @layout.grid.cloth_at(x, y)
  if @has_set() { fail Refusal.set }
  if @air.leaks.get(cell) == leak_rate { return }

  @air.set_leak(cell, leak_rate)
  if @resin_age is none { @leak_test = :untested }
}

pub fn Mold.set_valve(edit self, name: Str, is_open: Bool) {
  // An operator can't overrule automatic control.
  claim if old @mode is :auto { fails and identical(self, old self) }
  claim if old @has_set() { fails }
  claim if fails { identical(self, old self) }

  // It works the valve of that name and no other.
  claim if succeeds {
    if @layout.inlets.find_where(inlet => inlet.name == name) is some(index) {
      @inlet_is_open == (old @inlet_is_open).with_item_at(index, is_open)
        and identical(@vent_is_open, old @vent_is_open)
    } else {
      @layout.vents.find_where(vent => vent.name == name) is some(index)
        and @vent_is_open == (old @vent_is_open).with_item_at(index, is_open)
        and identical(@inlet_is_open, old @inlet_is_open)
    }
  }

  // In manual mode, until the resin sets, all that's refused is opening an inlet without a pass.
  claim if old (@mode is :manual and not @has_set()) {
    succeeds
      == if @layout.inlets.any(inlet => inlet.name == name) {
        not is_open or @leak_test is :passed(_)
      } else {
        @layout.vents.any(vent => vent.name == name)
      }
  }

  if @has_set() { fail Refusal.set }
  if @mode is :auto { fail Refusal.automatic }
  match @layout.valve(name) {
    :inlet(inlet) => {
      if is_open and @leak_test is not :passed(_) { fail Refusal.untested }
      @set_inlet(inlet, is_open)
    }
    :vent(vent) => @vent_is_open[vent] = is_open
  }
}

fn Mold.set_inlet(edit self, inlet: Int, is_open: Bool) {
  proved require if is_open { @leak_test is :passed(_) }

  if is_open and @resin_age is none { @resin_age = 0 }
  @inlet_is_open[inlet] = is_open
}

// ## The passing of time

// Simulates one second. Once the resin has set, only the clock moves.
pub fn Mold.tick(edit self) {
  // The resin ages with the clock until it sets.
  claim @time == old @time + 1
  claim if old @resin_age is some(age) {
    @resin_age == if old @has_set() { age } else { age + 1 }
  }

  // No resin moves once it has set, and none is drawn while every inlet is closed.
  claim if old @has_set() { identical(@resin, old @resin) }
  claim if not @inlet_is_open.has(true) { @resin.drawn == old @resin.drawn }

  // A test runs for 420 seconds, and then passes just if all of the bag is tight and under vacuum.
  claim if old @leak_test is :running(seconds) and seconds < 419 {
    @leak_test == :running(seconds + 1)
  }

  claim if old @leak_test is not :passed(_) {
    (@leak_test is :passed(_))
      == (old @leak_test == :running(419) and is_under_vacuum(@air) and is_tight(@air))
  }

  // A closed valve passes nothing, whatever the others are doing.
  claim closed_valves_passed_nothing(old @resin, self)

  // A cut-off region keeps its air, and gains all that its leaks let in, whatever resin does.
  claim if not old @has_set() {
    every was in old @air.pockets {
      if not was.cells.any(cell => has_open_vent(self, cell)) {
        @air.holds(was.air_after_leak(air.total_leak(@air.leaks, was.cells)), was.cells, @resin)
      }
    }
  }

  // Only automatic control moves a valve, and it keeps its rules, which are in control.stet.
  claim if old (@mode is :auto and not @has_set()) {
    keeps_control_rules(old self, @inlet_is_open, @vent_is_open)
  } else {
    @inlet_is_open == old @inlet_is_open and @vent_is_open == old @vent_is_open
  }

  if @mode is :auto and not @has_set() { @run_control() }
  @time += 1
  if @has_set() { return }

  pumped_cells = if @leak_test.is_holding() { [] } else { @open_vent_cells() }
  @air.exchange(pumped_cells)

  // Each cut-off region now has its leaks' air, and `move_resin` claims that it keeps what it has.
  prove every index, was in old @air.pockets {
    if not was.cells.any(cell => has_open_vent(self, cell)) {
      @air.pockets[index].cells == was.cells
        and @air.holds(was.air_after_leak(air.total_leak(@air.leaks, was.cells)), was.cells, @resin)
    }
  }

  @advance_leak_test()
  @move_resin()
  @record_arrivals()
}

spec fn closed_valves_passed_nothing(was: Resin, mold: Mold) -> Bool {
  now = mold.resin
  (every inlet, is_open in mold.inlet_is_open {
    is_open or now.inlet_hoses.get(inlet) == was.inlet_hoses.get(inlet)
  })
    and every vent, is_open in mold.vent_is_open {
      is_open
        or (now.vent_hoses.get(vent) == was.vent_hoses.get(vent)
          and now.traps.get(vent) == was.traps.get(vent))
    }
}

spec fn is_under_vacuum(air: Air) -> Bool {
  every pocket in air.pockets { pocket.pressure_or_zero() <= 11_000 }
}

spec fn is_tight(bag: Air) -> Bool {
  every cells in bag.regions() { air.total_leak(bag.leaks, cells) <= 100 }
}

fn Mold.advance_leak_test(edit self) {
  proved require if @leak_test is :running(seconds) { @air.shows_leaks(seconds + 1) }
  claim identical(self, Mold { ..old self, leak_test: @leak_test })
  claim match old @leak_test {
    :running(419) => (@leak_test is :passed(_)) == (is_under_vacuum(@air) and is_tight(@air))
    :running(seconds) => @leak_test == :running(seconds + 1)
    else => @leak_test == old @leak_test
  }

  :running(seconds) = @leak_test else return
  pressure = @air.highest_pressure() else panic("a test is only run on dry cloth")
  @leak_test = leak_test.after_second(seconds, pressure, @air.highest_leak_rate())
  prove if @leak_test is :passed(_) {
    every cells in @air.regions() {
      7 * air.total_leak(@air.leaks, cells) <= pressure - air.full_vacuum
    }
  } by {
    air.leaks_are_small(@air, pressure - air.full_vacuum)
  }
}

fn Mold.move_resin(edit self) {
  // So under automatic control, the first cloth to be wetted is under the first inlet.
  proved require if @mode is :auto and not has_wet(@resin) {
    every inlet in 1..@inlet_is_open.size { not @inlet_is_open[inlet] }
  }

  // These keep the proofs of `tick` short.
  claim if old @resin_age is some(age) { @resin_age == age + 1 } else { identical(self, old self) }
  claim identical(self, Mold { ..old self, resin: @resin, air: @air, resin_age: @resin_age })
  claim identical(@air.leaks, old @air.leaks) and only_soaks(old @resin, @resin)
  claim if not @inlet_is_open.has(true) { @resin.drawn == old @resin.drawn }
  claim closed_valves_passed_nothing(old @resin, self)
  claim if old @resin_age is not none { @air.keeps_air_of(old @air, @resin) }

  // A full hose doesn't show what goes through it, so these are about each call. Resin enters only
  // at an open inlet's own cells, and leaves only at an open vent's.
  claim before Resin.draw(_, inlet, cell, _) {
    (old @inlet_is_open).get(inlet) == true
      and (old @layout).inlets[inlet].cells.any(each => each == cell)
  }

  claim before Resin.bleed(_, cell, vent, _) {
    (old @vent_is_open).get(vent) == true
      and (old @layout).vents[vent].cells.any(each => each == cell)
  }

  age = @resin_age else return
  fluidity = flow.fluidity(age, @layout.gel_time)
  spec is_starting = @mode is :auto and not has_wet(@resin)
  for index, inlet in @layout.inlets {
    invariant if is_starting {
      every cell in 0..@resin.pores.size {
        if wet_at(@resin, cell) { @layout.inlets[0].cells.any(each => each == cell) }
      }
    }

    if @inlet_is_open[index] { flow.feed(edit @resin, @air, index, inlet.cells, fluidity) }
  }

  spec fed = @resin
  flow.spread(edit @resin, @air, @layout, fluidity)
  for index, vent in @layout.vents {
    invariant only_soaks(old @resin, @resin) and only_soaks(fed, @resin)
    invariant has_wet(fed) or identical(@resin, fed)

    if @vent_is_open[index] { flow.drain(edit @resin, index, vent.cells, fluidity) }
  }

  @air.make_way(@layout.grid, @resin)
  @resin_age = age + 1

  // No stall begins here: resin starts under the first inlet, and an inlet that's due stays due.
  prove if is_starting and has_wet(fed) { any_wet(fed, @layout.inlets[0].cells) }
  prove if is_starting and has_wet(@resin) { is_due(@layout, @resin, 0) }
  proof stays_due(@layout, old @resin, @resin)
}

fn Mold.record_arrivals(edit self) {
  claim identical(self, Mold { ..old self, arrivals: @arrivals })

  for index, sensor in @layout.sensors {
    if @arrivals[index] is none and @resin.is_wet(sensor.cell) { @arrivals[index] = @time }
  }
}
