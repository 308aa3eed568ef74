import random
import server/scenarios
import /test/replies { number }
import ./client { create_tested, item, send_all, with_server }
import ./mold { Mold }
import ./plain_model { plain_islands }
import ./random_molds { height, random_mold, width }
import ./resin { hose_capacity_per_cell }
import ./samples { layout_of, mold_of, plank, run, run_leak_test, sheet }

// A strip of five cells under vacuum, whose vent is at cell 4 and whose inlet's hose is full.
fn pumped_strip() -> (Grid, Resin, Air) {
  layout = layout_of("row 1 1 1 1 1;inlet in 0 0;vent out 4 0")
  var resin = Resin(layout), air = Air(layout.grid, resin)
  resin.draw(0, 0, hose_capacity_per_cell)
  expect air.highest_pressure() == atmosphere

  exchange_for(edit air, 120, [4])
  expect air.highest_pressure() == full_vacuum
  (layout.grid, resin, air)
}

fn exchange_for(edit air: Air, seconds: Int, pumped_cells: [Size]) {
  for _ in 0..seconds { air.exchange(pumped_cells) }
}

test "leaks weaken the vacuum, and spoil it once the pump is shut off" {
  var (_, _, air) = pumped_strip()
  air.set_leak(1, 100)
  air.set_leak(2, 200)
  exchange_for(edit air, 120, [4])
  expect air.pressure_at(0) == 10_600

  exchange_for(edit air, 600, [4])
  expect air.pressure_at(0) == 11_500

  exchange_for(edit air, 60, [])
  expect air.pressure_at(0) == 11_800

  air.set_leak(2, 20_000)
  exchange_for(edit air, 600, each([], [4]))
  expect air.pressure_at(0) == atmosphere

  air.set_leak(2, none)
  exchange_for(edit air, 120, [4])
  expect air.pressure_at(0) == 10_500
}

test "a puncture spoils the vacuum no faster with the vent open than with it closed" {
  var mold = plank()
  run(edit mold, 120)
  mold.set_valve("tip", each(false, true))
  mold.set_leak(3, 3, 18_000)
  run(edit mold, 5)
  expect mold.air.highest_pressure() == 11_500
}

test "a vacuum line pumps each piece of cloth under it, and passes no air between them" {
  var mold = mold_of("row 2 0;row 0 2;inlet in 0 0;vent line 0 0 1 1")
  mold.set_leak(1, 1, 60)
  run_leak_test(edit mold)
  expect mold.leak_test == :passed(600) and mold.islands().is_empty()
  expect mold.air.pressure_at(0) == 10_000 and mold.air.pressure_at(3) == 10_600

  mold.set_valve("line", false)
  run(edit mold, 60)
  expect mold.islands().size == 2
  expect mold.air.pressure_at(0) == 10_000 and mold.air.pressure_at(3) == 10_660
}

test "a pocket that resin cuts off is out of the pump's reach" {
  var (grid, resin, air) = pumped_strip()
  resin.draw(0, 2, 100_000)
  air.make_way(grid, resin)
  expect air.cut_off_from([4]).map(pocket => pocket.cells) == [[0, 1]]
  expect air.cut_off_from([2]).size == 2
  expect air.pressure_at(2) is none

  // The wetted cell squeezed 550 mL of air into 450.
  expect air.pressure_at(0) == 12_222 and air.pressure_at(4) == 12_222
  expect air.displaced == Map.of_pairs([(2, 12_222)])

  exchange_for(edit air, 120, [4])
  expect air.pressure_at(0) == 12_222 and air.pressure_at(4) == full_vacuum
}

test "halving a sealed pocket doubles its pressure" {
  var (grid, resin, air) = pumped_strip()
  for cell in 0..5 { resin.draw(0, cell, 55_000) }
  air.make_way(grid, resin)
  expect air.highest_pressure() == 2 * full_vacuum
}

test "air that's squeezed past the atmosphere's pressure escapes" {
  var (grid, resin, air) = pumped_strip()
  for cell in 0..5 { resin.draw(0, cell, 99_999) }
  air.make_way(grid, resin)
  expect air.highest_pressure() == atmosphere
}

test "resin plugs a leak that it covers" {
  var (grid, resin, air) = pumped_strip()
  air.set_leak(0, 5_000)
  resin.draw(0, 0, 100_000)
  air.make_way(grid, resin)
  exchange_for(edit air, 120, [4])
  expect air.highest_pressure() == full_vacuum
}

test "a slow leak lets in all of its air while resin is wetting another piece of cloth"
    with scenarios {
  set_time_limit(120s)
  (rate, vent_command, pressure) =
    each((50, "close", 10_500), (20, "close", 10_200), (1, "close", 10_010), (50, "open", 10_250))
  ramp = "row{List.filled_by(99, x => " {x + 1}").join("")};"
  layout = "{ramp.repeat(20)}{sheet(99, 1, 0)}{ramp}"
    + "inlet a 0 10 98 10;vent v 0 0 98 0;vent w 0 21;sensor s 1 21"
  with_server(() => {
    create_tested("m", layout)
    send_all(["open m a"])
    send_all(["{vent_command} m w", "leak m 2 21 {rate}", "step m 600"])
    expect number(item("sensors m", 0), "pressure") == pressure
  })
}

// ## Boyle's law

fn plain_room(mold: Mold, cells: [Int]) -> F64 {
  F64(cells.sum(cell => {
    pores = mold.layout.grid.thickness[cell] * 100_000
    max(pores - mold.resin.cloth[cell], 0) + pores / 10
  }))
}

// The model keeps an unrounded pressure for each cell, which only its own region can change.
test "in whatever sealed mold, each region's pressure follows its leaks and Boyle's law" {
  set_time_limit(120s)
  var division_count = 0
  for seed in 0..40 {
    var rng = random.new(seed), mold = random_mold(edit rng, true)
    run_leak_test(edit mold)
    if mold.leak_test is not :passed(_) { continue }

    for valve in 0..5 { mold.set_valve("v{valve}", valve <= seed % 3) }
    for rate in [1, 7, 50, 5_000][..rng.below(5)] {
      mold.set_leak(rng.below(width), rng.below(height), rate) catch :no_cloth(_) {}
    }

    var regions = plain_islands(mold), pressures = List.filled(width * height, 10_000.0)
    while not mold.has_set() and mold.time < 1_500 {
      rooms = regions.map(cells => plain_room(mold, cells))
      mold.tick()
      for index, cells in regions {
        rate = cells.sum(cell => Int(mold.air.leaks.get(cell) else 0))
        squeezed = (pressures[cells[0]] + F64(rate) / 60.0) * rooms[index] / plain_room(mold, cells)
        for cell in cells { pressures[cell] = min(squeezed, 100_000.0) }
      }

      if regions.sum(cells => cells.size) != mold.dry_cell_count() {
        if plain_islands(mold).size > regions.size { division_count += 1 }
        regions = plain_islands(mold)
      }

      // A reading is rounded down.
      for index, island in mold.islands() {
        expect -0.1 < pressures[regions[index][0]] - F64(island.pressure()) < 1.1
      }
    }
  }

  // Resin has to have cut regions in two.
  expect division_count >= 15
}
