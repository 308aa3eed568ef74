// What a sensor reads.
import random
import /test/replies { number }
import ./mold { Mold }
import ./plain_model { all_cells, are_neighbors, is_dry_cell }
import ./random_molds { operate_at_random, random_mold }
import ./samples { items, run_leak_test }

// A wet cell's own pressure runs from a vacuum to the atmosphere's as it takes a quarter more
// resin.
fn plain_resin_pressure(mold: Mold, cell: Int) -> Int {
  pores = mold.layout.grid.thickness[cell] * 100_000
  10_000 + 90_000 * 4 * (mold.resin.cloth[cell] - pores) / pores
}

test "in whatever mold, a wet sensor reads its resin, the air beside it or the air it displaced" {
  set_time_limit(120s)
  var arrival_count = 0, held_up_count = 0
  for seed in 0..60 {
    var rng = random.new(seed)
    var mold = random_mold(edit rng, true, ["sensor s", "sensor t", "sensor u"])
    run_leak_test(edit mold)
    while not mold.has_set() and mold.time < 1_200 {
      if mold.time % 30 == 0 {
        operate_at_random(edit mold, edit rng) catch _ {}
      }

      air_before = mold.layout.sensors.map(sensor => mold.air.pressure_at(sensor.cells[0]))
      mold.tick()
      for index, line in items(mold, :sensors) {
        cell = mold.layout.sensors[index].cells[0]
        if is_dry_cell(mold, cell) { continue }

        own = plain_resin_pressure(mold, cell)
        beside = all_cells
          .filter(near => are_neighbors(cell, near))
          .filter_map(near => mold.air.pressure_at(near))
        least = max(own, beside.max() else own)
        if least > own { held_up_count += 1 }
        if air_before[index] is some(displaced) {
          // In that second, a pump may have taken an eighth of the air.
          is_pumped = mold.vent_is_open.has(true)
          expect number(line, "pressure")
            >= max(least, if is_pumped { displaced * 7 / 8 } else { displaced })
          arrival_count += 1
        } else {
          expect number(line, "pressure") == least
        }
      }
    }
  }

  // The runs have to get far enough to mean something.
  expect arrival_count >= 30 and held_up_count >= 100
}
