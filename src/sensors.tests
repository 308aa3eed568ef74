// What a sensor reads.
import random
import server/scenarios
import /test/replies { number }
import ./client { create_tested, item, send_all, with_server }
import ./mold { Mold }
import ./plain_model { all_cells, are_neighbors, is_dry_cell }
import ./random_molds { operate_at_random, random_mold }
import ./samples { items, run_leak_test, sheet, short_strip }

test "a sensor reads no lower than the air ahead of it, as resin arrives or afterwards"
    with scenarios {
  set_time_limit(120s)
  row_count = each(1, 3)
  y = row_count / 2
  layout = "{sheet(12, row_count)}inlet a 0 0 0 {row_count - 1};vent v 11 0"
    + ";sensor s 9 {y};sensor ahead 10 {y}"
  with_server(() => {
    create_tested("m", layout)
    send_all(["close m v", "open m a"])
    for _ in 420..2_400 {
      send_all(["step m 1"])
      if item("sensors m", 1).contains(" cloth=dry ") {
        expect number(item("sensors m", 0), "pressure") >= number(item("sensors m", 1), "pressure")
      }
    }

    expect 1_860 <= number(item("sensors m", 0), "arrived") <= 1_880
  })
}

test "the last cell to be wetted reads the air that it displaced, and later falls to a vacuum"
    with scenarios {
  with_server(() => {
    create_tested("m", "{short_strip};sensor s 3 0")
    send_all(["open m a", "leak m 3 0 10000", "step m 315"])
    expect item("map m", 0) == "###."

    send_all(["step m 1"])
    expect item("sensors m", 0).ends_with(" arrived=736")
      and number(item("sensors m", 0), "pressure") > 75_000

    send_all(["close m a", "step m 1800"])
    expect number(item("sensors m", 0), "pressure") < 11_000
  })
}

test "a sensor that's wetted in the resin's last second keeps that reading" with scenarios {
  with_server(() => {
    create_tested("m", "row 10;inlet a 0 0;vent v 0 0;sensor s 0 0;gel 10")
    send_all(["open m a", "leak m 0 0 5000"])
    for seconds in [10, 100] {
      send_all(["step m {seconds}"])
      expect item("sensors m", 0) == "name=s x=0 y=0 cloth=wet pressure=91405 arrived=430"
    }
  })
}

// A wet cell's own pressure runs from a vacuum to the atmosphere's as it takes a quarter more
// resin.
fn plain_resin_pressure(mold: Mold, cell: Int) -> Int {
  pores = mold.layout.grid.thickness[cell] * 100_000
  10_000 + 90_000 * 4 * (mold.resin.cloth[cell] - pores) / pores
}

test "in whatever mold, a wet sensor reads its resin, the air beside it or the air it displaced" {
  set_time_limit(120s)
  var arrival_count = 0, held_up_count = 0
  for seed in 0..60 {
    var rng = random.new(seed)
    var mold = random_mold(edit rng, true, ["sensor s", "sensor t", "sensor u"])
    run_leak_test(edit mold)
    while not mold.has_set() and mold.time < 1_200 {
      if mold.time % 30 == 0 {
        operate_at_random(edit mold, edit rng) catch _ {}
      }

      air_before = mold.layout.sensors.map(sensor => mold.air.pressure_at(sensor.cell))
      mold.tick()
      for index, line in items(mold, :sensors) {
        cell = mold.layout.sensors[index].cell
        if is_dry_cell(mold, cell) { continue }

        own = plain_resin_pressure(mold, cell)
        beside = all_cells
          .filter(near => are_neighbors(cell, near))
          .filter_map(near => mold.air.pressure_at(near))
        least = max(own, beside.max() else own)
        if least > own { held_up_count += 1 }
        if air_before[index] is some(displaced) {
          // In that second, a pump may have taken an eighth of the air.
          is_pumped = mold.vent_is_open.has(true)
          expect number(line, "pressure")
            >= max(least, if is_pumped { displaced * 7 / 8 } else { displaced })
          arrival_count += 1
        } else {
          expect number(line, "pressure") == least
        }
      }
    }
  }

  // The runs have to get far enough to mean something.
  expect arrival_count >= 30 and held_up_count >= 100
}
