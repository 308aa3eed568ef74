// Random molds and operators, for the tests that try a rule on whatever is done to whatever mold.
// Each mold has the inlets v0, v1 and v2, and the vents v3 and v4.
import random
import ./mold { Mold }
import ./path { Point }
import ./samples { mold_of }

pub const width = 6
pub const height = 4

// Uneven cloth with a few holes, and fittings anywhere, even on the same cells.
pub fn random_mold(
  edit rng: random.Rng,
  has_lines: Bool,
  sensors: [Str] = ["sensor s"],
  cues: Str = "",
) -> Mold {
  var cloth = List.filled_by(width * height, _ => [0, 1, 1, 2, 4, 4, 9, 99][rng.below(8)])
  var text = "gel {[1, 200, 5_000, 5_000][rng.below(4)]};{cues}"
  for fitting in ["inlet v0", "inlet v1", "inlet v2", "vent v3", "vent v4"] + sensors {
    count = if has_lines and not sensors.has(fitting) { 1 + rng.below(3) } else { 1 }
    points = List.filled_by(count, _ => Point { x: rng.below(width), y: rng.below(height) })
    path.walk(points, point => {
      cell = point.y * width + point.x
      cloth[cell] = max(cloth[cell], 1)
    })

    text.add(";{fitting} {points.map(point => "{point.x} {point.y}").join(" ")}")
  }

  for row in cloth.chunks(width) { text.add(";row {row.map(each => "{each}").join(" ")}") }
  mold_of(text)
}

pub fn operate_at_random(edit mold: Mold, edit rng: random.Rng) {
  (x, y) = (rng.below(width), rng.below(height))
  match rng.below(12) {
    0 | 1 => mold.start_leak_test()
    2 => mold.set_leak(x, y, if rng.below(3) == 0 { 20_000 } else { 30 })
    3 => mold.set_leak(x, y, none)
    4 | 5 => mold.set_mode(:auto)
    6 => mold.set_mode(:manual)
    else => mold.set_valve("v{rng.below(5)}", rng.below(4) > 0)
  }
}
