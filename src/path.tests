fn path_of(points: [(Int, Int)]) -> List<(Int, Int)> {
  var visited = List<(Int, Int)>()
  walk(points.map(((x, y)) => Point { x, y }), point => visited.push((point.x, point.y)))
  visited
}

test "a tie goes to the smaller coordinate, whichever way the leg runs" {
  expect path_of([(0, 0), (4, 2)]) == [(0, 0), (1, 0), (2, 1), (3, 1), (4, 2)]
  expect path_of([(4, 2), (0, 0)]) == [(4, 2), (3, 1), (2, 1), (1, 0), (0, 0)]
  expect path_of([(1, 0), (0, 2)]) == [(1, 0), (0, 1), (0, 2)]
}

test "legs are joined end to end, and one with no length adds nothing" {
  expect path_of([(3, 1)]) == [(3, 1)]
  expect path_of([(0, 0), (0, 0), (2, 0), (2, 0), (2, 1)]) == [(0, 0), (1, 0), (2, 0), (2, 1)]
}

// Tries every coordinate, from the smallest, and keeps the first that's closest.
fn plain_nearest(from: Int, to: Int, step: Int, step_count: Int) -> Int {
  true_line = from * (step_count - step) + to * step
  var best = 0
  for each in 0..7 {
    if (each * step_count - true_line).abs() < (best * step_count - true_line).abs() { best = each }
  }

  best
}

test "every leg on a small grid takes the nearest cell at each step along its longer direction" {
  for from in 0..49 {
    for to in 0..49 {
      (x0, y0, x1, y1) = (from % 7, from / 7, to % 7, to / 7)
      count = max((x1 - x0).abs(), (y1 - y0).abs())
      if count == 0 { continue }
      expect path_of([(x0, y0), (x1, y1)]) == List.filled_by(count + 1, step => {
        (plain_nearest(x0, x1, step, count), plain_nearest(y0, y1, step, count))
      })
    }
  }
}
