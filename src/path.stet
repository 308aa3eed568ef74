// The path of a line, whose points are joined by straight legs.

pub data Point { x: Int, y: Int }

// Visits the first point, and then each step of each leg. A cell that's passed again is visited
// again.
pub fn walk<E>(points: [Point], visit: fn(Point) fails E) {
  visit(points[0])
  for leg in 1..points.size {
    from = points[leg - 1]
    to = points[leg]
    step_count = max((to.x - from.x).abs(), (to.y - from.y).abs())
    for step in 1..=step_count {
      visit(Point {
        x: nearest(from.x, to.x, step, step_count),
        y: nearest(from.y, to.y, step, step_count),
      })
    }
  }
}

// One coordinate, after this many of a leg's steps.
fn nearest(from: Int, to: Int, step: Int, step_count: Int) -> Int {
  require step_count > 0

  // It's at most half a cell below the true line, and less than half a cell above it.
  claim -step_count <= 2 * ((result - from) * step_count - (to - from) * step) < step_count

  from + (2 * (to - from) * step - step_count).ceil_div(2 * step_count)
}
