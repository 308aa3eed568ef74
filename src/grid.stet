// The cloth's shape. Cells are numbered row by row, from 0 at the top left.
import ./refusal { Refusal }

pub const max_side = 256
pub const max_cells = 16_384

// In millimeters. A cell of thickness 0 is outside the blade.
pub type Thickness = Int where 0 <= it <= 99
pub type Side = Int where 1 <= it <= max_side

pub type Grid { pub readonly width: Side, pub readonly thickness: List<Thickness> }

pub fn Grid.new(rows: [List<Thickness>]) -> Grid {
  first = rows.first() else fail Refusal.incomplete
  if rows.any(row => row.size != first.size) { fail Refusal.ragged }
  if first.is_empty() { fail Refusal.incomplete }

  width = Side.of(first.size) else fail Refusal.too_big
  if rows.size > max_side or width * rows.size > max_cells { fail Refusal.too_big }
  Grid { width, thickness: rows.flat_map(row => row) }
}

pub fn Grid.size(self) -> Size { @thickness.size }

pub fn Grid.height(self) -> Int { @size() / @width }

pub fn Grid.has_cloth(self, cell: Int) -> Bool { @thickness[cell] > 0 }

pub spec fn is_cloth(grid: Grid, x: Int, y: Int) -> Bool {
  0 <= x < grid.width
    and 0 <= y < grid.thickness.size / grid.width
    and grid.thickness.get(y * grid.width + x) is some(1..=99)
}

// Returns the cell at a position that a client gave.
pub fn Grid.cloth_at(self, x: Int, y: Int) -> Size {
  claim succeeds == is_cloth(self, x, y)
  claim if succeeds { result % @width == x and result / @width == y }

  if not (0 <= x < @width and 0 <= y < @height()) { fail Refusal.no_cloth(none) }
  cell = y * @width + x
  if not @has_cloth(cell) { fail Refusal.no_cloth(none) }
  cell
}

pub fn Grid.position(self, cell: Int) -> (Int, Int) { (cell % @width, cell / @width) }

// Whether two cells are side by side in a row, or one is just above the other.
pub spec fn touches(grid: Grid, a: Int, b: Int) -> Bool {
  0 <= a < grid.thickness.size
    and 0 <= b < grid.thickness.size
    and ((a - b).abs() == grid.width or ((a - b).abs() == 1 and a / grid.width == b / grid.width))
}

// Visits the cells that share a side with this one. Nothing flows across a corner.
pub fn Grid.each_neighbor(self, cell: Size, visit: fn(Size)) {
  x = cell % @width
  if cell >= @width { visit(cell - @width) }
  if x > 0 { visit(cell - 1) }
  if x + 1 < @width { visit(cell + 1) }
  if cell + @width < @size() { visit(cell + @width) }
}
