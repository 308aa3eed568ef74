// Divides the dry cloth into regions. Air moves freely within a region, and can't cross wet cloth.
import ./grid { Grid }
import ./resin { Resin }

// Returns each region's cells. A region begins with its lowest cell, and they're in that order.
pub fn find_dry(grid: Grid, resin: Resin) -> List<List<Size>> {
  var unclaimed = List.filled_by(grid.size(), cell => resin.is_dry(cell))
  var regions = List<List<Size>>()
  for cell in 0..grid.size() {
    if unclaimed[cell] { regions.push(flood(grid, cell, edit unclaimed)) }
  }

  regions
}

// Takes every unclaimed cell that can be reached from `start`.
fn flood(grid: Grid, start: Size, edit unclaimed: [Bool]) -> List<Size> {
  var cells: List<Size> = [start], next = 0
  unclaimed[start] = false
  while next < cells.size {
    cell = cells[next]
    next += 1
    grid.each_neighbor(cell, neighbor => {
      if replace(edit unclaimed[neighbor], false) { cells.push(neighbor) }
    })
  }

  cells
}
