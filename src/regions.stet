// Divides the dry cloth into regions. Air moves freely within a region, and can't cross wet cloth.
import ./grid { Grid, touches }
import ./resin { Resin, dry_at, only_soaks, wet_at }

// Each cell touches an earlier one, so air can get from any of them to any other.
pub spec fn is_connected(grid: Grid, cells: [Size]) -> Bool {
  cells.size > 0 and every i in 1..cells.size {
    any j in 0..i { touches(grid, cells[j], cells[i]) }
  }
}

spec fn are_apart(grid: Grid, first: [Size], second: [Size]) -> Bool {
  every a in first {
    every b in second { a != b and not touches(grid, a, b) }
  }
}

// The regions hold every dry cell once, and nothing else. Each is in one piece, and is apart from
// all the others.
pub spec fn are_dry_regions(grid: Grid, resin: Resin, regions: [List<Size>]) -> Bool {
  opaque

  (every region in regions {
    every cell in region { dry_at(resin, cell) }
  })
    and (every cell in 0..grid.size() {
      if dry_at(resin, cell) {
        any region in regions { region.has(cell) }
      }
    })
    and regions.sum(region => region.size)
      == range_list(0, grid.size()).count(cell => dry_at(resin, cell))
    and (every region in regions { is_connected(grid, region) })
    and (every j in 0..regions.size {
      every i in 0..j { are_apart(grid, regions[i], regions[j]) }
    })
}

// The regions are as they were for as long as none of their cells has been wetted.
pub proof fn still_dry(grid: Grid, was: Resin, now: Resin, regions: [List<Size>]) {
  require are_dry_regions(grid, was, regions), only_soaks(was, now), was.pores.size == grid.size()
  require every region in regions {
    every cell in region { not wet_at(now, cell) }
  }

  claim are_dry_regions(grid, now, regions)

  count_same(range_list(0, grid.size()), cell => dry_at(was, cell), cell => dry_at(now, cell))
}

// Returns each region's cells. A region begins with its lowest cell, and they're in that order.
pub fn find_dry(grid: Grid, resin: Resin) -> List<List<Size>> {
  proved require resin.pores.size == grid.size()
  claim are_dry_regions(grid, resin, result)

  var unclaimed = List.filled_by(grid.size(), cell => resin.is_dry(cell))
  var regions = List<List<Size>>()
  spec dry_count = unclaimed.count(is_left => is_left)
  for cell in 0..grid.size() {
    invariant every done in 0..cell { not unclaimed[done] }
    invariant every each in 0..grid.size() {
      if unclaimed[each] { dry_at(resin, each) }
    }

    invariant every each in 0..grid.size() {
      if dry_at(resin, each) and not unclaimed[each] {
        any region in regions { region.has(each) }
      }
    }

    invariant every region in regions {
      every each in region { dry_at(resin, each) }
    }

    invariant every region in regions { is_connected(grid, region) }
    invariant every region in regions { is_exhausted(grid, region, unclaimed) }
    invariant every j in 0..regions.size {
      every i in 0..j { are_apart(grid, regions[i], regions[j]) }
    }

    invariant regions.sum(region => region.size) + unclaimed.count(is_left => is_left) == dry_count

    if unclaimed[cell] { regions.push(flood(grid, cell, edit unclaimed)) }
  }

  regions
}

// None of these cells is unclaimed, and nor is any that touches one.
spec fn is_exhausted(grid: Grid, cells: [Size], unclaimed: [Bool]) -> Bool {
  every cell in cells {
    every near in 0..unclaimed.size {
      if near == cell or touches(grid, cell, near) { not unclaimed[near] }
    }
  }
}

// These cells, and no others, were taken from the unclaimed ones.
spec fn were_taken(cells: [Size], was: [Bool], now: [Bool]) -> Bool {
  now.size == was.size
    and (every cell in cells { cell < was.size and was[cell] and not now[cell] })
    and (every cell in 0..was.size { now[cell] == was[cell] or cells.has(cell) })
    and cells.size + now.count(is_left => is_left) == was.count(is_left => is_left)
}

// Takes every unclaimed cell that can be reached from `start`.
fn flood(grid: Grid, start: Size, edit unclaimed: [Bool]) -> List<Size> {
  proved require unclaimed.size == grid.size() and unclaimed.get(start) == true
  claim is_connected(grid, result) and result[0] == start
  claim were_taken(result, old unclaimed, unclaimed)
  claim is_exhausted(grid, result, unclaimed)

  var cells: List<Size> = [start], next = 0
  unclaimed[start] = false
  while next < cells.size {
    invariant were_taken(cells, old unclaimed, unclaimed)

    // The cells before `next` have had all of their neighbors taken.
    invariant is_exhausted(grid, cells[..next], unclaimed)

    cell = cells[next]
    next += 1
    grid.each_neighbor(cell, neighbor => {
      if replace(edit unclaimed[neighbor], false) { cells.push(neighbor) }
    })
  }

  cells
}
