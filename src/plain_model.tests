// A plain model of a random mold's cloth. It works from the resin in each cell and the cloth's
// thickness, and not from the pockets.
import ./mold { Mold }
import ./random_molds { height, width }

pub const all_cells: List<Int> = List.filled_by(width * height, cell => Int(cell))

pub fn is_wet_cell(mold: Mold, cell: Int) -> Bool {
  0 < mold.layout.grid.thickness[cell] * 100_000 <= mold.resin.cloth[cell]
}

pub fn is_dry_cell(mold: Mold, cell: Int) -> Bool {
  mold.resin.cloth[cell] < mold.layout.grid.thickness[cell] * 100_000
}

pub fn are_neighbors(a: Int, b: Int) -> Bool {
  (a % width - b % width).abs() + (a / width - b / width).abs() == 1
}

pub fn plain_islands(mold: Mold) -> List<List<Int>> {
  dry = all_cells.filter(cell => is_dry_cell(mold, cell))
  var cut_off = List<List<Int>>()
  for first in dry {
    var region: List<Int> = [first]
    while dry.find_where(a => not region.has(a) and region.any(b => are_neighbors(a, b)))
        is some(i) {
      region.push(dry[i])
    }

    is_vented = [0, 1].any(vent => {
      mold.vent_is_open[vent] and mold.layout.vents[vent].cells.any(cell => region.has(cell))
    })

    if region.min() == first and not is_vented { cut_off.push(region.sorted()) }
  }

  cut_off
}
