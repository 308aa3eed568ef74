import ./layout { Layout }
import ./resin { hose_capacity_per_cell }
import ./samples { layout_of, sheet }

fn wetted(layout: Layout, cells: [Int]) -> Resin {
  var resin = Resin(layout)
  resin.draw(0, 0, hose_capacity_per_cell)
  for cell in cells { resin.draw(0, cell, resin.pores[cell]) }
  resin
}

test "regions don't join across a corner, a gap in the cloth or the end of a row" {
  layout = layout_of("row 1 0 1;row 1 1 0;row 0 1 1;inlet in 0 0;vent out 2 2")
  expect find_dry(layout.grid, wetted(layout, [])) == [[0, 3, 4, 7, 8], [2]]
  expect find_dry(layout.grid, wetted(layout, [4])) == [[0, 3], [2], [7, 8]]
}

// A slow model: each dry cell takes the lowest label of a dry cell beside it, until none changes.
fn regions_by_labeling(width: Int, dry: [Int]) -> List<List<Int>> {
  var labels = Map.of(dry, cell => (cell, cell))
  for _ in dry {
    for a in dry {
      for b in dry {
        distance = (a % width - b % width).abs() + (a / width - b / width).abs()
        if distance == 1 { labels[a] = min(labels[a], labels[b]) }
      }
    }
  }

  dry.filter(cell => labels[cell] == cell).map(label => dry.filter(cell => labels[cell] == label))
}

test "every pattern of wet cells on a small sheet gives the model's regions" {
  for (width, height) in [(4, 3), (2, 5), (1, 6), (6, 1)] {
    layout = layout_of("{sheet(width, height)}inlet in 0 0;vent out 0 0")
    cells = List.filled_by(width * height, cell => Int(cell))
    for pattern in 0..(1 << cells.size) {
      wet = cells.filter(cell => ((pattern >> cell) & 1) == 1)
      found = find_dry(layout.grid, wetted(layout, wet))
      expect found.map(region => region.map(cell => Int(cell)).sorted())
        == regions_by_labeling(width, cells.filter(cell => not wet.has(cell)))
    }
  }
}
