import ./samples { layout_of }

fn dry_strip() -> Resin { Resin(layout_of("row 1 2 0;inlet in 0 0;vent out 1 0")) }

test "an inlet's hose fills before the cloth gets any resin" {
  var resin = dry_strip()
  resin.draw(0, 0, 400_000)
  expect resin.inlet_hoses == [400_000] and resin.cloth == [0, 0, 0]

  resin.draw(0, 0, 199_999)
  expect resin.inlet_hoses == [500_000] and resin.cloth == [99_999, 0, 0]
  expect resin.is_dry(0) and not resin.is_wet(0)

  resin.draw(0, 0, 1)
  expect resin.is_wet(0) and not resin.is_dry(0)
  expect not resin.is_wet(2) and not resin.is_dry(2)
}

test "a cell gives only what its pores don't hold, and a full vent hose overflows into its trap" {
  var resin = dry_strip()
  resin.draw(0, 0, 1_500_000)
  resin.seep(0, 1, 5_000_000)
  expect resin.cloth == [100_000, 900_000, 0]

  resin.bleed(1, 0, 300_000)
  expect resin.vent_hoses == [300_000] and resin.traps == [0]

  resin.bleed(1, 0, 5_000_000)
  expect resin.vent_hoses == [500_000] and resin.traps == [200_000]
  expect resin.cloth == [100_000, 200_000, 0] and resin.drawn == 1_500_000
}
