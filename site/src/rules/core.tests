import vectors { Vec2 }
import ./helpers { lay }
import ./sediment { Drift }

test "a core of bare rock has no bands" { expect Core(Sediment(), 5).bands.is_empty() }

test "a bed that was scoured away is missing from the core" {
  var sediment = Sediment()
  for grain in [Grain.gravel, :sand, :mud] { lay(edit sediment, 5, 1, grain, 1) }
  lay(edit sediment, 5, 2, :mud, 1)
  for _ in 0..2 {
    expect sediment.scour(5, 150, Drift { at: Vec2.zero(), slide: 3 }) == Grain.mud
  }

  for grain in [Grain.gravel, :mud] { lay(edit sediment, 5, 3, grain, 1) }

  core = Core(sediment, 5)
  expect core.bands.map(band => (band.slide, band.deposits.size)) == [(some(1), 2), (some(3), 2)]
  expect core.grains() == [:gravel, :sand, :gravel, :mud]
}

test "a slide whose mud lands late has two bands, in the order that they landed" {
  var sediment = Sediment()
  lay(edit sediment, 5, 1, :sand, 1)
  lay(edit sediment, 5, none, :gravel, 1)
  lay(edit sediment, 5, 1, :mud, 1)
  expect Core(sediment, 5).bands.map(band => band.slide) == [some(1), none, some(1)]
}
