import vectors { Vec2 }
import ./sediment { Drift }

fn carried_by(slide: SlideNumber?) -> Drift { Drift { at: Vec2.zero(), slide } }

fn lay(edit sediment: Sediment, slide: SlideNumber?, stack: [Grain]) {
  for grain in stack {
    expect sediment.pour(grain, carried_by(slide))
    sediment.settle(sediment.motes.size - 1, 5)
  }
}

test "a core of bare rock has no bands" { expect Core(Sediment(), 5).bands.is_empty() }

test "a bed that was scoured away is missing from the core" {
  var sediment = Sediment()
  lay(edit sediment, 1, [:gravel, :sand, :mud])
  lay(edit sediment, 2, [:mud])
  for _ in 0..2 { expect sediment.scour(5, 150, carried_by(3)) == Grain.mud }
  lay(edit sediment, 3, [:gravel, :mud])

  core = Core(sediment, 5)
  expect core.bands.map(band => (band.slide, band.deposits.size)) == [(some(1), 2), (some(3), 2)]
  expect core.grains() == [:gravel, :sand, :gravel, :mud]
}

test "a slide whose mud lands late has two bands, in the order that they landed" {
  var sediment = Sediment()
  lay(edit sediment, 1, [:sand])
  lay(edit sediment, none, [:gravel])
  lay(edit sediment, 1, [:mud])
  expect Core(sediment, 5).bands.map(band => band.slide) == [some(1), none, some(1)]
}
