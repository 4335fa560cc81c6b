import ./helpers { lay }

const adrift = Drift { at: Vec2.zero() }

test "gravel shields the sand beneath it from a current that would lift sand" {
  var sediment = Sediment()
  lay(edit sediment, 7, none, :sand, 1)
  lay(edit sediment, 7, none, :gravel, 1)
  expect sediment.scour(7, 189, adrift) is none
  expect sediment.scour(7, 190, adrift) == Grain.gravel
  expect sediment.scour(7, 109, adrift) is none
  expect sediment.scour(7, 110, adrift) == Grain.sand
  expect sediment.scour(7, 999, adrift) is none
}

test "a grain that's scoured and dropped belongs to the slide that moved it" {
  var sediment = Sediment()
  lay(edit sediment, 7, none, :mud, 1)
  expect sediment.scour(7, 140, Drift { ..adrift, slide: 3 }) == Grain.mud
  sediment.settle(0, 90)
  expect sediment.bed[7].is_empty()
  expect sediment.bed[90] == [Deposit { grain: :mud, slide: 3, landing: 1 }]
}

test "the hold runs out of one size at a time" {
  var sediment = Sediment()
  for _ in 0..Grain.gravel.supply { expect sediment.pour(:gravel, adrift) }
  expect not sediment.pour(:gravel, adrift)
  expect sediment.pour(:sand, adrift)
}
