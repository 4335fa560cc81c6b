fn new_terrain() -> Terrain {
  var dice = Dice(1)
  Terrain(edit dice)
}

test "grains that are let go together land coarsest first" {
  var water = Water(1), sediment = Sediment()
  terrain = new_terrain()
  at = vec2(225.0, terrain.floor[225] - 2.0)
  for grain in [Grain.mud, :gravel, :sand] { expect sediment.pour(grain, Drift { at, slide: 4 }) }
  while not sediment.motes.is_empty() { water.step(edit sediment, terrain) }

  landed = sediment.bed.flat_map(stack => stack).sorted_by(deposit => deposit.landing)
  expect landed.map(deposit => deposit.grain) == [:gravel, :sand, :mud]
  expect landed.all(deposit => deposit.slide == 4)
}

test "gravel rolls down a slope that mud sticks to" {
  expect way_to_roll(:gravel, 80, new_terrain()) == 1.0
  expect way_to_roll(:mud, 80, new_terrain()) is none
}
