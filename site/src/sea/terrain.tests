import ../rules/helpers { lay }

test "the deep floor sinks under a bed by less than its thickness, and the shelf stands firm" {
  var dice = Dice(1), sediment = Sediment()
  var terrain = Terrain(edit dice)
  for column in 0..column_count { lay(edit sediment, column, none, :sand, 72) }
  terrain.subside(sediment, 1.0)
  expect terrain.bedrock[20] == terrain.unloaded[20]
  expect 1.5 < terrain.bedrock[160] - terrain.unloaded[160] < 2.0
  expect (terrain.bedrock[160] - terrain.floor[160] - 2.0).abs() < 1e-9
}
