import vectors { Vec2 }
import ../rules/sediment { Drift }

test "the deep floor sinks under a bed by less than its thickness, and the shelf stands firm" {
  var dice = Dice(1), sediment = Sediment()
  var terrain = Terrain(edit dice)
  for column in 0..column_count {
    for _ in 0..72 {
      expect sediment.pour(:sand, Drift { at: Vec2.zero() })
      sediment.settle(0, column)
    }
  }

  terrain.subside(sediment, 1.0)
  expect terrain.bedrock[20] == terrain.unloaded[20]
  expect 1.5 < terrain.bedrock[160] - terrain.unloaded[160] < 2.0
  expect (terrain.bedrock[160] - terrain.floor[160] - 2.0).abs() < 1e-9
}
