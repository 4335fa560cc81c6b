// The flow half a second after a square of cloudy water is let go.
fn flow_around(center: Point, floor: [F64]) -> Flow {
  var flow = Flow(), cloud = Field()
  for across in -5..=5 {
    for down in -5..=5 { cloud.spread(center + vec2(F64(across), F64(down)), 10.0) }
  }

  for _ in 0..15 { flow.step(floor, cloud) }
  flow
}

test "clear water stays still" {
  var flow = Flow()
  flow.step(List.filled_by(column_count, column => 20.0 + F64(column) * 0.3), Field())
  expect flow.velocity_at(vec2(100.0, 48.0)) == vec2(0.0, 0.0)
}

test "cloudy water sinks, and the clear water beside it rises" {
  flow = flow_around(vec2(100.0, 30.0), List.filled(column_count, 60.0))
  expect flow.velocity_at(vec2(100.0, 30.0)).y > 1.0
  expect flow.velocity_at(vec2(90.0, 30.0)).y < -0.1
  expect flow.velocity_at(vec2(110.0, 30.0)).y < -0.1
}

test "cloudy water on a slope runs down it, and not into it" {
  tilt = each(0.3, -0.3)
  floor = List.filled_by(column_count, column => 50.0 + F64(column - 120) * tilt)
  velocity = flow_around(vec2(120.0, 47.0), floor).velocity_at(vec2(120.0, 49.5))
  expect velocity.x * tilt > 0.05
  expect (velocity.y - velocity.x * tilt).abs() < 0.3
}
