import ../rules/helpers { lay }

fn new_terrain() -> Terrain {
  var dice = Dice(1)
  Terrain(edit dice)
}

test "grains that are let go together land coarsest first" {
  var water = Water(1), sediment = Sediment()
  terrain = new_terrain()
  at = vec2(225.0, terrain.floor[225] - 2.0)
  for grain in [Grain.mud, :gravel, :sand] { expect sediment.pour(grain, Drift { at, slide: 4 }) }
  while not sediment.motes.is_empty() { _ = water.step(edit sediment, terrain, Set()) }

  landed = sediment.bed.flat_map(stack => stack).sorted_by(deposit => deposit.landing)
  expect landed.map(deposit => deposit.grain) == [:gravel, :sand, :mud]
  expect landed.all(deposit => deposit.slide == 4)
}

test "each size sinks through still water at its own rate" {
  (grain, centimeters) = each((Grain.gravel, 42.0), (Grain.sand, 17.0), (Grain.mud, 6.0))
  var water = Water(1), sediment = Sediment()
  terrain = new_terrain()
  for x in 120..220 {
    expect sediment.pour(grain, Drift { at: vec2(F64(x), 20.0) })
  }

  for _ in 0..30 { _ = water.step(edit sediment, terrain, Set()) }

  var fallen = 0.0
  for mote in sediment.motes { fallen += (mote.drift.at.y - 20.0) * centimeters_per_unit }
  expect (fallen / 100.0 - centimeters).abs() < 1.0
}

test "gravel rolls down a slope that mud sticks to" {
  expect way_to_roll(:gravel, 80, new_terrain()) == 1.0
  expect way_to_roll(:mud, 80, new_terrain()) is none
}

test "the speed that the water has over a column decides whether it scours there" {
  (grain, threshold) = each((Grain.sand, 11.0), (Grain.mud, 14.0), (Grain.gravel, 19.0))
  var water = Water(1), sediment = Sediment()
  terrain = new_terrain()
  lay(edit sediment, 160, none, grain, 1)

  // A current along the floor speeds up, until it has taken the grain.
  while not sediment.bed[160].is_empty() {
    for column, floor in terrain.floor { water.flow.shear(vec2(F64(column), floor - 4.0), 0.7) }
    _ = water.step(edit sediment, terrain, Set())
    water.currents.count(160, 4)
    for _ in 0..50 { _ = water.scour(edit sediment, 160, terrain, Set()) }

    speed = water.flow.velocity_at(vec2(160.0, terrain.floor[160] - 0.5)).length()
    expect sediment.bed[160].is_empty() == (speed >= threshold)
  }

  expect sediment.motes.map(mote => mote.drift.slide) == [some(4)]
}

test "a poured grain joins the slide that churns it, and stays as it was in gentler water" {
  (churn, slide) = each((9.0, some(5)), (3.0, none))
  var water = Water(1), sediment = Sediment()
  terrain = new_terrain()
  at = vec2(225.0, terrain.floor[225] - 2.0)
  expect sediment.pour(:mud, Drift { at, slide: 5 })
  expect sediment.pour(:mud, Drift { at: at - vec2(0.0, 10.0), churn })
  expect water.step(edit sediment, terrain, Set()) == [slide].filter_map(number => number)
  expect sediment.motes[1].drift.slide == slide

  // It's only swept up once.
  expect water.step(edit sediment, terrain, Set()).is_empty()
}

test "a poured grain that lands in the very step that a slide churns it up is the slide's" {
  var water = Water(1), sediment = Sediment()
  terrain = new_terrain()
  floor = terrain.floor[160]
  for x in 159..=161 {
    for _ in 0..30 {
      expect sediment.pour(:mud, Drift { at: vec2(F64(x), floor - 3.0), slide: 4 })
    }
  }

  for _ in 0..20 {
    expect sediment.pour(:gravel, Drift { at: vec2(160.0, floor), churn: 6.5 })
  }

  expect water.step(edit sediment, terrain, Set()) == List.filled(20, 4)
  landed = sediment.bed.flat_map(stack => stack)
  expect landed.size > 5 and landed.all(deposit => deposit.slide == 4)
}

type Wisps = Int where 1 <= it <= 60

test "a poured grain that sinks through any calm cloud lands as poured" (
  grain: Grain,
  wisps: Wisps,
) {
  var water = Water(1), sediment = Sediment()
  terrain = new_terrain()
  floor = terrain.floor[160]
  expect sediment.pour(grain, Drift { at: vec2(160.0, floor - 0.3) })
  for k in 0..wisps {
    expect sediment.pour(:mud, Drift { at: vec2(F64(160 + k % 3 - 1), floor - 3.5), slide: 4 })
  }

  while sediment.landings == 0 { _ = water.step(edit sediment, terrain, Set()) }
  expect sediment.bed.sum(stack => stack.count(deposit => deposit.slide is none)) == 1
}

test "a cloud that passes high overhead takes no credit for what lands under it" {
  var water = Water(1), sediment = Sediment()
  terrain = new_terrain()
  floor = terrain.floor[225]
  for _ in 0..20 {
    expect sediment.pour(:mud, Drift { at: vec2(225.0, floor - 8.0), slide: 4 })
  }

  expect sediment.pour(:gravel, Drift { at: vec2(225.0, floor), slide: 5 })
  _ = water.step(edit sediment, terrain, Set())
  expect sediment.bed.flat_map(stack => stack).map(deposit => deposit.slide) == [some(5)]
}

test "a grain comes to rest near where it touched down" {
  var water = Water(1), sediment = Sediment()
  terrain = new_terrain()
  for _ in 0..200 {
    expect sediment.pour(:sand, Drift { at: vec2(160.0, terrain.floor[160]) })
    water.land(edit sediment, 0, 160, 160.0, terrain)
  }

  expect sediment.bed[149..172].sum(stack => stack.size) == 200
}
