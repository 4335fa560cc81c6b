import vectors { vec2 }
import ../rules/sediment { Drift, Sediment }

test "a replay has the paths of the chosen slide, and no other's" {
  var sediment = Sediment(), tracks = Tracks()
  expect sediment.pour(:gravel, Drift { at: vec2(10.0, 20.0), slide: 4 })
  expect sediment.pour(:mud, Drift { at: vec2(50.0, 60.0), slide: 5 })
  for index in 0..2 { tracks.tag(edit sediment, index, 0.0) }
  for fix in 0..2 { tracks.follow(sediment.motes, F64(fix)) }

  expect legs_of(tracks, Spotlight { slide: 4 }).map(leg => (leg.grain, F64(leg.to.x)))
    == [(Grain.gravel, 10.0)]
  expect legs_of(tracks, Spotlight { slide: 5 }).map(leg => (leg.grain, F64(leg.to.x)))
    == [(Grain.mud, 50.0)]
  expect legs_of(tracks, Spotlight { slide: none }).is_empty()
}
