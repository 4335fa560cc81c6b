// When a slide is spent, and what it can't do after that.
import ../rules/sediment { Drift }
import ./helpers { after_poke }
import ./phase { phase_of }
import ./survey { Survey }

// The figures in the first slide's story, once it's spent.
const first_slide = Slide {
  number: 4,
  x: 34.0,
  began: 0.0,
  released: Tally { gravel: 2368, sand: 4530, mud: 4146 },
  scoured: 1159,
}

fn count_in(survey: Survey, column: Int, slide: SlideNumber?) -> Int {
  survey.sea.sediment.bed[column].count(deposit => deposit.slide == slide)
}

test "the first slide, left alone, has the same story and leaves the same old beds as ever" {
  set_time_limit(5m)
  var survey = after_poke(36.0)
  expect survey.sea.standings().spent.keys() == [1, 2, 3]
  survey.advance(2.0)
  expect survey.sea.standings().spent.keys() == [1, 2, 3, 4]
  survey.advance(42.0)
  expect survey.sea.slides[3] == first_slide
  expect [1, 2, 3].map(
    slide => List.filled_by(240, column => count_in(survey, column, slide)).sum()
  ) == [7862, 9233, 7573]
}

// The pointer moves sixty times a second, to where `path` has it at that time.
fn watch_spent_slide(edit survey: Survey, seconds: Int, path: fn(F64) -> Point) {
  for frame in 0..seconds * 60 {
    survey.obey(:move(path(F64(frame) / 60.0)))
    survey.advance(1.0 / 60.0)
    expect phase_of(survey.sea) is not :running(_)
    expect survey.sea.slides[3] == first_slide
  }
}

test "a load that's poured after the water has cleared is Poured, and no slide runs again" {
  set_time_limit(10m)
  (x, sway) = each((110.0, 0.0), (90.0, 0.0), (110.0, 10.0))
  var survey = after_poke(45.3)
  expect phase_of(survey.sea) == :quiet

  at = vec2(x, survey.sea.terrain.floor_at(x) * 0.8)
  survey.obey(:press(at))
  watch_spent_slide(edit survey, 5, time => at + vec2(sway * (time * 3.0).sin(), 0.0))
  survey.obey(:release)
  rest = survey.pointer
  watch_spent_slide(edit survey, 30, _ => rest)
  expect count_in(survey, 110, 4) <= 150
  if x == 110.0 and sway == 0.0 { expect count_in(survey, 110, none) > 100 }
}

test "fast stirring after the water has cleared makes no slide run or scour again" {
  set_time_limit(10m)
  var survey = after_poke(45.3)
  center = vec2(160.0, survey.sea.terrain.floor[160] - 8.0)
  watch_spent_slide(edit survey, 10, time => {
    angle = time / 0.7 * 6.283
    center + vec2(angle.cos(), angle.sin()) * 14.0
  })
}

test "the foremost slide is the one that's breaking loose, or else the thickest, or else the newer" {
  (second, third, foremost) = each((0, 0, 3), (5, 4, 2), (5, 5, 3), (4, 5, 3))
  var sea = Sea(1)
  for (slide, count) in [(some(2), second), (some(3), third), (none, 9)] {
    for _ in 0..count {
      expect sea.sediment.pour(:mud, Drift { at: vec2(0.0, 0.0), slide })
    }
  }

  expect sea.standings().foremost == foremost
  sea.poke(loading_spot)
  expect sea.standings().foremost == 4
}

fn sea_with_fast_water() -> Sea {
  var sea = Sea(1)
  for _ in 0..30 {
    for column, floor in sea.terrain.floor {
      sea.water.flow.shear(vec2(F64(column), floor - 4.0), 1.5)
    }

    sea.step()
  }

  sea
}

test "in fast water, a slide only runs and scours if it has over 700 grains adrift of its own" {
  set_time_limit(3m)
  (second, third, is_running) =
    each((0, 700, false), (700, 700, false), (0, 701, true), (701, 700, true))
  var sea = sea_with_fast_water()

  // They're too churned to land.
  for (slide, count, from) in [(2, second, 110), (3, third, 150)] {
    for k in 0..count {
      x = F64(from + k % 20)
      at = vec2(x, sea.terrain.floor_at(x) - 2.0)
      expect sea.sediment.pour(:mud, Drift { at, churn: 20.0, slide })
    }
  }

  expect (phase_of(sea) is :running(_)) == is_running
  sea.step()
  expect (sea.slides[1].scoured > 0, sea.slides[2].scoured > 0) == (second > 700, third > 700)
}

test "in full water, a slide that's breaking loose only runs if there's a fast cloud" {
  set_time_limit(3m)
  (is_fast, second, third, is_running) =
    each((true, 350, 350, false), (true, 350, 351, true), (false, 350, 351, false))
  var sea = if is_fast { sea_with_fast_water() } else { Sea(1) }
  for (slide, count) in [(some(2), second), (some(3), third)] {
    for _ in 0..count {
      expect sea.sediment.pour(:mud, Drift { at: vec2(0.0, 0.0), slide })
    }
  }

  crowd_water(edit sea, 34_000)
  sea.poke(loading_spot)
  expect if is_running { phase_of(sea) is :running(_) } else { phase_of(sea) == :full }
}
