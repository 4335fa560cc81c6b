// When a slide is spent, and what it can't do after that.
import vectors { vec2 }
import ../rules/grains { Tally }
import ../rules/sediment { SlideNumber }
import ./helpers { after_poke }
import ./phase { phase_of }
import ./slide { Slide }
import ./survey { Survey }
import ./units { Point }

// The figures in the first slide's story, once it's spent.
const first_slide = Slide {
  number: 4,
  x: 34.0,
  began: 0.0,
  released: Tally { gravel: 2368, sand: 4530, mud: 4146 },
  scoured: 1159,
}

fn count_in(survey: Survey, column: Int, slide: SlideNumber?) -> Int {
  survey.sea.sediment.bed[column].count(deposit => deposit.slide == slide)
}

test "the first slide, left alone, has the same story and leaves the same old beds as ever" {
  set_time_limit(5m)
  var survey = after_poke(36.0)
  expect survey.sea.spent_slides().keys() == [1, 2, 3]
  survey.advance(2.0)
  expect survey.sea.spent_slides().keys() == [1, 2, 3, 4]
  survey.advance(42.0)
  expect survey.sea.slides[3] == first_slide
  expect [1, 2, 3].map(
    slide => List.filled_by(240, column => count_in(survey, column, slide)).sum()
  ) == [7862, 9233, 7573]
}

// The pointer moves sixty times a second, to where `path` has it at that time.
fn watch_spent_slide(edit survey: Survey, seconds: Int, path: fn(F64) -> Point) {
  for frame in 0..seconds * 60 {
    survey.obey(:move(path(F64(frame) / 60.0)))
    survey.advance(1.0 / 60.0)
    expect phase_of(survey.sea) is not :rushing(_)
    expect survey.sea.slides[3] == first_slide
  }
}

test "a load that's poured after the water has cleared is Poured, and no slide runs again" {
  set_time_limit(10m)
  (x, sway) = each((110.0, 0.0), (90.0, 0.0), (110.0, 10.0))
  var survey = after_poke(45.3)
  expect phase_of(survey.sea) == :quiet

  at = vec2(x, survey.sea.terrain.floor_at(x) * 0.8)
  survey.obey(:press(at))
  watch_spent_slide(edit survey, 5, time => at + vec2(sway * (time * 3.0).sin(), 0.0))
  survey.obey(:release)
  rest = survey.pointer
  watch_spent_slide(edit survey, 30, _ => rest)
  expect count_in(survey, 110, 4) <= 150
  if x == 110.0 and sway == 0.0 { expect count_in(survey, 110, none) > 100 }
}

test "fast stirring after the water has cleared makes no slide run or scour again" {
  set_time_limit(10m)
  var survey = after_poke(45.3)
  center = vec2(160.0, survey.sea.terrain.floor[160] - 8.0)
  watch_spent_slide(edit survey, 10, time => {
    angle = time / 0.7 * 6.283
    center + vec2(angle.cos(), angle.sin()) * 14.0
  })
}
