import vectors { vec2 }
import ../rules/grains { Tally }
import ../sea/phase { phase_of }
import ../sea/sea { first_survey, pour_over_floor }
import ../sea/survey { Survey }
import ../sea/units { Point }

test "a slide's story gives each figure in its record" {
  released = Tally { gravel: 1200, sand: 3400, mud: 560 }
  slide = Slide { number: 5, x: 35.0, began: 125.0, released, scoured: 7800 }
  load = "1,200 grains of gravel, 3,400 of sand and 560 of mud"
  expect story(slide)
    == "It broke loose at 2:05, 1.75 km out, with {load}. On its way it scoured up 7,800."
  expect story(Slide { ..slide, swept: 24_000 })
    == "{story(slide)} It also swept up 24,000 poured grains."
  expect story(Slide { ..slide, swept: 1 }) == "{story(slide)} It also swept up 1 poured grain."
  expect story(Slide { ..slide, began: none }) == "It ran before the ship came, and left {load}."
}

test "each phase has its own headline and commentary" {
  (phase, title, opening) = each(
    (Phase.loaded, "The shelf is loaded", "Click the heap"),
    (
      Phase.rushing(139),
      "Slide 7 is running",
      "It's doing 1.3 m/s along the floor, which is fast enough to scour sand.",
    ),
    (
      Phase.rushing(190),
      "Slide 7 is running",
      "It's doing 1.9 m/s along the floor, which is fast enough to scour even gravel.",
    ),
    (Phase.settling, "Slide 7 is settling", "Gravel sinks fastest"),
    (Phase.quiet, "The water has cleared", "Click the floor"),
    (Phase.pouring, "The ship is pouring", "Sand and gravel give"),
    (Phase.sinking, "The load is sinking", "Each size falls"),
    (Phase.full, "The water is full", "It can carry no more"),
    (Phase.emptied, "The hold is empty", "Every grain is in the sea"),
  )
  expect headline(phase, 7) == title
  expect commentary(phase).starts_with(opening)
}

// The counts in a story, which all come after the word "with".
fn figures_in(text: Str) -> List<Int> {
  counts = text.cut_text(" with ").1 else panic("no counts")
  counts.words().list().filter_map(word => word.replace(",", "").replace(".", "").to_int())
}

test "the story of a slide that's poured into accounts for all of its grains" {
  set_time_limit(10m)
  is_poured_into = each(true, false)
  var survey = first_survey()
  survey.obey(:poke_shelf)
  survey.advance(2.0)
  if is_poured_into { pour_over_floor(edit survey, 60.0, 15.0) }
  survey.advance(80.0)

  text = story(survey.sea.slides[3])
  marked = survey.sea.sediment.bed.sum(stack => stack.count(deposit => deposit.slide == 4))
  expect figures_in(text).sum() >= marked
  expect figures_in(text).size == if is_poured_into { 5 } else { 4 }
  expect text.ends_with(" poured grains.") == is_poured_into
}

fn count_in(survey: Survey, column: Int, slide: SlideNumber?) -> Int {
  survey.sea.sediment.bed[column].count(deposit => deposit.slide == slide)
}

const first_story = "It broke loose at 0:00, 1.70 km out, with 2,368 grains of gravel, 4,530 of sand and 4,146 of mud. On its way it scoured up 1,159."

fn after_poke(seconds: F64) -> Survey {
  var survey = first_survey()
  survey.obey(:poke_shelf)
  survey.advance(seconds)
  survey
}

test "the first slide, left alone, has the same story and leaves the same old beds as ever" {
  set_time_limit(5m)
  var survey = after_poke(36.0)
  expect survey.sea.spent_slides().keys() == [1, 2, 3]
  survey.advance(2.0)
  expect survey.sea.spent_slides().keys() == [1, 2, 3, 4]
  survey.advance(42.0)
  expect story(survey.sea.slides[3]) == first_story
  expect [1, 2, 3].map(
    slide => List.filled_by(240, column => count_in(survey, column, slide)).sum()
  ) == [7862, 9233, 7573]
}

// The pointer moves sixty times a second, to where `path` has it at that time.
fn watch_first_story(edit survey: Survey, seconds: Int, path: fn(F64) -> Point) {
  for frame in 0..seconds * 60 {
    survey.obey(:move(path(F64(frame) / 60.0)))
    survey.advance(1.0 / 60.0)
    expect not headline(phase_of(survey.sea), survey.sea.foremost()).ends_with("running")
    expect story(survey.sea.slides[3]) == first_story
  }
}

test "a load that's poured after the water has cleared is Poured, and no slide runs again" {
  set_time_limit(10m)
  (x, sway) = each((110.0, 0.0), (90.0, 0.0), (110.0, 10.0))
  var survey = after_poke(45.3)
  expect headline(phase_of(survey.sea), 4) == "The water has cleared"

  at = vec2(x, survey.sea.terrain.floor_at(x) * 0.8)
  survey.obey(:press(at))
  watch_first_story(edit survey, 5, time => at + vec2(sway * (time * 3.0).sin(), 0.0))
  survey.obey(:release)
  rest = survey.pointer
  watch_first_story(edit survey, 30, _ => rest)
  expect count_in(survey, 110, 4) <= 150
  if x == 110.0 and sway == 0.0 { expect count_in(survey, 110, none) > 100 }
}

test "fast stirring after the water has cleared makes no slide run or scour again" {
  set_time_limit(10m)
  var survey = after_poke(45.3)
  center = vec2(160.0, survey.sea.terrain.floor[160] - 8.0)
  watch_first_story(edit survey, 10, time => {
    angle = time / 0.7 * 6.283
    center + vec2(angle.cos(), angle.sin()) * 14.0
  })
}
