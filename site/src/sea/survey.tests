import vectors { vec2 }
import ../rules/grains { Grain }
import ./dice { Dice }
import ./helpers { click_floor, first_survey }
import ./sea { raise_floor }
import ./units { right_edge }
import ./water { most_motes }

test "a click in the water pours one scoop there, and holding pours more" {
  var survey = Survey(1)
  survey.mix = Tally { gravel: 1 }
  before = survey.sea.sediment.hold.gravel
  survey.obey(:press(vec2(200.0, 30.0)))
  survey.obey(:release)
  survey.advance(2.5)
  expect survey.sea.sediment.hold.gravel == before - scoop
  expect survey.sea.sediment.motes.all(mote => (mote.drift.at.x - 200.0).abs() < 16.0)

  survey.obey(:press(vec2(200.0, 30.0)))
  survey.advance(1.0)
  expect survey.sea.sediment.hold.gravel < before - 4 * scoop
}

// The columns that have most of what has been poured since the sea was made.
fn thickest_poured(survey: Survey) -> List<Int> {
  first = Sea(1).sediment.bed
  gains =
    List.filled_by(first.size, column => survey.sea.sediment.bed[column].size - first[column].size)
  most = gains.max()
  List.filled_by(gains.size, column => column).filter(column => gains[column] == most)
}

test "a click's heap is thickest within 0.15 km of it, whichever side the ship comes from" {
  set_time_limit(3m)
  var survey = first_survey()
  if each(false, true) {
    survey.obey(:core(230))
    survey.advance(3.0)
  }

  survey.obey(:press(vec2(160.0, survey.sea.terrain.floor[160] * 0.75)))
  survey.obey(:release)
  survey.advance(40.0)
  expect thickest_poured(survey).all(column => 157 <= column <= 163)
  expect Sea(1).sediment.hold.total() - survey.sea.sediment.hold.total() == 600

  // It's too thin to be poked.
  expect thickest_poured(survey).all(column => not survey.sea.invites_poke_at(F64(column)))
}

test "a click pours only over its place, wherever the ship was or was going" {
  set_time_limit(5m)
  var survey = first_survey(), dice = Dice(each(1, 2, 3))
  for _ in 0..15 {
    // The ship may be near or far, and still under way, and the click may be a slow one.
    aim = dice.between(60.0, right_edge)
    survey.obey(:core(column_at(aim + dice.jitter(1.0).powi(3) * 200.0)))
    survey.advance(dice.between(0.0, 2.0))

    (start, held) = (survey.sea.sediment.hold.total(), dice.below(15))
    survey.obey(:press(vec2(aim, 20.0)))
    for step in 0..held + 90 {
      if step == held { survey.obey(:release) }
      aboard = survey.sea.sediment.hold
      survey.advance(step_seconds)
      expect survey.sea.sediment.hold == aboard or (survey.sea.ship.x - aim).abs() < 1.0
    }

    expect start - survey.sea.sediment.hold.total() >= 600
  }
}

test "a click in the water replaces a load that's still pouring" {
  set_time_limit(3m)
  var survey = first_survey()
  survey.obey(:load_shelf)
  survey.advance(1.0)
  survey.obey(:press(vec2(160.0, 40.0)))
  survey.obey(:release)
  survey.advance(30.0)
  expect Sea(1).sediment.hold.total() - survey.sea.sediment.hold.total() == 1160
}

test "a press that's held and dragged through the water pours as it goes" {
  var survey = first_survey()
  survey.obey(:press(vec2(96.0, 20.0)))
  survey.advance(0.5)
  for step in 1..=60 {
    aboard = survey.sea.sediment.hold.total()
    survey.obey(:move(vec2(96.0 + F64(step) * 0.8, 20.0)))
    survey.advance(step_seconds)
    expect survey.sea.sediment.hold.total() == aboard - 70
  }
}

test "a press pokes a load, and cores any other floor" {
  var survey = Survey(1)
  survey.obey(:press(vec2(120.0, 95.0)))
  survey.obey(:move(vec2(34.0, 30.0)))
  survey.obey(:release)
  expect survey.core_site == 34 and survey.sea.slides.size == 3

  survey.obey(:press(vec2(30.0, 25.0)))
  expect survey.core_site == 34 and survey.sea.slides.size == 4
}

test "a click cores a heap that's too small to make a slide" {
  (poured, hint, slides, site) = each(
    (45, "Click or drag to core", 3, 160),
    (99, "Click or drag to core", 3, 160),
    (100, "Click to poke it loose", 4, 120),
  )
  var sea = Sea(1)
  raise_floor(edit sea, 160, none, poured)
  var survey = Survey { ..Survey(1), sea }
  survey.obey(:core(120))
  expect survey.touch_at(vec2(160.0, sea.terrain.floor[160])).hint == hint
  click_floor(edit survey, 160.0)
  expect survey.sea.slides.size == slides and survey.core_site == site
}

test "left alone, the student pokes, cores, loads and pokes again" {
  set_time_limit(3m)
  var survey = Survey(1)
  survey.is_student_free = true
  survey.advance(75.0)
  expect survey.sea.slides.size == 5 and survey.sea.slides[4].released.total() > 5000
  expect survey.core_site != Survey(1).core_site
}

test "the student stands back when a person takes a core" {
  var survey = Survey(1)
  survey.is_student_free = true
  survey.obey(:core(120))
  survey.advance(7.0)
  expect survey.sea.slides.size == 3
}

test "the student waits for as long as a press is held" {
  set_time_limit(3m)
  var survey = Survey(1)
  survey.is_student_free = true
  survey.obey(:press(vec2(120.0, 95.0)))
  survey.advance(32.0)
  expect survey.sea.slides.size == 3
}

test "moving the pointer drags the water along" {
  var survey = Survey(1)
  for x in 140..160 { survey.obey(:move(vec2(F64(x), 30.0))) }
  survey.advance(0.2)
  expect survey.sea.water.flow.velocity_at(vec2(150.0, 30.0)).x > 2.0
}

test "a paused sea can't be stirred" {
  var survey = Survey(1)
  survey.rate = 0.0
  for x in 140..160 { survey.obey(:move(vec2(F64(x), 30.0))) }
  survey.rate = 1.0
  survey.advance(0.2)
  expect survey.sea.water.flow.velocity_at(vec2(150.0, 30.0)).x == 0.0
}

test "pouring on and on in the shallows builds no island" {
  set_time_limit(3m)
  var survey = Survey(1)
  survey.mix = Tally { gravel: 1, sand: 2, mud: 2 }
  survey.obey(:press(vec2(20.0, -5.0)))
  survey.advance(40.0)
  expect survey.sea.terrain.floor.all(depth => depth > 4.0) and survey.sea.terrain.floor[20] < 9.0
}

// A pointer can be anywhere on the canvas, and is often at its very edge.
fn random_command(edit dice: Dice) -> Command {
  point = vec2(dice.between(-30.0, 270.0).clamp(0.0, right_edge), dice.between(-30.0, 130.0))
  commands: [Command; 5] = [:press(point), :move(point), :release, :load_shelf, :poke_shelf]
  commands[dice.below(5)]
}

test "whatever a person does, the grains stay in the sea and their speeds stay sane" {
  set_time_limit(3m)
  seed: u16 = each(1, 2, 3, 4)
  var survey = Survey(seed), dice = Dice(seed)
  for _ in 0..40 {
    survey.mix = Tally.by(_ => dice.below(3))
    survey.obey(random_command(edit dice))
    survey.advance(dice.roll())
    expect survey.sea.sediment.motes.size <= most_motes
    expect survey.sea.sediment.motes.all(mote => {
      at = mote.drift.at
      -1.0 < at.x < right_edge + 1.0 and 0.0 < at.y < 105.0 and mote.drift.velocity.length() < 90.0
    })
  }
}

// How many grains of a size a core could show as poured, beyond the foot of the first heap.
fn poured_in_the_deep(survey: Survey, grain: Grain) -> Int {
  survey.sea.sediment.bed[80..].sum(
    stack => stack.count(deposit => deposit.slide is none and deposit.grain == grain)
  )
}

test "the gravel that a slide drops in poured mud isn't shown as poured" {
  set_time_limit(3m)
  var survey = Survey(1)
  survey.mix = Tally { mud: 1 }
  survey.obey(:poke_shelf)
  survey.obey(:press(vec2(112.0, 70.0)))
  survey.advance(12.0)
  expect poured_in_the_deep(survey, :mud) > 0
  expect poured_in_the_deep(survey, :gravel) == 0
}

test "stirring poured mud doesn't turn an old bed's sand into poured sand" {
  set_time_limit(3m)
  var survey = Survey(1)
  survey.mix = Tally { mud: 1 }
  survey.obey(:press(vec2(160.0, 74.0)))
  survey.obey(:release)
  survey.advance(2.0)
  for move in 0..180 {
    survey.obey(:move(vec2(F64(140 + move % 15 * 3), 78.0)))
    survey.advance(1.0 / 60.0)
  }

  survey.advance(30.0)
  expect poured_in_the_deep(survey, :mud) > 0
  expect poured_in_the_deep(survey, :sand) == 0
}

test "wherever and whenever one size is poured into a slide, no other is ever marked as poured" {
  set_time_limit(5m)
  poured = each(Grain.all)
  var survey = Survey(1), dice = Dice(u16(Int(poured)))
  survey.mix.add(poured, 1)
  survey.obey(:poke_shelf)
  for _ in 0..10 {
    x = dice.between(90.0, 180.0)
    survey.obey(:press(vec2(x, survey.sea.terrain.floor_at(x) - dice.between(4.0, 10.0))))
    survey.advance(2.0)
    expect Grain.all.all(grain => grain == poured or poured_in_the_deep(survey, grain) == 0)
  }

  expect poured_in_the_deep(survey, poured) > 0
}

test "gravel that only sinks through a slide's last mud lands as poured" {
  set_time_limit(3m)
  var survey = first_survey()
  survey.obey(:poke_shelf)

  // Near the floor, the slide's water is fast enough to churn a grain up for a little longer.
  (seconds, depth) = each((25.0, 40.0), (25.0, 65.0), (27.0, 80.0))
  survey.advance(seconds)
  survey.mix = Tally { gravel: 1 }
  survey.obey(:press(vec2(215.0, depth)))
  survey.obey(:release)
  survey.advance(45.0)
  expect survey.sea.sediment.hold.gravel == Sea(1).sediment.hold.gravel - 600
  expect poured_in_the_deep(survey, :gravel) >= 570
}
