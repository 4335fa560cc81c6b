import vectors { vec2 }

test "a click in the water pours one scoop there, and holding pours more" {
  var survey = Survey(1)
  survey.mix = Tally { gravel: 1 }
  before = survey.sea.sediment.hold.gravel
  survey.obey(:press(vec2(200.0, 30.0)))
  survey.obey(:release)
  survey.advance(2.0)
  expect survey.sea.sediment.hold.gravel == before - scoop
  expect survey.sea.sediment.motes.all(mote => (mote.drift.at.x - 200.0).abs() < 32.0)

  survey.obey(:press(vec2(200.0, 30.0)))
  survey.advance(1.0)
  expect survey.sea.sediment.hold.gravel < before - 4 * scoop
}

test "a press pokes a load, and cores any other floor" {
  var survey = Survey(1)
  survey.obey(:press(vec2(120.0, 95.0)))
  survey.obey(:move(vec2(34.0, 30.0)))
  survey.obey(:release)
  expect survey.core_site == 34 and survey.sea.slides.size == 3

  survey.obey(:press(vec2(30.0, 25.0)))
  expect survey.core_site == 34 and survey.sea.slides.size == 4
}

test "left alone, the student pokes, cores, loads and pokes again" {
  set_time_limit(3m)
  var survey = Survey(1)
  survey.is_student_free = true
  survey.advance(75.0)
  expect survey.sea.slides.size == 5 and survey.sea.slides[4].released.total() > 5000
  expect survey.core_site != Survey(1).core_site
}

test "the student stands back when a person takes a core" {
  var survey = Survey(1)
  survey.is_student_free = true
  survey.obey(:core(120))
  survey.advance(7.0)
  expect survey.sea.slides.size == 3
}

test "moving the pointer drags the water along" {
  var survey = Survey(1)
  for x in 140..160 { survey.obey(:move(vec2(F64(x), 30.0))) }
  survey.advance(0.2)
  expect survey.sea.water.flow.velocity_at(vec2(150.0, 30.0)).x > 2.0
}
