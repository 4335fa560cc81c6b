import vectors { vec2 }

test "a click in the water pours one scoop there, and holding pours more" {
  var survey = Survey(1)
  survey.mix = Tally { gravel: 1 }
  before = survey.sea.sediment.hold.gravel
  survey.obey(:press(vec2(200.0, 30.0)))
  survey.obey(:release)
  survey.advance(2.0)
  expect survey.sea.sediment.hold.gravel == before - scoop
  expect survey.sea.sediment.motes.all(mote => (mote.drift.at.x - 200.0).abs() < 32.0)

  survey.obey(:press(vec2(200.0, 30.0)))
  survey.advance(1.0)
  expect survey.sea.sediment.hold.gravel < before - 4 * scoop
}

test "a press pokes a load, and cores any other floor" {
  var survey = Survey(1)
  survey.obey(:press(vec2(120.0, 95.0)))
  survey.obey(:move(vec2(34.0, 30.0)))
  survey.obey(:release)
  expect survey.core_site == 34 and survey.sea.slides.size == 3

  survey.obey(:press(vec2(30.0, 25.0)))
  expect survey.core_site == 34 and survey.sea.slides.size == 4
}
