import vectors { vec2 }
import ../rules/grains { Tally }
import ./survey { Survey }

fn name_of(phase: Phase) -> Text {
  match phase {
    :running(_) => "running"
    :pouring => "pouring"
    :loaded => "loaded"
    :settling => "settling"
    :sinking => "sinking"
    :full => "full"
    :quiet => "quiet"
    :emptied => "emptied"
  }
}

// A slide can pick up speed again after it has slowed, so this lists each phase's first time.
test "the student's round goes through each phase in turn" {
  set_time_limit(3m)
  var survey = Survey(1), seen = List<Text>()
  survey.is_student_free = true
  for _ in 0..60 {
    name = name_of(phase_of(survey.sea))
    if not seen.has(name) { seen.push(name) }
    survey.advance(1.0)
  }

  expect seen == ["loaded", "running", "settling", "quiet", "pouring"]
}

// The first load has slid, and the water has cleared.
fn after_a_slide() -> Survey {
  var survey = Survey(1)
  survey.obey(:poke_shelf)
  while phase_of(survey.sea) != :quiet { survey.advance(1.0) }
  survey
}

fn pour_mud(edit survey: Survey, seconds: F64) {
  survey.mix = Tally { mud: 1 }
  survey.obey(:press(vec2(180.0, 5.0)))
  survey.advance(seconds)
  survey.obey(:release)
  survey.advance(1.0)
}

test "the water hasn't cleared while a load of mud hangs in it" {
  set_time_limit(3m)
  var survey = after_a_slide()
  pour_mud(edit survey, 5.0)
  expect phase_of(survey.sea) == :sinking
}

test "the ship isn't pouring if its mix has nothing in it" {
  var survey = Survey(1)
  survey.obey(:load_shelf)
  survey.advance(2.0)
  expect phase_of(survey.sea) == :loaded
}

test "a slide that's waiting for room in the water isn't running" {
  set_time_limit(3m)
  var survey = Survey(1)
  pour_mud(edit survey, 19.0)
  survey.obey(:poke_shelf)
  survey.advance(1.0)
  expect survey.sea.slides[3].released.total() == 0
  expect phase_of(survey.sea) == :full
}
