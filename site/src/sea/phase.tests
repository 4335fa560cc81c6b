import ./survey { Survey }

fn name_of(phase: Phase) -> Text {
  match phase {
    :rushing(_) => "rushing"
    :pouring => "pouring"
    :loaded => "loaded"
    :settling => "settling"
    :quiet => "quiet"
    :spent => "spent"
  }
}

// A slide can pick up speed again after it has slowed, so this lists each phase's first time.
test "the student's round goes through each phase in turn" {
  set_time_limit(3m)
  var survey = Survey(1), seen = List<Text>()
  survey.is_student_free = true
  for _ in 0..60 {
    name = name_of(phase_of(survey.sea))
    if not seen.has(name) { seen.push(name) }
    survey.advance(1.0)
  }

  expect seen == ["loaded", "rushing", "settling", "quiet", "pouring"]
}
