// Whole runs, as they're reported. A change in where any grain lands is likely to show here.
import ../rules/grains { Tally }
import ../sea/helpers { after_poke, first_survey }
import ./reading { labels_for }

test "five minutes of autopilot lay the same beds as ever" {
  set_time_limit(15m)
  var survey = first_survey()
  survey.is_student_free = true
  survey.advance(300.0)
  report = Report(1, survey)
  expect report.phase is :running(_) and report.foremost == 9
  expect report.census.aboard == Tally { gravel: 66_948, sand: 137_737, mud: 113_794 }

  bands = Core(survey.sea.sediment, 160).bands.reversed()
  expect bands.map(band => band.slide) == [8, 7, 6, 5, 4, 3, 2, 1].map(slide => some(slide))
  expect bands.map(band => band.deposits.size) == [49, 56, 24, 87, 34, 71, 96, 80]
}

test "a second slide that's poked 4 s after the first loses nearly all of its bed to it" {
  set_time_limit(5m)
  var survey = after_poke(4.0)
  survey.obey(:poke_shelf)
  survey.advance(70.0)
  report = Report(1, survey)
  expect report.slides[4].released.total() == 837 and report.slides[4].scoured == 0
  expect survey.sea.sediment.bed.sum(stack => stack.count(deposit => deposit.slide == 5)) == 83

  top = labels_for(report.core)[0]
  expect report.core.column == 160 and not report.core.has(5)
  expect "{top.title}: {top.detail}" == "Slide 4: 1.20 m, gravel up to mud"
}
