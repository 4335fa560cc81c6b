fn pass_over(edit currents: Currents, slides: [SlideNumber], steps: Int) {
  for _ in 0..steps {
    currents.fade()
    for slide in slides { currents.count(9, slide) }
  }
}

test "a slide takes a column from another only once it's much the thicker" {
  var currents = Currents()
  pass_over(edit currents, [1, 1], 30)
  pass_over(edit currents, [1, 1, 2, 2], 30)
  expect currents.over(9).slide == 1
  pass_over(edit currents, [1, 2, 2, 2], 30)
  expect currents.over(9).slide == 2
}

test "a slide keeps a column until it's outnumbered about two to one" {
  (arriving, leader) = each((30, 4), (50, 5))
  (earlier, later) = (List.filled(20, 4), List.filled(arriving, 5))
  var currents = Currents()
  pass_over(edit currents, earlier, 30)
  pass_over(edit currents, if each(true, false) { earlier + later } else { later + earlier }, 30)
  expect currents.over(9).slide == leader
}

test "once the water has cleared, the first grain of the next slide is credited to it" {
  var currents = Currents()
  pass_over(edit currents, List.filled(200, 1), 30)
  pass_over(edit currents, [], 60)
  currents.count(9, 2)
  expect currents.over(9).slide == 2
}
