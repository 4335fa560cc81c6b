import ../rules/helpers { made_up, slide_of, up_to }
import ../rules/rack { Datum }

// This is about the longest core that the deepest water could hold.
fn longest_rack() -> Rack {
  var rack = Rack()
  rack.keep(1, made_up([(1, 8000), (2, 1)]), 0.0, up_to(3))
  rack
}

test "the longest core fits at first, and zooming ends with room for a 1 cm band's label" {
  (rack, room) = (longest_rack(), each(140.0, 900.0))
  var layout = Layout(rack, room, 0.0)
  expect (layout.height() - room).abs() < 0.001 and not layout.can_zoom_out
  while layout.can_zoom_in() { layout = Layout(rack, room, layout.scale * 2.0) }
  expect layout.y_of(1) - layout.y_of(0) > 30.0 and layout.can_zoom_out
}

test "all that's in view is drawn, and little else, however far the chart is scrolled" {
  var rack = longest_rack()
  rack.keep(1, made_up([(2, 3000)]), 0.0, up_to(3))
  rack.line_up_on(each(Datum.tops, Datum.slide(slide_of(2))))
  layout = Layout(rack, 300.0, each(0.0, 1.0, 32.0))
  top = layout.tops[0]
  for step in 0..=200 {
    scrolled = (layout.height() - 300.0) * F64(step) / 200.0
    (from, to) = layout.depths_near(scrolled, 0, 8001)
    expect from == 0 or layout.y_of(top + from) <= scrolled
    expect to == 8001 or layout.y_of(top + to) >= scrolled + 300.0
    expect layout.y_of(to) - layout.y_of(from) < 1300.0
  }
}

test "zooming keeps the band that's in the middle of the view there" {
  (near, far) = (Layout(longest_rack(), 300.0, 4.0), Layout(longest_rack(), 300.0, 2.0))
  expect far.scroll_for(near, far.y_of(5000) - 150.0) == near.y_of(5000) - 150.0
  expect near.scroll_for(far, near.y_of(5000) - 150.0) == far.y_of(5000) - 150.0
}

test "cores that are lined up all fit, and zooming keeps the level where it is" {
  var rack = longest_rack()
  rack.keep(1, made_up([(2, 3000)]), 0.0, up_to(3))
  rack.line_up_on(:slide(slide_of(2)))
  (far, near) = (Layout(rack, 300.0, 0.0), Layout(rack, 300.0, 4.0))
  expect far.tops == [2999, 0] and far.level == 3000 and far.span == 11_000
  expect (near.y_of(3000) - far.scroll_for(near, 0.0) - far.y_of(3000)).abs() < 0.001
}
