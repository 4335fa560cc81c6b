import ../rules/helpers { made_up, slide_of, up_to }

fn pair(first: [(Int, Int)], second: [(Int, Int)]) -> Rack {
  var rack = Rack()
  for bands in [first, second] { rack.keep(1, made_up(bands), 0.0, up_to(9)) }
  rack
}

test "a tie's ribbon runs from one main band to the other, wherever the cores are leveled" {
  var rack = pair([(4, 30), (5, 20), (4, 2), (6, 10)], [(4, 3), (5, 25), (4, 12), (6, 8)])
  rack.line_up_on(:slide(slide_of(4)))
  layout = Layout(rack, 300.0, 0.0)
  ribbons = ribbons_after(rack, layout, 0)
  expect ribbons.map(ribbon => ribbon.title) == ["Slide 5 ties A to B", "Slide 6 ties A to B"]

  // The second core's top is 42 cm under the first's.
  expect ribbons[0].outline.map(corner => corner.y)
    == [12, 12, 32, 32, 87, 87, 62, 62].map(depth => layout.y_of(depth))
}

test "a taper ends short of its neighbor, on its own side of a tie" {
  // Slide 3 would lie over slide 2 in the neighbor, but here it's under it.
  (mingled, plain) = ([(3, 10), (2, 80)], [(1, 10), (2, 80)])
  rack = each(pair(mingled, plain), pair(plain, mingled))
  layout = Layout(rack, 300.0, 0.0)
  tapers = ribbons_after(rack, layout, 0).filter(ribbon => ribbon.shape == :taper)
  expect tapers.map(ribbon => ribbon.slide).sorted() == [1, 3]
  for taper in tapers {
    point = taper.outline[4]
    expect left_of(0) + core_width < point.x < left_of(1) and point.y > layout.y_of(80)
  }
}
