// The page as a whole. The tests of its parts are in page/.
import test_tabs { css, wait }
import ./page/helpers {
  band_at, color_at, is_rock, is_water, last_line, notebook_lines, open_sea, open_undrawn_sea,
}

with test_tabs

test "README.md's example runs as shown" {
  set_time_limit(12m)
  tab = open_undrawn_sea()
  tab.click("Poke it loose")
  wait(1s)
  expect notebook_lines(tab)[0] == "Slide 4 is running"
  wait(39s)
  expect notebook_lines(tab)[0] == "The water has cleared"

  expect tab.has_text(css("aside h2"), "Core from 8.00 km out")
  expect tab.texts(css(".band strong")) == ["Slide 4", "Slide 3", "Slide 2", "Slide 1"]
  expect tab.name_of(band_at(0)) == "Slide 4: 24 cm, gravel up to mud"
  tab.click(band_at(0))
  expect notebook_lines(tab)[0] == "Slide 4" and tab.count(css(".band.dimmed")) == 3
  expect last_line(tab) == "In this core: 24 cm, gravel up to mud."
}

test "the page fits a phone" {
  set_time_limit(12m)
  tab = open_sea()
  tab.resize(390, 800)
  wait(200ms)
  expect not tab.overflows_horizontally(css("html"))
  expect is_water(color_at(tab, 230.0, 60.0)) and is_rock(color_at(tab, 20.0, 66.0))
}
