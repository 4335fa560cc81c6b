// The page as a whole. The tests of its parts are in page/.
import test_tabs { css, wait }
import ./page/helpers { color_at, is_rock, is_water, open_sea }

with test_tabs

test "the page fits a phone" {
  set_time_limit(12m)
  tab = open_sea()
  tab.resize(390, 800)
  wait(200ms)
  expect not tab.overflows_horizontally(css("html"))
  expect is_water(color_at(tab, 230.0, 60.0)) and is_rock(color_at(tab, 20.0, 66.0))
}
