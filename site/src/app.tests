import test_tabs { BoundingBox, BrowserTab, becomes_true, css, wait }
import ./page/helpers {
  are_apart, band_at, color_at, is_rock, is_water, is_within, on_canvas, open_sea, open_undrawn_sea,
  point_at, sea_canvas,
}

with test_tabs

test "the page fits a phone" {
  set_time_limit(12m)
  tab = open_sea()
  tab.resize(390, 800)
  wait(200ms)
  expect not tab.overflows_horizontally(css("html"))
  expect is_water(color_at(tab, 230.0, 60.0)) and is_rock(color_at(tab, 20.0, 66.0))
}

// The notebook's whole text, the sea and the band's label are in the window, and none is covered.
fn expect_story_in_view(tab: BrowserTab, band: Str, width: Int, height: Int) {
  window = BoundingBox { x: 0.0, y: 0.0, width: F64(width), height: F64(height) }
  (sea, notebook) = (tab.bounding_box(sea_canvas), tab.bounding_box(css(".notebook")))
  label = tab.bounding_box(css(`.band[aria-label^="` + band + `:"] strong`))
  expect tab.texts(css(".notebook h2")) == [band]
  expect is_within(sea, window) and is_within(notebook, window) and is_within(label, window)
  expect tab.bounding_boxes(css(".notebook :is(h2, p)")).all(text => is_within(text, notebook))
  expect are_apart(sea, notebook) and are_apart(sea, label) and are_apart(notebook, label)
}

fn tap_band(tab: BrowserTab, band: Str) {
  tab.tap(css(`.band[aria-label^="` + band + `:"]`))
  wait(200ms)
}

fn scroll_to_core(tab: BrowserTab) {
  tab.scroll_by(css("aside h2"), 0.0, 2000.0)
  wait(500ms)
}

test "on a phone, a band's story is in view with the sea and the band" {
  set_time_limit(12m)
  tab = open_undrawn_sea()
  tab.resize(390, 800)
  scroll_to_core(tab)
  for band in ["Slide 2", "Slide 1"] {
    tap_band(tab, band)
    expect_story_in_view(tab, band, 390, 800)
  }
}

test "on any phone, either way up, every band's story is in view, however long it is" {
  set_time_limit(12m)
  tab = open_undrawn_sea()

  // A slide that's poured into has the longest story.
  tab.click("Fast")
  tab.click("Poke it loose")
  tab.click("Load the shelf")
  wait(10s)
  tab.click("Pause")
  for (width, height) in [(360, 640), (390, 800), (768, 1024), (667, 375), (844, 390), (932, 430)] {
    tab.resize(width, height)
    scroll_to_core(tab)
    for number in 1..=4 {
      tap_band(tab, "Slide {number}")
      expect_story_in_view(tab, "Slide {number}", width, height)
    }

    expect tab.has_text(css(".notebook"), "It also swept up")
    expect not tab.overflows_horizontally(css("html"))
  }
}

// A heap that's poured under a settling slide is striped with it. Just where it's most striped is
// down to chance, so this cores along it until the slide has over sixty bands, and chooses one.
fn choose_striped_slide() -> BrowserTab {
  tab = open_undrawn_sea()
  tab.click("Poke it loose")
  tab.click("Fast")
  wait(4700ms)
  point_at(tab, 110.0, 68.0)
  tab.pointer_down()
  wait(5s)
  tab.pointer_up()
  wait(10s)
  tab.click("Pause")
  for column in 100..120 {
    tab.type("Where to core", "{column}")
    wait(200ms)
    if tab.count(css(`.band[aria-label^="Slide 4"]`)) > 60 { break }
  }

  expect tab.count(css(`.band[aria-label^="Slide 4"]`)) > 60
  tab.press_in(band_at(if tab.name_of(band_at(0)).starts_with("Slide 4") { 0 } else { 1 }), "enter")
  expect tab.texts(css(".notebook h2")) == ["Slide 4"]
  expect tab.has_text(css(".notebook"), "It also swept up")
  tab
}

// The pointer is first put where no band can come to be under it.
fn resize_window(tab: BrowserTab, width: Int, height: Int) {
  tab.point_at(sea_canvas, 5.0, 5.0)
  tab.resize(width, height)
  wait(200ms)
}

const band_list = css(".notebook > :last-child")

// The title and the whole story are in view, and the notebook is clear of the sea, or under the
// floor of its first 3 km. It returns whether the end of the list is in view too.
fn is_list_end_in_view(tab: BrowserTab, width: Int, height: Int) -> Bool {
  window = BoundingBox { x: 0.0, y: 0.0, width: F64(width), height: F64(height) }
  (sea, notebook) = (tab.bounding_box(sea_canvas), tab.bounding_box(css(".notebook")))
  [title, story, list] = tab.bounding_boxes(css(".notebook :is(h2, p)")) else panic("no story")
  expect is_within(notebook, window) and is_within(title, notebook) and is_within(story, notebook)
  expect are_apart(sea, notebook) or notebook.y > sea.y + on_canvas(tab, 60.0, 44.0).1

  last_line = BoundingBox { ..list, y: list.y + list.height - 16.0, height: 16.0 }
  is_within(last_line, tab.bounding_box(band_list)) and is_within(last_line, notebook)
}

fn expect_long_list_readable(tab: BrowserTab, width: Int, height: Int) {
  expect not is_list_end_in_view(tab, width, height)
  tab.scroll_by(band_list, 0.0, 5000.0)
  wait(500ms)
  expect is_list_end_in_view(tab, width, height)

  tab.press_in("Load the shelf", "shift+tab")
  for (key, is_at_end) in [("home", false), ("end", true), ("home", false)] {
    tab.press(key)
    expect becomes_true(5s, () => is_list_end_in_view(tab, width, height) == is_at_end)
  }
}

test "a long list of bands scrolls under its story, and leaves the shelf uncovered" {
  set_time_limit(30m)
  tab = choose_striped_slide()
  for (width, height) in [(1366, 650), (1100, 640), (1024, 768), (390, 800)] {
    resize_window(tab, width, height)
    expect_long_list_readable(tab, width, height)
  }
}

// The sizes include those on each side of where the layout changes.
test "in any window, with the rack open or closed, all of a long list can be read with its story" {
  set_time_limit(60m)
  tab = choose_striped_slide()
  for has_rack in [false, true] {
    if has_rack { tab.press_in("Open the rack", "enter") }
    for width in [320, 568, 667, 860, 861, 940, 1000, 1001, 1280, 2560] {
      for height in [320, 480, 481, 568, 720, 721, 1400] {
        // No screen has these shapes.
        if (width == 320 and height < 568) or (width > 1000 and height == 320) { continue }
        resize_window(tab, width, height)

        // A tall window may have room for all of it.
        if height == 1400 and is_list_end_in_view(tab, width, height) { continue }
        expect_long_list_readable(tab, width, height)
      }
    }
  }
}

test "a click through a story or a short list of bands still cores the floor behind it" {
  set_time_limit(12m)
  tab = open_undrawn_sea()
  for line in 0..3 {
    tab.type("Where to core", "160")
    wait(200ms)
    tab.press_in(band_at(1), "enter")
    box = tab.bounding_boxes(css(".notebook :is(h2, p)"))[line]
    tab.point_at(sea_canvas, on_canvas(tab, 70.0, 0.0).0, box.y + box.height / 2.0)
    tab.pointer_down()
    tab.pointer_up()
    wait(200ms)
    expect tab.has_text(css("aside h2"), "Core from 3.50 km out")
    expect tab.texts(css(".notebook h2")) == ["The shelf is loaded"]
  }
}
