// That a story and its list of bands can be read, in any window.
import test_tabs { BoundingBox, BrowserTab, becomes_true, css, wait }
import ./helpers {
  StoryLayout, are_apart, band_at, core_at, expect_label_beside_story, expect_story_in_view,
  is_within, on_canvas, open_undrawn_sea, open_with_longest_story, point_at, sea_canvas, window_of,
}

with test_tabs

fn scroll_to_core(tab: BrowserTab) {
  tab.scroll_by(css("aside h2"), 0.0, 2000.0)
  wait(500ms)
}

fn tap_and_read(tab: BrowserTab, title: Str, window: BoundingBox) {
  band = `.band[aria-label^="` + title + `:"]`
  tab.tap(css(band))
  wait(200ms)
  expect tab.texts(css(".notebook h2")) == [title]
  expect_label_beside_story(tab, tab.bounding_box(css("{band} strong")), window)
}

test "on a phone, a band's story is in view with the sea and the band" {
  set_time_limit(12m)
  tab = open_undrawn_sea()
  tab.resize(390, 800)
  scroll_to_core(tab)
  for band in ["Slide 2", "Slide 1"] { tap_and_read(tab, band, window_of(390, 800)) }
}

test "on any phone, either way up, every band's story is in view, however long it is" {
  set_time_limit(12m)
  tab = open_with_longest_story()
  for (width, height) in [(360, 640), (390, 800), (768, 1024), (667, 375), (844, 390), (932, 430)] {
    tab.resize(width, height)
    scroll_to_core(tab)
    for number in 1..=4 {
      tap_and_read(tab, "Slide {number}", window_of(width, height))
    }

    expect tab.has_text(css(".notebook"), "It also swept up")
    expect not tab.overflows_horizontally(css("html"))
  }
}

// A heap that's poured under a settling slide is striped with it. Just where it's most striped is
// down to chance, so this cores along it until the slide has over sixty bands, and chooses one.
fn choose_striped_slide() -> BrowserTab {
  tab = open_undrawn_sea()
  tab.click("Poke it loose")
  tab.click("Fast")
  wait(4700ms)
  point_at(tab, 110.0, 68.0)
  tab.pointer_down()
  wait(5s)
  tab.pointer_up()
  wait(10s)
  tab.click("Pause")
  for column in 100..120 {
    core_at(tab, column)
    if tab.count(css(`.band[aria-label^="Slide 4"]`)) > 60 { break }
  }

  expect tab.count(css(`.band[aria-label^="Slide 4"]`)) > 60
  tab.press_in(band_at(if tab.name_of(band_at(0)).starts_with("Slide 4") { 0 } else { 1 }), "enter")
  expect tab.texts(css(".notebook h2")) == ["Slide 4"]
  expect tab.has_text(css(".notebook"), "It also swept up")
  tab
}

// The pointer is first put where no band can come to be under it.
fn resize_window(tab: BrowserTab, width: Int, height: Int) {
  tab.point_at(sea_canvas, 5.0, 5.0)
  tab.resize(width, height)
  wait(200ms)
}

const band_list = css(".notebook > :last-child")

// Wherever the list is scrolled to, its story has to be in view, and the notebook has to be clear
// of the sea, or under the floor of its first 3 km.
fn is_list_end_in_view(tab: BrowserTab, window: BoundingBox) -> Bool {
  StoryLayout { sea, notebook, list } = expect_story_in_view(tab, window)
  expect are_apart(sea, notebook) or notebook.y > sea.y + on_canvas(tab, 60.0, 44.0).1

  list_end = BoundingBox { ..list, y: list.y + list.height - 16.0, height: 16.0 }
  is_within(list_end, tab.bounding_box(band_list)) and is_within(list_end, notebook)
}

fn expect_long_list_readable(tab: BrowserTab, window: BoundingBox) {
  expect not is_list_end_in_view(tab, window)
  tab.scroll_by(band_list, 0.0, 5000.0)
  wait(500ms)
  expect is_list_end_in_view(tab, window)

  tab.press_in("Load the shelf", "shift+tab")
  for (key, is_at_end) in [("home", false), ("end", true), ("home", false)] {
    tab.press(key)
    expect becomes_true(5s, () => is_list_end_in_view(tab, window) == is_at_end)
  }
}

test "a long list of bands scrolls under its story, and leaves the shelf uncovered" {
  set_time_limit(30m)
  tab = choose_striped_slide()
  for (width, height) in [(1366, 650), (1100, 640), (1024, 768), (390, 800)] {
    resize_window(tab, width, height)
    expect_long_list_readable(tab, window_of(width, height))
  }
}

// The sizes include those on each side of where the layout changes.
test "in any window, with the rack open or closed, all of a long list can be read with its story" {
  set_time_limit(60m)
  tab = choose_striped_slide()
  for has_rack in [false, true] {
    if has_rack { tab.press_in("Open the rack", "enter") }
    for width in [320, 568, 667, 860, 861, 940, 1000, 1001, 1280, 2560] {
      for height in [320, 480, 481, 568, 720, 721, 1400] {
        // No screen has these shapes.
        if (width == 320 and height < 568) or (width > 1000 and height == 320) { continue }
        resize_window(tab, width, height)

        // A tall window may have room for all of it.
        if height == 1400 and is_list_end_in_view(tab, window_of(width, height)) { continue }
        expect_long_list_readable(tab, window_of(width, height))
      }
    }
  }
}

test "a click through a story or a short list of bands still cores the floor behind it" {
  set_time_limit(12m)
  tab = open_undrawn_sea()
  for line in 0..3 {
    core_at(tab, 160)
    tab.press_in(band_at(1), "enter")
    box = tab.bounding_boxes(css(".notebook :is(h2, p)"))[line]
    tab.point_at(sea_canvas, on_canvas(tab, 70.0, 0.0).0, box.y + box.height / 2.0)
    tab.pointer_down()
    tab.pointer_up()
    wait(200ms)
    expect tab.has_text(css("aside h2"), "Core from 3.50 km out")
    expect tab.texts(css(".notebook h2")) == ["The shelf is loaded"]
  }
}
