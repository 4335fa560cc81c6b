import test_tabs { BoundingBox, BrowserTab, TestColor, becomes_true, css, wait }
import ./page/helpers {
  accept_new_sea, are_apart, band_at, click_at, color_at, grain_of, holds, is_hull, is_rock,
  is_water, is_within, middle_of, on_canvas, open_sea, open_undrawn_sea, point_at, run_for,
  sea_canvas, sea_showing,
}
import ./rules/grains { Grain }
import ./sea/units { grain_height }

with test_tabs

const core_canvas = css("canvas.core")

test "a load of sand alone leaves the ship, and every grain is still counted" {
  set_time_limit(12m)
  tab = open_sea()
  before = tab.texts(css(".sum"))
  aboard = Sea(1).sediment.hold.sand
  expect before[1]
    == "{aboard.with_commas()} aboard + 0 adrift + {(170_000 - aboard).with_commas()} settled = 170,000 grains"

  tab.type(css(".grain-gravel input"), "0")
  tab.type(css(".grain-mud input"), "0")
  expect tab.is_visible("Sand 100% of a load")
  tab.click("Load the shelf")
  tab.click("Fast")
  run_for(tab, 3s)
  after = tab.texts(css(".sum"))
  expect after[0] == before[0] and after[2] == before[2]
  expect after[1].starts_with("{(aboard - 10_000).with_commas()} aboard")
  expect after[1].ends_with("= 170,000 grains")
}

fn is_white(color: TestColor) -> Bool { min(color.r, color.b) > 230 }

test "a click on the floor marks it, and pulls up its layers in order" {
  set_time_limit(12m)
  (tab, sea) = (open_sea(), Sea(1))
  (stack, floor) = (sea.sediment.bed[110], sea.terrain.floor[110])
  expect not is_white(color_at(tab, 110.0, floor - 3.0))
  click_at(tab, 110.0, floor + 1.0)
  wait(1s)
  expect is_white(color_at(tab, 110.0, floor - 3.0))
  expect List
    .filled_by(8, k => 26.0 + F64(k) * 4.0)
    .any(y => grain_of(color_at(tab, 110.6, y)) is not none)

  length = (F64(stack.size) / 100.0).to_fixed(2)
  expect tab.texts(css("aside h2")) == ["Core from 5.50 km out {length} m long"]
  expect tab.texts(css(".band strong")) == ["Slide 3", "Slide 2", "Slide 1"]

  // The middle of each of the nine layers is drawn as the size that's there, beside its label.
  (tube, labels) = (tab.bounding_box(core_canvas), tab.bounding_boxes(css(".band")))
  for slide in 1..=3 {
    label = labels[3 - slide]
    for grain in Grain.all {
      down = tube.height * (1.0 - middle_of(sea, 110, slide, grain) / 300.0)
      expect label.y < tube.y + down < label.y + label.height
      expect [20.0, 26.0, 32.0].any(
        across => grain_of(tab.color_at(core_canvas, across, down)) == grain
      )
    }
  }

  tab.type("Where to core", "2")
  wait(200ms)
  expect tab.is_visible("Bare rock. Nothing has stayed here.")
}

test "the ruler gives the depth below the core's top" {
  set_time_limit(12m)
  tab = open_sea()
  tube = tab.bounding_box(core_canvas)
  expect tab.texts(css(".ruler span"))[..3] == ["0 cm", "20 cm", "40 cm"]

  // The core is 2.51 m long, and its tube has room for 3 m.
  for (text, level) in [("0 cm", 251.0), ("2.00 m", 51.0)] {
    mark = tab.bounding_box(css(".ruler span", text: text))
    expect (mark.y + mark.height / 2.0 - tube.y - tube.height * (1.0 - level / 300.0)).abs() < 1.0
  }
}

test "choosing a band lights up its slide's bed far from the core, and dims the others" {
  set_time_limit(12m)
  (tab, sea) = (open_sea(), Sea(1))
  sand_depths =
    [1, 2].map(slide => sea.terrain.bedrock[170] - middle_of(sea, 170, slide, :sand) * grain_height)
  tab.click(css(".band:nth-of-type(2)"))
  tab.hover("Play")
  wait(500ms)
  expect sand_depths.map(y => grain_of(color_at(tab, 170.0, y))) == [none, some(Grain.sand)]
  left = sea.sediment.bed[160].count(deposit => deposit.slide == 2)
  expect tab.texts(css(".notebook h2")) == ["Slide 2"]
  expect tab.has_text(css(".notebook"), "{sea.slides[1].released.sand.with_commas()} of sand")
  expect tab.has_text(css(".notebook"), "In this core: {left} cm")

  tab.press("escape")
  wait(500ms)
  expect sand_depths.all(y => grain_of(color_at(tab, 170.0, y)) == Grain.sand)
}

fn red_over_slope(tab: BrowserTab) -> Int {
  floor = Sea(1).terrain.floor[62]
  List.filled_by(8, k => color_at(tab, 62.0, floor - 1.5 - F64(k) * 0.5).r).sum()
}

test "a new slide's band tops the core, and choosing it shows the paths that its grains took" {
  set_time_limit(12m)
  tab = open_undrawn_sea()
  tab.click("Poke it loose")
  tab.click("Fast")
  wait(9s)
  tab.click("Pause")
  run_for(tab, 500ms)
  expect tab.texts(css(".band strong"))[..2] == ["Slide 4", "Slide 3"]

  (before, counts) = (red_over_slope(tab), tab.texts(css(".sum")))
  tab.hover(css(".band:nth-of-type(1)"))
  wait(200ms)
  expect red_over_slope(tab) > before + 200
  expect tab.has_text(css(".notebook"), "It broke loose at 0:00, 1.70 km out")
  expect tab.texts(css(".sum")) == counts
}

test "the load is poked after a few seconds, unless the autopilot is off" {
  set_time_limit(12m)
  has_autopilot = each(true, false)
  tab = open_undrawn_sea(has_autopilot: has_autopilot)
  tab.click("Fast")
  wait(2s)
  expect tab.is_visible("Slide 4 is running") == has_autopilot
}

test "the page fits a phone" {
  set_time_limit(12m)
  tab = open_sea()
  tab.resize(390, 800)
  wait(200ms)
  expect not tab.overflows_horizontally(css("html"))
  expect is_water(color_at(tab, 230.0, 60.0)) and is_rock(color_at(tab, 20.0, 66.0))
}

test "each new sea that's accepted adds one to the sea's number, until a reload" {
  set_time_limit(12m)
  tab = open_undrawn_sea()
  tab.click("New sea")
  tab.click("Cancel")
  expect sea_showing(tab) == "Sea 1"
  for number in 2..=3 {
    accept_new_sea(tab)
    expect sea_showing(tab) == "Sea {number}"
  }

  tab.reload()
  expect sea_showing(tab) == "Sea 1"
}

test "once every grain has been poured, the page says that the hold is empty" {
  set_time_limit(80m)
  tab = open_undrawn_sea()
  tab.click("Poke it loose")
  tab.click("Fast")

  // The pipe moves along the basin, since one heap of all the grains would reach the waves.
  point_at(tab, 100.0, 30.0)
  tab.pointer_down()
  for second in 0..90 {
    if tab.texts(css(".sum")).all(sum => sum.starts_with("0 aboard")) { break }
    expect not tab.is_visible("The hold is empty")
    point_at(tab, 100.0 + F64(second % 14) * 10.0, 90.0)
    wait(1s)
  }

  tab.pointer_up()

  // A slide that's poured into before it's spent can be kept going for as long as the pour lasts.
  expect becomes_true(10s, () => not tab.is_visible("Slide 4 is running"))
  expect tab.texts(css(".notebook h2")) == ["The hold is empty"]
  expect tab.has_text(css(".notebook"), "Every grain is in the sea now.")
}

test "after two slides have mingled, each band leads to its own slide, and lists all that it left" {
  set_time_limit(12m)
  tab = open_undrawn_sea()
  tab.click("Fast")
  for button in ["Poke it loose", "Load the shelf", "Poke it loose"] {
    tab.click(button)
    wait(3s)
  }

  wait(4s)
  tab.click("Pause")

  // Somewhere in the first basin, slide 4's late mud has landed on slide 5's bed.
  for column in 100..140 {
    tab.type("Where to core", "{column}")
    wait(200ms)
    if tab.count(css(`.band[aria-label^="Slide 4"]`)) > 1 { break }
  }

  labels = List.filled_by(tab.count(css(".band")), place => tab.name_of(band_at(place)))
  expect labels.count(label => label.starts_with("Slide 4: ")) > 1
  for number in 1..=5 {
    prefix = "Slide {number}: "
    details = labels.filter_map(label => label.strip_prefix(prefix))
    tab.press_in(
      band_at(labels.find_where(label => label.starts_with(prefix)) else panic("no band")),
      "enter",
    )
    expect tab.texts(css(".notebook h2")) == ["Slide {number}"]
    expect tab.texts(css(".notebook p"))[1] == "In this core: {details.join(", over ")}."
  }
}

test "holding an arrow key moves the core one column for each repeat" {
  set_time_limit(12m)
  tab = open_undrawn_sea()
  tab.set_frame_rate(60)
  for _ in 0..20 {
    tab.press_in("Where to core", "right")
    wait(33ms)
  }

  wait(200ms)
  expect tab.value("Where to core") == "180"
  expect tab.has_text(css("aside h2"), "Core from 9.00 km out")
}

test "every slider takes each key press at once, without waiting for a frame" {
  set_time_limit(12m)
  tab = open_undrawn_sea()
  click_at(tab, 110.0, 95.0)
  wait(200ms)

  sliders = [("Gravel", 3), ("Sand", 6), ("Mud", 6), ("Where to core", 110)]
  expect tab.count(css("input[type=range]")) == sliders.size
  for (name, start) in sliders {
    for presses in 1..=3 {
      tab.press_in(name, "left")
      expect tab.value(name) == "{start - presses}"
    }
  }
}

test "the headline names a slide as it breaks loose, and then the one with most of the cloud" {
  set_time_limit(12m)
  tab = open_undrawn_sea()
  tab.click("Poke it loose")
  wait(5s)
  tab.click("Poke it loose")
  wait(300ms)
  expect tab.texts(css(".notebook h2")) == ["Slide 5 is running"]
  wait(15_700ms)
  expect tab.texts(css(".notebook h2"))[0].starts_with("Slide 4 is ")
}

// The notebook's whole text, the sea and the band's label are in the window, and none is covered.
fn expect_story_in_view(tab: BrowserTab, band: Str, width: Int, height: Int) {
  window = BoundingBox { x: 0.0, y: 0.0, width: F64(width), height: F64(height) }
  (sea, notebook) = (tab.bounding_box(sea_canvas), tab.bounding_box(css(".notebook")))
  label = tab.bounding_box(css(`.band[aria-label^="` + band + `:"] strong`))
  expect tab.texts(css(".notebook h2")) == [band]
  expect is_within(sea, window) and is_within(notebook, window) and is_within(label, window)
  expect tab.bounding_boxes(css(".notebook :is(h2, p)")).all(text => is_within(text, notebook))
  expect are_apart(sea, notebook) and are_apart(sea, label) and are_apart(notebook, label)
}

fn tap_band(tab: BrowserTab, band: Str) {
  tab.tap(css(`.band[aria-label^="` + band + `:"]`))
  wait(200ms)
}

fn scroll_to_core(tab: BrowserTab) {
  tab.scroll_by(css("aside h2"), 0.0, 2000.0)
  wait(500ms)
}

test "on a phone, a band's story is in view with the sea and the band" {
  set_time_limit(12m)
  tab = open_undrawn_sea()
  tab.resize(390, 800)
  scroll_to_core(tab)
  for band in ["Slide 2", "Slide 1"] {
    tap_band(tab, band)
    expect_story_in_view(tab, band, 390, 800)
  }
}

test "on any phone, either way up, every band's story is in view, however long it is" {
  set_time_limit(12m)
  tab = open_undrawn_sea()

  // A slide that's poured into has the longest story.
  tab.click("Fast")
  tab.click("Poke it loose")
  tab.click("Load the shelf")
  wait(10s)
  tab.click("Pause")
  for (width, height) in [(360, 640), (390, 800), (768, 1024), (667, 375), (844, 390), (932, 430)] {
    tab.resize(width, height)
    scroll_to_core(tab)
    for number in 1..=4 {
      tap_band(tab, "Slide {number}")
      expect_story_in_view(tab, "Slide {number}", width, height)
    }

    expect tab.has_text(css(".notebook"), "It also swept up")
    expect not tab.overflows_horizontally(css("html"))
  }
}

// A heap that's poured under a settling slide is striped with it. Just where it's most striped is
// down to chance, so this cores along it until the slide has over sixty bands, and chooses one.
fn choose_striped_slide() -> BrowserTab {
  tab = open_undrawn_sea()
  tab.click("Poke it loose")
  tab.click("Fast")
  wait(4700ms)
  point_at(tab, 110.0, 68.0)
  tab.pointer_down()
  wait(5s)
  tab.pointer_up()
  wait(10s)
  tab.click("Pause")
  for column in 100..120 {
    tab.type("Where to core", "{column}")
    wait(200ms)
    if tab.count(css(`.band[aria-label^="Slide 4"]`)) > 60 { break }
  }

  expect tab.count(css(`.band[aria-label^="Slide 4"]`)) > 60
  tab.press_in(band_at(if tab.name_of(band_at(0)).starts_with("Slide 4") { 0 } else { 1 }), "enter")
  expect tab.texts(css(".notebook h2")) == ["Slide 4"]
  expect tab.has_text(css(".notebook"), "It also swept up")
  tab
}

// The pointer is first put where no band can come to be under it.
fn resize_window(tab: BrowserTab, width: Int, height: Int) {
  tab.point_at(sea_canvas, 5.0, 5.0)
  tab.resize(width, height)
  wait(200ms)
}

const band_list = css(".notebook > :last-child")

// The title and the whole story are in view, and the notebook is clear of the sea, or under the
// floor of its first 3 km. It returns whether the end of the list is in view too.
fn is_list_end_in_view(tab: BrowserTab, width: Int, height: Int) -> Bool {
  window = BoundingBox { x: 0.0, y: 0.0, width: F64(width), height: F64(height) }
  (sea, notebook) = (tab.bounding_box(sea_canvas), tab.bounding_box(css(".notebook")))
  [title, story, list] = tab.bounding_boxes(css(".notebook :is(h2, p)")) else panic("no story")
  expect is_within(notebook, window) and is_within(title, notebook) and is_within(story, notebook)
  expect are_apart(sea, notebook) or notebook.y > sea.y + on_canvas(tab, 60.0, 44.0).1

  last_line = BoundingBox { ..list, y: list.y + list.height - 16.0, height: 16.0 }
  is_within(last_line, tab.bounding_box(band_list)) and is_within(last_line, notebook)
}

fn expect_long_list_readable(tab: BrowserTab, width: Int, height: Int) {
  expect not is_list_end_in_view(tab, width, height)
  tab.scroll_by(band_list, 0.0, 5000.0)
  wait(500ms)
  expect is_list_end_in_view(tab, width, height)

  tab.press_in("Load the shelf", "shift+tab")
  for (key, is_at_end) in [("home", false), ("end", true), ("home", false)] {
    tab.press(key)
    expect becomes_true(5s, () => is_list_end_in_view(tab, width, height) == is_at_end)
  }
}

test "a long list of bands scrolls under its story, and leaves the shelf uncovered" {
  set_time_limit(30m)
  tab = choose_striped_slide()
  for (width, height) in [(1366, 650), (1100, 640), (1024, 768), (390, 800)] {
    resize_window(tab, width, height)
    expect_long_list_readable(tab, width, height)
  }
}

// The sizes include those on each side of where the layout changes.
test "in any window, with the rack open or closed, all of a long list can be read with its story" {
  set_time_limit(60m)
  tab = choose_striped_slide()
  for has_rack in [false, true] {
    if has_rack { tab.press_in("Open the rack", "enter") }
    for width in [320, 568, 667, 860, 861, 940, 1000, 1001, 1280, 2560] {
      for height in [320, 480, 481, 568, 720, 721, 1400] {
        // No screen has these shapes.
        if (width == 320 and height < 568) or (width > 1000 and height == 320) { continue }
        resize_window(tab, width, height)

        // A tall window may have room for all of it.
        if height == 1400 and is_list_end_in_view(tab, width, height) { continue }
        expect_long_list_readable(tab, width, height)
      }
    }
  }
}

test "a click through a story or a short list of bands still cores the floor behind it" {
  set_time_limit(12m)
  tab = open_undrawn_sea()
  for line in 0..3 {
    tab.type("Where to core", "160")
    wait(200ms)
    tab.press_in(band_at(1), "enter")
    box = tab.bounding_boxes(css(".notebook :is(h2, p)"))[line]
    tab.point_at(sea_canvas, on_canvas(tab, 70.0, 0.0).0, box.y + box.height / 2.0)
    tab.pointer_down()
    tab.pointer_up()
    wait(200ms)
    expect tab.has_text(css("aside h2"), "Core from 3.50 km out")
    expect tab.texts(css(".notebook h2")) == ["The shelf is loaded"]
  }
}

fn finger_at(tab: BrowserTab, finger: Int, x: F64, y: F64) {
  (across, down) = on_canvas(tab, x, y)
  tab.finger_down(sea_canvas, across, down, finger: finger)
}

fn is_pouring(tab: BrowserTab) -> Bool {
  wait(1s)
  before = holds(tab)
  wait(500ms)
  holds(tab) != before
}

test "a second finger doesn't take over the first one's press" {
  set_time_limit(12m)
  tab = open_undrawn_sea()
  tab.resize(390, 800)
  finger_at(tab, 1, 120.0, 40.0)
  wait(500ms)
  finger_at(tab, 2, 200.0, 95.0)
  tab.finger_up(finger: 2)
  expect is_pouring(tab)
  run_for(tab, 500ms)
  expect is_hull(color_at(tab, 120.0, -0.8))

  tab.set_gpu_drawing(false)
  tab.finger_up(finger: 1)
  expect not is_pouring(tab)
  expect tab.has_text(css("aside h2"), "Core from 8.00 km out")
}

type Hand = mouse | thumb | finger

fn put_down(tab: BrowserTab, hand: Hand, x: F64, y: F64) {
  if hand != :mouse { return finger_at(tab, Int(hand), x, y) }
  point_at(tab, x, y)
  tab.pointer_down()
}

fn slide_to(tab: BrowserTab, hand: Hand, x: F64, y: F64) {
  if hand == :mouse { return point_at(tab, x, y) }
  (across, down) = on_canvas(tab, x, y)
  tab.finger_move(sea_canvas, across, down, finger: Int(hand))
}

fn lift(tab: BrowserTab, hand: Hand) {
  if hand == :mouse { tab.pointer_up() } else { tab.finger_up(finger: Int(hand)) }
}

test "nothing that another pointer does shows until the press is over, however that ends" {
  set_time_limit(12m)
  (first, other, is_interrupted) = each(
    (Hand.thumb, Hand.finger, true),
    (Hand.thumb, Hand.mouse, false),
    (Hand.mouse, Hand.finger, false),
  )
  tab = open_undrawn_sea()
  put_down(tab, first, 100.0, 95.0)
  slide_to(tab, first, 110.0, 95.0)
  tab.press_in(band_at(1), "enter")
  wait(300ms)
  (screen, hint) = (tab.screen(), tab.bounding_box(css(".hint")))

  // These are the heap, the water and the floor.
  for (x, y) in [(34.0, 20.0), (160.0, 40.0), (200.0, 95.0)] {
    put_down(tab, other, x, y)
    slide_to(tab, other, x + 5.0, y)
    wait(1s)
    lift(tab, other)
    wait(200ms)
    expect tab.screen() == screen and tab.bounding_box(css(".hint")) == hint
  }

  slide_to(tab, first, 120.0, 95.0)
  wait(200ms)
  expect tab.has_text(css("aside h2"), "Core from 6.00 km out")

  if is_interrupted { tab.cancel_touch() } else { lift(tab, first) }
  put_down(tab, other, 200.0, 95.0)
  wait(200ms)
  expect tab.has_text(css("aside h2"), "Core from 10.00 km out")
}
