// What tests share for driving the page and reading it back.
import test_tabs { BoundingBox, BrowserTab, TestColor, css, open_blank_tab, wait }
import ../picture/scene { camera_for }
import ../rules/grains { Grain }
import ../sea/sea { Sea }
import ../sea/units { grain_height }
import ./reading { thickness }

// Opening the page, and letting it run.

pub fn open_sea(has_autopilot: Bool = false) -> BrowserTab {
  tab = open_blank_tab()
  tab.add_gpu()
  tab.resize(1100, 640)
  tab.set_reduced_motion(true)
  tab.set_frame_rate(10)
  tab.visit("/")
  if not has_autopilot { tab.click("Autopilot") }
  wait(300ms)
  tab
}

// This is far quicker, for a test that doesn't look at the picture until it calls `run_for`.
pub fn open_undrawn_sea(has_autopilot: Bool = false) -> BrowserTab {
  tab = open_sea(has_autopilot: has_autopilot)
  tab.set_gpu_drawing(false)
  tab
}

// Slide 4 is poured into, which gives it the longest story.
pub fn open_with_longest_story() -> BrowserTab {
  tab = open_undrawn_sea()
  tab.click("Fast")
  tab.click("Poke it loose")
  tab.click("Load the shelf")
  wait(10s)
  tab.click("Pause")
  tab
}

// Drawing is slow in a test, so only the last few frames are drawn.
pub fn run_for(tab: BrowserTab, time: Duration) {
  tab.set_gpu_drawing(false)
  wait(time - 500ms)
  tab.set_gpu_drawing(true)
  wait(500ms)
}

pub fn accept_new_sea(tab: BrowserTab) {
  tab.click("New sea")
  tab.click("Start over")
  wait(300ms)
}

// Presses a key until the target has the focus.
pub fn go_to(tab: BrowserTab, target: Str, key: Str = "tab") {
  for _ in 0..30 {
    if not tab.is_focused(target) { tab.press(key) }
  }

  expect tab.is_focused(target)
}

// The sea and its picture.

pub const sea_canvas = css("canvas.sea")

// Where a point in the sea is on its canvas.
pub fn on_canvas(tab: BrowserTab, x: F64, y: F64) -> (F64, F64) {
  box = tab.bounding_box(sea_canvas)
  camera = camera_for(F32(box.width / box.height))
  (
    x / F64(camera.size.x) * box.width,
    (y - F64(camera.top_left.y)) / F64(camera.size.y) * box.height,
  )
}

pub fn point_at(tab: BrowserTab, x: F64, y: F64) {
  (across, down) = on_canvas(tab, x, y)
  tab.point_at(sea_canvas, across, down)
}

pub fn click_at(tab: BrowserTab, x: F64, y: F64) {
  point_at(tab, x, y)
  tab.pointer_down()
  tab.pointer_up()
}

pub fn color_at(tab: BrowserTab, x: F64, y: F64) -> TestColor {
  (across, down) = on_canvas(tab, x, y)
  tab.color_at(sea_canvas, across, down)
}

pub fn is_water(color: TestColor) -> Bool { color.b > color.r * 2 }

pub fn is_rock(color: TestColor) -> Bool { color.r < color.b < min(color.r * 2, 110) }

pub fn is_hull(color: TestColor) -> Bool { color.r > 180 and color.g < 90 }

// The size of grain that a color stands for, if any.
pub fn grain_of(color: TestColor) -> Grain? {
  if color.r > 150 and color.r > color.g * 3 / 2 { return :gravel }
  if color.r > 180 and color.g > color.b * 3 / 2 { return :sand }
  if color.r > 85 and color.r > color.g and color.b > color.g { return :mud }
  none
}

// How many grains above the bedrock the middle of a layer in one of the old beds is.
pub fn middle_of(sea: Sea, column: Int, slide: Int, grain: Grain) -> F64 {
  is_in_layer =
    sea.sediment.bed[column].map(deposit => deposit.slide == slide and deposit.grain == grain)
  F64(is_in_layer.find(true) else panic("no such layer"))
    + F64(is_in_layer.count(is_in => is_in)) / 2.0
}

// The size that's drawn at 8.50 km, where the sand of Slides 1 and 2 lies. A dimmed bed has none.
pub fn old_sands_shown(tab: BrowserTab, sea: Sea) -> List<Grain?> {
  [1, 2].map(slide => {
    depth = sea.terrain.bedrock[170] - middle_of(sea, 170, slide, :sand) * grain_height
    grain_of(color_at(tab, 170.0, depth))
  })
}

// The counts, the notebook and the bands.

pub fn sea_showing(tab: BrowserTab) -> Text { tab.texts(css(".sea-number")).join(", ") }

// What's aboard of each size.
pub fn holds(tab: BrowserTab) -> List<Text> { tab.texts(css(".sum > span:first-child")) }

pub fn notebook_lines(tab: BrowserTab) -> List<Text> { tab.texts(css(".notebook > *")) }

pub fn last_line(tab: BrowserTab) -> Text { tab.texts(css(".notebook p"))[1] }

// Each column is fifty meters farther out.
pub fn core_at(tab: BrowserTab, column: Int) {
  tab.type("Where to core", "{column}")
  wait(200ms)
}

// Places count from 0 at the top of the core.
pub fn band_at(place: Int) -> Text { css(".band:nth-of-type({place + 1})") }

pub fn kept_band(letter: Str, title: Str) -> Text {
  css(".core-{letter} " + `.band[aria-label^="` + title + `:"]`)
}

pub fn bands_of(tab: BrowserTab, letter: Str) -> List<Text> {
  List.filled_by(
    tab.count(css(".core-{letter} .band")),
    place => tab.name_of(css(".core-{letter} .band:nth-of-type({place + 1})")),
  )
}

// The rack.

pub fn keep_at(tab: BrowserTab, columns: [Int]) {
  for column in columns {
    core_at(tab, column)
    tab.click("Keep this core")
  }
}

pub fn open_rack_of(columns: [Int]) -> BrowserTab {
  tab = open_undrawn_sea()
  keep_at(tab, columns)
  tab.click("Open the rack")
  wait(200ms)
  tab
}

pub fn headings(tab: BrowserTab) -> List<Text> { tab.texts(css(".rack h3")) }

pub fn table_rows(tab: BrowserTab) -> List<Text> {
  tab.click("Table")
  rows = tab.texts(css(".totals tr")).filter(row => not row.is_empty())
  tab.click("Cores")
  rows
}

pub fn ribbons(tab: BrowserTab) -> List<Text> {
  List
    .filled_by(
      tab.count(css(".ribbon")),
      place => tab.name_of(css(".ribbon:nth-child({place + 1})")),
    )
    .sorted()
}

// It checks what the headings say, and that each core is drawn that far above the level's line.
pub fn expect_level_at(tab: BrowserTab, depths: [Int], first_length: Int) {
  (cores, line) = (tab.bounding_boxes(css(".kept-core")), tab.bounding_box(css(".level")))
  scale = cores[0].height / F64(first_length)
  for place, depth in depths {
    expect tab.texts(css(".rack header small"))[place].ends_with("level {thickness(depth)} down")
    expect is_near(cores[place].y + F64(depth) * scale, line.y)
    expect is_within(cores[place], BoundingBox { ..tab.bounding_box(css(".chart")), width: 2000.0 })
  }
}

pub fn expect_level_tops(tab: BrowserTab) {
  cores = tab.bounding_boxes(css(".kept-core"))
  expect cores.all(core => core.y == cores[0].y) and tab.count(css(".level")) == 0
  expect tab.value("Line up on") == "tops"
}

// Layout.

pub fn is_near(a: F64, b: F64) -> Bool { (a - b).abs() < 1.0 }

pub fn are_apart(a: BoundingBox, b: BoundingBox) -> Bool {
  a.x + a.width <= b.x + 0.5
    or b.x + b.width <= a.x + 0.5
    or a.y + a.height <= b.y + 0.5
    or b.y + b.height <= a.y + 0.5
}

pub fn is_within(box: BoundingBox, frame: BoundingBox) -> Bool {
  frame.x - 0.5 <= box.x
    and frame.y - 0.5 <= box.y
    and box.x + box.width <= frame.x + frame.width + 0.5
    and box.y + box.height <= frame.y + frame.height + 0.5
}

pub fn window_of(width: Int, height: Int) -> BoundingBox {
  BoundingBox { x: 0.0, y: 0.0, width: F64(width), height: F64(height) }
}

// `list` is the whole list of bands, including any of it that's scrolled out of sight.
pub data StoryLayout { sea: BoundingBox, notebook: BoundingBox, list: BoundingBox }

// The notebook is in the window, and has room for its title and all of its story.
pub fn expect_story_in_view(tab: BrowserTab, window: BoundingBox) -> StoryLayout {
  notebook = tab.bounding_box(css(".notebook"))
  [title, story, list] = tab.bounding_boxes(css(".notebook :is(h2, p)")) else panic("no story")
  expect is_within(notebook, window) and is_within(title, notebook) and is_within(story, notebook)
  StoryLayout { sea: tab.bounding_box(sea_canvas), notebook, list }
}

// The story, its whole list, the sea and a band's label are in view, and none covers another.
pub fn expect_label_beside_story(tab: BrowserTab, label: BoundingBox, window: BoundingBox) {
  StoryLayout { sea, notebook, list } = expect_story_in_view(tab, window)
  expect is_within(list, notebook) and is_within(sea, window) and is_within(label, window)
  expect are_apart(sea, notebook) and are_apart(sea, label) and are_apart(notebook, label)
}
