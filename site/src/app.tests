import test_tabs { BrowserTab, TestColor, css, open_blank_tab, open_tab, wait }
import ./picture/scene { camera_for }

with test_tabs

const sea_canvas = css("canvas.sea")

fn open_sea() -> BrowserTab {
  tab = open_blank_tab()
  tab.add_gpu()
  tab.resize(960, 540)
  tab.set_frame_rate(10)
  tab.visit("/")
  wait(300ms)
  tab
}

// Where a point in the sea is on its canvas.
fn on_canvas(tab: BrowserTab, x: F64, y: F64) -> (F64, F64) {
  box = tab.bounding_box(sea_canvas)
  camera = camera_for(F32(box.width / box.height))
  (
    x / F64(camera.size.x) * box.width,
    (y - F64(camera.top_left.y)) / F64(camera.size.y) * box.height,
  )
}

fn color_at(tab: BrowserTab, x: F64, y: F64) -> TestColor {
  (across, down) = on_canvas(tab, x, y)
  tab.color_at(sea_canvas, across, down)
}

fn is_water(color: TestColor) -> Bool { color.b > color.r * 2 }

fn is_rock(color: TestColor) -> Bool { color.r < color.b < min(color.r * 2, 110) }

test "the sky is over the water, which darkens toward a floor that's deepest on the right" {
  tab = open_sea()
  (shallow, deep) = (color_at(tab, 220.0, 6.0), color_at(tab, 220.0, 66.0))
  expect color_at(tab, 120.0, -3.0).r > 200
  expect is_water(shallow) and is_water(deep) and shallow.g > deep.g * 3
  expect is_rock(color_at(tab, 20.0, 66.0))
}

test "a browser with no GPU is told so" {
  expect open_tab("/").is_visible("This page needs WebGPU.")
}
