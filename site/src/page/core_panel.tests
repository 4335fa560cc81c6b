// Today's core, with its slider and its ruler.
import test_tabs { TestColor, css, wait }
import ../rules/grains { Grain }
import ../sea/sea { Sea }
import ./helpers { click_at, color_at, core_at, grain_of, middle_of, open_sea, open_undrawn_sea }

with test_tabs

const core_canvas = css("canvas.core")

fn is_white(color: TestColor) -> Bool { min(color.r, color.b) > 230 }

test "a click on the floor marks it, and pulls up its layers in order" {
  set_time_limit(12m)
  (tab, sea) = (open_sea(), Sea(1))
  (stack, floor) = (sea.sediment.bed[110], sea.terrain.floor[110])
  expect not is_white(color_at(tab, 110.0, floor - 3.0))
  click_at(tab, 110.0, floor + 1.0)
  wait(1s)
  expect is_white(color_at(tab, 110.0, floor - 3.0))
  expect List
    .filled_by(8, k => 26.0 + F64(k) * 4.0)
    .any(y => grain_of(color_at(tab, 110.6, y)) is not none)

  length = (F64(stack.size) / 100.0).to_fixed(2)
  expect tab.texts(css("aside h2")) == ["Core from 5.50 km out {length} m long"]
  expect tab.texts(css(".band strong")) == ["Slide 3", "Slide 2", "Slide 1"]

  // The middle of each of the nine layers is drawn as the size that's there, beside its label.
  (tube, labels) = (tab.bounding_box(core_canvas), tab.bounding_boxes(css(".band")))
  for slide in 1..=3 {
    label = labels[3 - slide]
    for grain in Grain.all {
      down = tube.height * (1.0 - middle_of(sea, 110, slide, grain) / 300.0)
      expect label.y < tube.y + down < label.y + label.height
      expect [20.0, 26.0, 32.0].any(
        across => grain_of(tab.color_at(core_canvas, across, down)) == grain
      )
    }
  }

  core_at(tab, 2)
  expect tab.is_visible("Bare rock. Nothing has stayed here.")
}

test "the ruler gives the depth below the core's top" {
  set_time_limit(12m)
  tab = open_sea()
  tube = tab.bounding_box(core_canvas)
  expect tab.texts(css(".ruler span"))[..3] == ["0 cm", "20 cm", "40 cm"]

  // The core is 2.51 m long, and its tube has room for 3 m.
  for (text, level) in [("0 cm", 251.0), ("2.00 m", 51.0)] {
    mark = tab.bounding_box(css(".ruler span", text: text))
    expect (mark.y + mark.height / 2.0 - tube.y - tube.height * (1.0 - level / 300.0)).abs() < 1.0
  }
}

test "holding an arrow key moves the core one column for each repeat" {
  set_time_limit(12m)
  tab = open_undrawn_sea()
  tab.set_frame_rate(60)
  for _ in 0..20 {
    tab.press_in("Where to core", "right")
    wait(33ms)
  }

  wait(200ms)
  expect tab.value("Where to core") == "180"
  expect tab.has_text(css("aside h2"), "Core from 9.00 km out")
}
