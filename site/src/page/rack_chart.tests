// How the kept cores are drawn, zoomed, lined up and tied.
import test_tabs { BrowserTab, css, wait }
import ../rules/grains { Grain }
import ../sea/sea { Sea }
import ./helpers {
  bands_of, expect_level_at, expect_level_tops, grain_of, is_near, is_within, kept_band, last_line,
  middle_of, open_rack_of, ribbons, run_for, table_rows,
}

with test_tabs

test "kept cores are drawn to one scale with their tops level, even after the GPU has been lost" {
  set_time_limit(12m)
  (tab, sea) = (open_rack_of([160, 120, 215]), Sea(1))
  tab.lose_gpu(missing_for: 1s)
  run_for(tab, 3s)
  (chart, tubes) = (tab.bounding_box(css(".chart")), tab.bounding_boxes(css(".kept-core canvas")))
  scale = tubes[0].height / 306.0
  expect tubes[0].height > chart.height * 0.6 and is_within(tubes[0], chart)
  expect tubes.all(tube => tube.y == tubes[0].y)
  expect is_near(tubes[1].height, 251.0 * scale) and is_near(tubes[2].height, 128.0 * scale)

  mark = tab.bounding_box(css(".core-a .ruler span", text: "2.00 m"))
  expect is_near(mark.y + mark.height / 2.0, tubes[1].y + 200.0 * scale)
  for slide in 1..=3 {
    label = tab.bounding_box(kept_band("a", "Slide {slide}"))
    for grain in [Grain.sand, Grain.mud] {
      down = (251.0 - middle_of(sea, 160, slide, grain)) * scale
      expect label.y < tubes[1].y + down < label.y + label.height
      expect [12.0, 16.0, 20.0].any(
        across => grain_of(tab.color_at(css(".core-a canvas"), across, down)) == grain
      )
    }
  }
}

fn zoom_all_the_way(tab: BrowserTab) {
  while tab.attribute("Zoom in", "aria-disabled") != "true" and tab.is_enabled("Zoom in") {
    tab.press_in("Zoom in", "enter")
  }
}

test "zooming in lets a band of 1 cm be read and chosen, and scrolling draws the rest" {
  set_time_limit(12m)
  (tab, thin) = (open_rack_of([0, 34, 60]), kept_band("c", "Slide 3"))
  expect bands_of(tab, "a").is_empty() and tab.has_text(css(".core-a"), "Bare rock.")
  expect bands_of(tab, "b")[0].starts_with("Poured: 4.71 m") and bands_of(tab, "b").size == 1
  expect bands_of(tab, "c") == ["Slide 3: 1 cm, mud"]
  expect tab.count(css(".tie")) == 0 and ribbons(tab) == ["Slide 3 tapers from C toward B"]
  expect tab.texts(css(".core-c .band span")).all(text => text.is_empty())
  expect table_rows(tab)[2] == "Poured None 4.71 m None"

  zoom_all_the_way(tab)
  expect tab.texts(thin) == ["Slide 3 1 cm, mud"]
  expect is_within(tab.bounding_box(css(".core-c .band span")), tab.bounding_box(thin))
  tab.click(thin)
  expect last_line(tab) == "In core C: 1 cm, mud."
  tab.press("escape")
  tab.press_in("Discard core C", "tab")
  tab.press("tab")
  tab.press("enter")
  expect last_line(tab) == "In core C: 1 cm, mud."

  // The heap has mud at its top and gravel at its base, and its label stays in view.
  for (distance, grain) in [(-20_000.0, Grain.mud), (20_000.0, Grain.gravel)] {
    tab.scroll_by(css(".chart"), 0.0, distance)
    run_for(tab, 500ms)
    tab.set_gpu_drawing(false)
    (chart, picture) = (tab.bounding_box(css(".chart")), tab.bounding_box(css(".core-b canvas")))
    down = chart.y + chart.height / 2.0 - picture.y
    expect [12.0, 16.0, 20.0].any(
      across => grain_of(tab.color_at(css(".core-b canvas"), across, down)) == grain
    )
    expect is_within(tab.bounding_box(css(".core-b .band span")), chart)
  }

  expect tab.texts(css(".core-b .ruler span")).last() == "4.71 m"
}

test "the rack lines up on a slide, and goes back to level tops" {
  set_time_limit(12m)
  tab = open_rack_of([160, 120, 215])
  expect tab.texts(css(".rack option")) == ["Level tops", "Slide 3", "Slide 2", "Slide 1"]
  tab.type("Line up on", "Slide 2")
  expect_level_at(tab, [209, 171, 87], 306)
  tab.click("Discard core A")
  expect_level_at(tab, [209, 87], 306)

  // However far it's zoomed in, lining up brings the level into view.
  zoom_all_the_way(tab)
  tab.type("Line up on", "Slide 1")
  expect tab.bounding_box(css(".level")).overlaps(tab.bounding_box(css(".chart")))
  tab.type("Line up on", "Level tops")
  expect_level_tops(tab)
}

test "cores with no older slide are lined up by their bases" {
  set_time_limit(12m)
  tab = open_rack_of([0, 34, 60])
  tab.type("Line up on", "Slide 3")
  line = tab.bounding_box(css(".level"))
  bases = ["b", "c"].map(letter => tab.bounding_box(css(".core-{letter}")))
  expect bases.all(core => is_near(core.y + core.height, line.y))
  expect is_near(tab.bounding_box(css(".bare")).y, line.y + 7.0)
  tab.click("Discard core C")
  expect tab.count(css(".level")) == 0 and tab.value("Line up on") == "tops"
}

test "each slide is tied across each gap, and a discarded core's neighbors are tied straight" {
  set_time_limit(12m)
  tab = open_rack_of([160, 120, 215])
  expect ribbons(tab)
    == [1, 2, 3].flat_map(slide => ["Slide {slide} ties A to C", "Slide {slide} ties B to A"])
  tab.click("Discard core A")
  expect ribbons(tab) == [1, 2, 3].map(slide => "Slide {slide} ties B to C")

  // Slide 2's ribbon reaches from the top of its band in C to the base of its band in B.
  ribbon = tab.bounding_box(css(`.ribbon[aria-label^="Slide 2"]`))
  (left, right) =
    (tab.bounding_box(kept_band("b", "Slide 2")), tab.bounding_box(kept_band("c", "Slide 2")))
  expect (ribbon.y - right.y).abs() < 3.0 and (ribbon.x + ribbon.width - right.x).abs() < 3.0
  expect (ribbon.y + ribbon.height - left.y - left.height).abs() < 3.0
}

fn heights(tab: BrowserTab) -> List<F64> {
  tab.bounding_boxes(css(".kept-core")).map(core => core.height)
}

test "a zoom outlasts a visit to the table, and only the lining up outlasts closing the rack" {
  set_time_limit(12m)
  tab = open_rack_of([160, 120])
  tab.type("Line up on", "Slide 2")
  first = heights(tab)
  for _ in 0..2 { tab.press_in("Zoom in", "enter") }
  zoomed = heights(tab)
  expect is_near(zoomed[0], first[0] * 4.0) and is_near(zoomed[1], first[1] * 4.0)

  tab.click("Table")
  tab.click("Cores")
  expect heights(tab) == zoomed

  tab.click("Close the rack")
  tab.click("Open the rack")
  wait(200ms)
  expect heights(tab) == first
  expect_level_at(tab, [209, 171], 306)
}
