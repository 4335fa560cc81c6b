import test_tabs { BoundingBox, BrowserTab, css, wait }
import ../rules/grains { Grain }
import ../sea/sea { Sea }
import ../sea/units { grain_height }
import ./helpers {
  accept_new_sea, are_apart, bands_of, color_at, expect_level_at, expect_level_tops, go_to,
  grain_of, headings, is_near, is_within, keep_at, kept_band, last_line, middle_of, on_canvas,
  open_rack_of, open_undrawn_sea, ribbons, run_for, table_rows,
}

with test_tabs

test "kept cores stand in order of distance, and take no grains" {
  set_time_limit(12m)
  tab = open_undrawn_sea()
  counts = tab.texts(css(".sum"))
  tab.click("Open the rack")
  expect tab.has_text(css(".rack"), "The rack is empty.")
  keep_at(tab, [160, 120, 215])
  wait(200ms)
  expect headings(tab)
    == ["Core B, Sea 1, 6.00 km out", "Core A, Sea 1, 8.00 km out", "Core C, Sea 1, 10.75 km out"]
  expect tab.texts(css(".rack header small"))[0] == "Kept at 0:00 · 3.06 m long"
  expect tab.texts(css(".sum")) == counts
  expect table_rows(tab) == [
    "Bed B Sea 1 6.00 km A Sea 1 8.00 km C Sea 1 10.75 km",
    "Slide 3 96 cm 75 cm 38 cm",
    "Slide 2 1.13 m 96 cm 49 cm",
    "Slide 1 97 cm 80 cm 41 cm",
    "Length 3.06 m 2.51 m 1.28 m",
  ]

  tab.click("Discard core A")
  keep_at(tab, [0])
  expect headings(tab)
    == ["Core A, Sea 1, 0.00 km out", "Core B, Sea 1, 6.00 km out", "Core C, Sea 1, 10.75 km out"]

  tab.click("Close the rack")
  expect tab.count(css(".rack")) == 0
  tab.reload()
  wait(300ms)
  expect tab.is_visible("0 kept")
}

test "a full rack outlasts the autopilot and a new sea" {
  set_time_limit(30m)
  tab = open_rack_of([34, 80, 110, 120, 160, 215])
  expect tab.is_disabled("The rack is full")
  (rows, before) = (table_rows(tab), tab.texts(css(".rack")))

  tab.click("Autopilot")
  tab.click("Fast")
  for _ in 0..90 {
    if tab.is_visible("Slide 5 is settling") { break }
    wait(1s)
  }

  expect tab.is_visible("Slide 5 is settling")
  expect tab.texts(css(".rack")) == before and table_rows(tab) == rows

  tab.click("New sea")
  expect tab.has_text(css("dialog"), "The kept cores stay.")
  tab.click("Cancel")
  expect tab.texts(css(".rack")) == before and tab.count(css(".marker")) == 6

  accept_new_sea(tab)
  expect tab.count(css(".marker")) == 0
  expect tab.texts(css(".rack")) == before and table_rows(tab) == rows
}

test "the old sea's core can't be kept as the new sea's" {
  set_time_limit(12m)
  tab = open_undrawn_sea()
  tab.lose_gpu(missing_for: 1s)
  wait(300ms)
  accept_new_sea(tab)
  expect tab.is_disabled("Keep this core")
  wait(3s)
  expect tab.is_enabled("Keep this core")
}

test "each kept core has a marker on the floor at its place, which the scale measures" {
  set_time_limit(12m)
  (tab, floor) = (open_undrawn_sea(), Sea(1).terrain.floor)
  keep_at(tab, [160, 120, 215])
  for button in ["Open the rack", "Close the rack"] {
    tab.click(button)
    wait(200ms)
    expect tab.texts(css(".marker text")) == ["B", "A", "C"]
    places = tab.bounding_boxes(css(".marker .place"))
    for index, column in [120, 160, 215] {
      (x, y) = on_canvas(tab, F64(column), floor[column])
      place = places[index]
      expect place.x < x < place.x + place.width and place.y < y < place.y + place.height
    }

    tick = tab.bounding_box(css(".scale span", text: "8 km"))
    expect places[1].x < tick.x < places[1].x + places[1].width
  }
}

test "kept cores are drawn to one scale with their tops level, even after the GPU has been lost" {
  set_time_limit(12m)
  (tab, sea) = (open_rack_of([160, 120, 215]), Sea(1))
  tab.lose_gpu(missing_for: 1s)
  run_for(tab, 3s)
  (chart, tubes) = (tab.bounding_box(css(".chart")), tab.bounding_boxes(css(".kept-core canvas")))
  scale = tubes[0].height / 306.0
  expect tubes[0].height > chart.height * 0.6 and is_within(tubes[0], chart)
  expect tubes.all(tube => tube.y == tubes[0].y)
  expect is_near(tubes[1].height, 251.0 * scale) and is_near(tubes[2].height, 128.0 * scale)

  mark = tab.bounding_box(css(".core-a .ruler span", text: "2.00 m"))
  expect is_near(mark.y + mark.height / 2.0, tubes[1].y + 200.0 * scale)
  for slide in 1..=3 {
    label = tab.bounding_box(kept_band("a", "Slide {slide}"))
    for grain in [Grain.sand, Grain.mud] {
      down = (251.0 - middle_of(sea, 160, slide, grain)) * scale
      expect label.y < tubes[1].y + down < label.y + label.height
      expect [12.0, 16.0, 20.0].any(
        across => grain_of(tab.color_at(css(".core-a canvas"), across, down)) == grain
      )
    }
  }
}

test "a kept band lights its slide in the sea and in every core, and the story ends with its core" {
  set_time_limit(12m)
  (tab, sea) = (open_rack_of([120, 215, 160]), Sea(1))
  tab.hover(kept_band("a", "Slide 3"))
  expect last_line(tab) == "In core A: 96 cm, gravel up to mud."
  tab.press_in(kept_band("b", "Slide 2"), "enter")
  tab.hover("Play")
  run_for(tab, 500ms)
  expect tab.texts(css(".notebook h2")) == ["Slide 2"]
  expect last_line(tab).starts_with("In core B: 49 cm, ")
  expect tab.texts(css(".band:not(.dimmed) strong")) == List.filled(4, Text("Slide 2"))
  sand_depths =
    [1, 2].map(slide => sea.terrain.bedrock[170] - middle_of(sea, 170, slide, :sand) * grain_height)
  expect sand_depths.map(y => grain_of(color_at(tab, 170.0, y))) == [none, some(Grain.sand)]

  // The same slide in another core takes the story there, and discarding that core lets go.
  tab.set_gpu_drawing(false)
  tab.click(css("aside .band:nth-of-type(2)"))
  expect last_line(tab) == "In this core: 96 cm, gravel up to mud."
  tab.click(kept_band("a", "Slide 2"))
  tab.click("Discard core B")
  expect last_line(tab) == "In core A: 1.13 m, gravel up to mud."
  tab.click("Discard core A")
  keep_at(tab, [100])
  expect tab.texts(css(".notebook h2")) == ["The shelf is loaded"]
}

fn zoom_all_the_way(tab: BrowserTab) {
  while tab.attribute("Zoom in", "aria-disabled") != "true" and tab.is_enabled("Zoom in") {
    tab.press_in("Zoom in", "enter")
  }
}

test "zooming in lets a band of 1 cm be read and chosen, and scrolling draws the rest" {
  set_time_limit(12m)
  (tab, thin) = (open_rack_of([0, 34, 60]), kept_band("c", "Slide 3"))
  expect bands_of(tab, "a").is_empty() and tab.has_text(css(".core-a"), "Bare rock.")
  expect bands_of(tab, "b")[0].starts_with("Poured: 4.71 m") and bands_of(tab, "b").size == 1
  expect bands_of(tab, "c") == ["Slide 3: 1 cm, mud"]
  expect tab.count(css(".tie")) == 0 and ribbons(tab) == ["Slide 3 tapers from C toward B"]
  expect tab.texts(css(".core-c .band span")).all(text => text.is_empty())
  expect table_rows(tab)[2] == "Poured None 4.71 m None"

  zoom_all_the_way(tab)
  expect tab.texts(thin) == ["Slide 3 1 cm, mud"]
  expect is_within(tab.bounding_box(css(".core-c .band span")), tab.bounding_box(thin))
  tab.click(thin)
  expect last_line(tab) == "In core C: 1 cm, mud."
  tab.press("escape")
  tab.press_in("Discard core C", "tab")
  tab.press("tab")
  tab.press("enter")
  expect last_line(tab) == "In core C: 1 cm, mud."

  // The heap has mud at its top and gravel at its base, and its label stays in view.
  for (distance, grain) in [(-20_000.0, Grain.mud), (20_000.0, Grain.gravel)] {
    tab.scroll_by(css(".chart"), 0.0, distance)
    run_for(tab, 500ms)
    tab.set_gpu_drawing(false)
    (chart, picture) = (tab.bounding_box(css(".chart")), tab.bounding_box(css(".core-b canvas")))
    down = chart.y + chart.height / 2.0 - picture.y
    expect [12.0, 16.0, 20.0].any(
      across => grain_of(tab.color_at(css(".core-b canvas"), across, down)) == grain
    )
    expect is_within(tab.bounding_box(css(".core-b .band span")), chart)
  }

  expect tab.texts(css(".core-b .ruler span")).last() == "4.71 m"
}

test "the rack lines up on a slide, and goes back to level tops" {
  set_time_limit(12m)
  tab = open_rack_of([160, 120, 215])
  expect tab.texts(css(".rack option")) == ["Level tops", "Slide 3", "Slide 2", "Slide 1"]
  tab.type("Line up on", "Slide 2")
  expect_level_at(tab, [209, 171, 87], 306)
  tab.click("Discard core A")
  expect_level_at(tab, [209, 87], 306)

  // However far it's zoomed in, lining up brings the level into view.
  zoom_all_the_way(tab)
  tab.type("Line up on", "Slide 1")
  expect tab.bounding_box(css(".level")).overlaps(tab.bounding_box(css(".chart")))
  tab.type("Line up on", "Level tops")
  expect_level_tops(tab)
}

test "cores with no older slide are lined up by their bases" {
  set_time_limit(12m)
  tab = open_rack_of([0, 34, 60])
  tab.type("Line up on", "Slide 3")
  line = tab.bounding_box(css(".level"))
  bases = ["b", "c"].map(letter => tab.bounding_box(css(".core-{letter}")))
  expect bases.all(core => is_near(core.y + core.height, line.y))
  expect is_near(tab.bounding_box(css(".bare")).y, line.y + 7.0)
  tab.click("Discard core C")
  expect tab.count(css(".level")) == 0 and tab.value("Line up on") == "tops"
}

test "each slide is tied across each gap, and a discarded core's neighbors are tied straight" {
  set_time_limit(12m)
  tab = open_rack_of([160, 120, 215])
  expect ribbons(tab)
    == [1, 2, 3].flat_map(slide => ["Slide {slide} ties A to C", "Slide {slide} ties B to A"])
  tab.click("Discard core A")
  expect ribbons(tab) == [1, 2, 3].map(slide => "Slide {slide} ties B to C")

  // Slide 2's ribbon reaches from the top of its band in C to the base of its band in B.
  ribbon = tab.bounding_box(css(`.ribbon[aria-label^="Slide 2"]`))
  (left, right) =
    (tab.bounding_box(kept_band("b", "Slide 2")), tab.bounding_box(kept_band("c", "Slide 2")))
  expect (ribbon.y - right.y).abs() < 3.0 and (ribbon.x + ribbon.width - right.x).abs() < 3.0
  expect (ribbon.y + ribbon.height - left.y - left.height).abs() < 3.0
}

test "a kept core outlasts the scouring of its column, and shows what a later one has lost" {
  set_time_limit(30m)
  tab = open_undrawn_sea()
  keep_at(tab, [80])
  tab.click("Poke it loose")
  tab.click("Fast")
  wait(23_400ms)
  tab.click("Keep this core")
  tab.click("Open the rack")
  wait(200ms)
  expect headings(tab) == ["Core A, Sea 1, 4.00 km out", "Core B, Sea 1, 4.00 km out"]
  expect tab.texts(css(".rack header small"))
    == ["Kept at 0:00 · 33 cm long", "Kept at 1:10 · 49 cm long"]
  expect bands_of(tab, "a").map(label => Text(label.cut(',').0))
    == ["Slide 3: 12 cm", "Slide 2: 11 cm", "Slide 1: 10 cm"]
  expect bands_of(tab, "b").map(label => Text(label.cut(',').0))
    == ["Slide 4: 35 cm", "Slide 2: 4 cm", "Slide 1: 10 cm"]
  expect ribbons(tab)
    == ["Slide 1 ties A to B", "Slide 2 ties A to B", "Slide 3 tapers from A toward B"]
  expect table_rows(tab)[1..3] == ["Slide 4 Not yet 35 cm", "Slide 3 12 cm None"]

  tab.click(kept_band("a", "Slide 3"))
  expect last_line(tab) == "In core A: 12 cm, gravel up to mud."
  tab.type("Line up on", "Slide 3")
  expect_level_at(tab, [12, 35], 33)
  tab.click("Discard core A")
  expect_level_tops(tab)
}

test "a core that was kept before a slide was spent doesn't say where that slide's bed ends" {
  set_time_limit(30m)
  tab = open_undrawn_sea()
  tab.click("Poke it loose")
  wait(4800ms)
  keep_at(tab, [215])
  tab.click("Fast")
  wait(13_200ms)
  keep_at(tab, [0])
  wait(8100ms)
  keep_at(tab, [160, 215])
  tab.click("Open the rack")
  wait(200ms)
  expect tab.texts(css(".rack header small")).map(line => Text(line.cut_text(" ·").0))
    == ["Kept at 0:45", "Kept at 1:10", "Kept at 0:05", "Kept at 1:10"]

  for is_new_sea in [false, true] {
    if is_new_sea { accept_new_sea(tab) }
    expect table_rows(tab)[..5] == [
      "Bed B Sea 1 0.00 km C Sea 1 8.00 km A Sea 1 10.75 km D Sea 1 10.75 km",
      "Slide 4 None 24 cm Not yet 43 cm",
      "Slide 3 None 75 cm 38 cm 38 cm",
      "Slide 2 None 96 cm 49 cm 49 cm",
      "Slide 1 None 80 cm 41 cm 41 cm",
    ]
    expect ribbons(tab).filter(title => title.contains("tapers"))
      == [1, 2, 3, 4].map(slide => "Slide {slide} tapers from C toward B")
  }
}

// The label, the whole story and the sea are in the window, and none covers another.
fn expect_kept_story_in_view(tab: BrowserTab, letter: Str, window: BoundingBox) {
  (sea, notebook) = (tab.bounding_box(css("canvas.sea")), tab.bounding_box(css(".notebook")))
  label = tab.bounding_box(css(".core-{letter} " + `.band[aria-pressed="true"] span`))
  expect last_line(tab).starts_with("In core {letter.upper_ascii()}: ")
  expect [sea, notebook, label].all(box => is_within(box, window)) and label.height > 25.0
  expect tab.bounding_boxes(css(".notebook :is(h2, p)")).all(text => is_within(text, notebook))
  expect are_apart(sea, notebook) and are_apart(sea, label) and are_apart(notebook, label)
  expect is_within(label, tab.bounding_box(css(".chart")))
  expect are_apart(label, tab.bounding_box(css(".headings")))
}

test "on any screen, all of a full rack can be reached, with the sea and the story in view" {
  set_time_limit(30m)
  tab = open_undrawn_sea()

  // A slide that's poured into has the longest story.
  tab.click("Fast")
  tab.click("Poke it loose")
  tab.click("Load the shelf")
  wait(10s)
  tab.click("Pause")
  keep_at(tab, [80, 100, 110, 120, 160, 215])
  for (width, height) in [(390, 800), (360, 640), (667, 375), (932, 430), (870, 560), (1440, 900)] {
    window = BoundingBox { x: 0.0, y: 0.0, width: F64(width), height: F64(height) }
    tab.resize(width, height)
    tab.tap("Open the rack")
    wait(200ms)
    expect is_within(tab.bounding_box(css(".rack")), window)
    for letter in ["a", "b", "c", "d", "e", "f"] {
      // Two taps at one place with no time between them would count as a double press.
      wait(1s)
      tab.tap(kept_band(letter, "Slide 4"))
      expect_kept_story_in_view(tab, letter, window)
    }

    expect tab.has_text(css(".notebook"), "It also swept up")
    expect not tab.overflows_horizontally(css("html"))

    tab.tap("Table")
    tab.scroll_by(css(".totals"), 2000.0, 2000.0)
    wait(200ms)
    last_entry = tab.bounding_boxes(css(".totals td")).last() else panic("no entries")
    expect is_within(last_entry, tab.bounding_box(css(".totals"))) and is_within(last_entry, window)
    expect not tab.overflows_horizontally(css("html"))
    tab.tap("Close")
  }
}

test "the rack can be filled, read, lined up and emptied from the keyboard" {
  set_time_limit(12m)
  tab = open_undrawn_sea()
  go_to(tab, "Keep this core")
  tab.press("enter")
  tab.press("space")
  go_to(tab, "Open the rack")
  tab.press("enter")
  expect tab.is_focused(css(".rack"))

  go_to(tab, "Line up on")
  tab.press("down")
  expect_level_at(tab, [75, 75], 251)
  go_to(tab, kept_band("b", "Slide 1"))
  tab.press("enter")
  expect last_line(tab) == "In core B: 80 cm, gravel up to mud."

  tab.press("home")
  expect tab.is_focused(kept_band("b", "Slide 3"))
  tab.press("end")
  expect tab.is_focused(kept_band("b", "Slide 1"))

  go_to(tab, "Discard core A", key: "shift+tab")
  tab.press("enter")
  expect headings(tab) == ["Core B, Sea 1, 8.00 km out"]
  go_to(tab, "Cores", key: "shift+tab")
  tab.press("right")
  go_to(tab, css(".totals"))
  expect tab.has_text(css(".totals"), "2.51 m")

  go_to(tab, "Close", key: "shift+tab")
  tab.press("enter")
  expect tab.is_focused("Open the rack")
}
