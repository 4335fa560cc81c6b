// Filling, reading and emptying the rack.
import test_tabs { BoundingBox, BrowserTab, css, wait }
import ./helpers {
  accept_new_sea, are_apart, bands_of, expect_label_beside_story, expect_level_at,
  expect_level_tops, go_to, headings, is_within, keep_at, kept_band, last_line, open_rack_of,
  open_undrawn_sea, open_with_longest_story, ribbons, table_rows, window_of,
}

with test_tabs

test "kept cores stand in order of distance, and take no grains" {
  set_time_limit(12m)
  tab = open_undrawn_sea()
  counts = tab.texts(css(".sum"))
  tab.click("Open the rack")
  expect tab.has_text(css(".rack"), "The rack is empty.")
  keep_at(tab, [160, 120, 215])
  wait(200ms)
  expect headings(tab)
    == ["Core B, Sea 1, 6.00 km out", "Core A, Sea 1, 8.00 km out", "Core C, Sea 1, 10.75 km out"]
  expect tab.texts(css(".rack header small"))[0] == "Kept at 0:00 · 3.06 m long"
  expect tab.texts(css(".sum")) == counts
  expect table_rows(tab) == [
    "Bed B Sea 1 6.00 km A Sea 1 8.00 km C Sea 1 10.75 km",
    "Slide 3 96 cm 75 cm 38 cm",
    "Slide 2 1.13 m 96 cm 49 cm",
    "Slide 1 97 cm 80 cm 41 cm",
    "Length 3.06 m 2.51 m 1.28 m",
  ]

  tab.click("Discard core A")
  keep_at(tab, [0])
  expect headings(tab)
    == ["Core A, Sea 1, 0.00 km out", "Core B, Sea 1, 6.00 km out", "Core C, Sea 1, 10.75 km out"]

  tab.click("Close the rack")
  expect tab.count(css(".rack")) == 0
  tab.reload()
  wait(300ms)
  expect tab.is_visible("0 kept")
}

test "a full rack outlasts the autopilot and a new sea" {
  set_time_limit(30m)
  tab = open_rack_of([34, 80, 110, 120, 160, 215])
  expect tab.is_disabled("The rack is full")
  (rows, before) = (table_rows(tab), tab.texts(css(".rack")))

  tab.click("Autopilot")
  tab.click("Fast")
  for _ in 0..90 {
    if tab.is_visible("Slide 5 is settling") { break }
    wait(1s)
  }

  expect tab.is_visible("Slide 5 is settling")
  expect tab.texts(css(".rack")) == before and table_rows(tab) == rows

  tab.click("New sea")
  expect tab.has_text(css("dialog"), "The kept cores stay.")
  tab.click("Cancel")
  expect tab.texts(css(".rack")) == before and tab.count(css(".marker")) == 6

  accept_new_sea(tab)
  expect tab.count(css(".marker")) == 0
  expect tab.texts(css(".rack")) == before and table_rows(tab) == rows
}

test "a kept core outlasts the scouring of its column, and shows what a later one has lost" {
  set_time_limit(30m)
  tab = open_undrawn_sea()
  keep_at(tab, [80])
  tab.click("Poke it loose")
  tab.click("Fast")
  wait(23_400ms)
  tab.click("Keep this core")
  tab.click("Open the rack")
  wait(200ms)
  expect headings(tab) == ["Core A, Sea 1, 4.00 km out", "Core B, Sea 1, 4.00 km out"]
  expect tab.texts(css(".rack header small"))
    == ["Kept at 0:00 · 33 cm long", "Kept at 1:10 · 49 cm long"]
  expect bands_of(tab, "a").map(label => Text(label.cut(',').0))
    == ["Slide 3: 12 cm", "Slide 2: 11 cm", "Slide 1: 10 cm"]
  expect bands_of(tab, "b").map(label => Text(label.cut(',').0))
    == ["Slide 4: 35 cm", "Slide 2: 4 cm", "Slide 1: 10 cm"]
  expect ribbons(tab)
    == ["Slide 1 ties A to B", "Slide 2 ties A to B", "Slide 3 tapers from A toward B"]
  expect table_rows(tab)[1..3] == ["Slide 4 Not yet 35 cm", "Slide 3 12 cm None"]

  tab.click(kept_band("a", "Slide 3"))
  expect last_line(tab) == "In core A: 12 cm, gravel up to mud."
  tab.type("Line up on", "Slide 3")
  expect_level_at(tab, [12, 35], 33)
  tab.click("Discard core A")
  expect_level_tops(tab)
}

test "a core that was kept before a slide was spent doesn't say where that slide's bed ends" {
  set_time_limit(30m)
  tab = open_undrawn_sea()
  tab.click("Poke it loose")
  wait(4800ms)
  keep_at(tab, [215])
  tab.click("Fast")
  wait(13_200ms)
  keep_at(tab, [0])
  wait(8100ms)
  keep_at(tab, [160, 215])
  tab.click("Open the rack")
  wait(200ms)
  expect tab.texts(css(".rack header small")).map(line => Text(line.cut_text(" ·").0))
    == ["Kept at 0:45", "Kept at 1:10", "Kept at 0:05", "Kept at 1:10"]

  for is_new_sea in [false, true] {
    if is_new_sea { accept_new_sea(tab) }
    expect table_rows(tab)[..5] == [
      "Bed B Sea 1 0.00 km C Sea 1 8.00 km A Sea 1 10.75 km D Sea 1 10.75 km",
      "Slide 4 None 24 cm Not yet 43 cm",
      "Slide 3 None 75 cm 38 cm 38 cm",
      "Slide 2 None 96 cm 49 cm 49 cm",
      "Slide 1 None 80 cm 41 cm 41 cm",
    ]
    expect ribbons(tab).filter(title => title.contains("tapers"))
      == [1, 2, 3, 4].map(slide => "Slide {slide} tapers from C toward B")
  }
}

fn read_kept_band(tab: BrowserTab, letter: Str, window: BoundingBox) {
  tab.tap(kept_band(letter, "Slide 4"))
  expect last_line(tab).starts_with("In core {letter.upper_ascii()}: ")

  label = tab.bounding_box(css(".core-{letter} " + `.band[aria-pressed="true"] span`))
  expect_label_beside_story(tab, label, window)
  expect label.height > 25.0 and is_within(label, tab.bounding_box(css(".chart")))
  expect are_apart(label, tab.bounding_box(css(".headings")))
}

test "on any screen, all of a full rack can be reached, with the sea and the story in view" {
  set_time_limit(30m)
  tab = open_with_longest_story()
  keep_at(tab, [80, 100, 110, 120, 160, 215])
  for (width, height) in [(390, 800), (360, 640), (667, 375), (932, 430), (870, 560), (1440, 900)] {
    window = window_of(width, height)
    tab.resize(width, height)
    tab.tap("Open the rack")
    wait(200ms)
    expect is_within(tab.bounding_box(css(".rack")), window)
    for letter in ["a", "b", "c", "d", "e", "f"] {
      // Two taps at one place with no time between them would count as a double press.
      wait(1s)
      read_kept_band(tab, letter, window)
    }

    expect tab.has_text(css(".notebook"), "It also swept up")
    expect not tab.overflows_horizontally(css("html"))

    tab.tap("Table")
    tab.scroll_by(css(".totals"), 2000.0, 2000.0)
    wait(200ms)
    last_entry = tab.bounding_boxes(css(".totals td")).last() else panic("no entries")
    expect is_within(last_entry, tab.bounding_box(css(".totals"))) and is_within(last_entry, window)
    expect not tab.overflows_horizontally(css("html"))
    tab.tap("Close")
  }
}

test "the rack can be filled, read, lined up and emptied from the keyboard" {
  set_time_limit(12m)
  tab = open_undrawn_sea()
  go_to(tab, "Keep this core")
  tab.press("enter")
  tab.press("space")
  go_to(tab, "Open the rack")
  tab.press("enter")
  expect tab.is_focused(css(".rack"))

  go_to(tab, "Line up on")
  tab.press("down")
  expect_level_at(tab, [75, 75], 251)
  go_to(tab, kept_band("b", "Slide 1"))
  tab.press("enter")
  expect last_line(tab) == "In core B: 80 cm, gravel up to mud."

  tab.press("home")
  expect tab.is_focused(kept_band("b", "Slide 3"))
  tab.press("end")
  expect tab.is_focused(kept_band("b", "Slide 1"))

  go_to(tab, "Discard core A", key: "shift+tab")
  tab.press("enter")
  expect headings(tab) == ["Core B, Sea 1, 8.00 km out"]
  go_to(tab, "Cores", key: "shift+tab")
  tab.press("right")
  go_to(tab, css(".totals"))
  expect tab.has_text(css(".totals"), "2.51 m")

  go_to(tab, "Close", key: "shift+tab")
  tab.press("enter")
  expect tab.is_focused("Open the rack")
}
