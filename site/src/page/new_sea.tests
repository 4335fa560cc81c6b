// Starting a new sea, and what becomes of the rack and a chosen band.
import test_tabs { BrowserTab, css, wait }
import ../rules/grains { Grain }
import ../sea/sea { Sea }
import ./helpers {
  accept_new_sea, bands_of, expect_level_at, expect_level_tops, go_to, headings, is_within, keep_at,
  kept_band, last_line, notebook_lines, old_sands_shown, open_rack_of, open_undrawn_sea, ribbons,
  run_for, sea_showing, table_rows, window_of,
}

with test_tabs

fn markers(tab: BrowserTab) -> List<Text> { tab.texts(css(".marker text")) }

fn expect_fresh_second_sea(tab: BrowserTab) {
  expect tab.texts(css(".sum span:first-child"))
    == ["71,402 aboard", "155,011 aboard", "133,238 aboard"]
  expect tab.texts(css("aside h2")) == ["Core from 8.00 km out 2.35 m long"]
}

test "each new sea that's accepted adds one to the sea's number, until a reload" {
  set_time_limit(12m)
  tab = open_undrawn_sea()
  tab.click("New sea")
  tab.click("Cancel")
  expect sea_showing(tab) == "Sea 1"
  for number in 2..=3 {
    accept_new_sea(tab)
    expect sea_showing(tab) == "Sea {number}"
  }

  tab.reload()
  expect sea_showing(tab) == "Sea 1"
}

test "a new sea leaves the kept cores and their ties, and takes away their markers" {
  set_time_limit(12m)
  tab = open_rack_of([160, 120])
  expect sea_showing(tab) == "Sea 1"
  tab.click("New sea")
  expect tab.has_text(css("dialog"), "the beds that you've laid are lost. The kept cores stay.")
  tab.click("Cancel")
  expect sea_showing(tab) == "Sea 1" and markers(tab) == ["B", "A"]

  accept_new_sea(tab)
  expect sea_showing(tab) == "Sea 2" and markers(tab).is_empty()
  expect headings(tab) == ["Core B, Sea 1, 6.00 km out", "Core A, Sea 1, 8.00 km out"]
  expect tab.texts(css(".rack header small"))
    == ["Kept at 0:00 · 3.06 m long", "Kept at 0:00 · 2.51 m long"]
  expect ribbons(tab) == [1, 2, 3].map(slide => "Slide {slide} ties B to A")
  expect_fresh_second_sea(tab)
}

test "a new sea starts the same if nothing was kept" {
  set_time_limit(12m)
  tab = open_undrawn_sea()
  accept_new_sea(tab)
  expect_fresh_second_sea(tab)
}

// The first sea's heap, and then the second's heap and its bare rock.
fn keep_from_two_seas(tab: BrowserTab) {
  keep_at(tab, [34])
  accept_new_sea(tab)
  keep_at(tab, [20, 0])
  tab.click("Open the rack")
  wait(200ms)
}

test "cores and columns stand by sea, and only the showing sea's have markers" {
  set_time_limit(12m)
  tab = open_undrawn_sea()
  keep_from_two_seas(tab)
  expect headings(tab)
    == ["Core A, Sea 1, 1.70 km out", "Core C, Sea 2, 0.00 km out", "Core B, Sea 2, 1.00 km out"]
  expect markers(tab) == ["C", "B"]
  expect table_rows(tab) == [
    "Bed A Sea 1 1.70 km C Sea 2 0.00 km B Sea 2 1.00 km",
    "Poured 4.71 m None 1.74 m",
    "Length 4.71 m 0 cm 1.74 m",
  ]
}

test "a full rack is still full in a new sea, until a core is discarded" {
  set_time_limit(12m)
  tab = open_rack_of(List.filled(6, 34))
  accept_new_sea(tab)
  expect tab.is_disabled("The rack is full")
  tab.click("Discard core C")
  keep_at(tab, [0])
  expect headings(tab)
    == ["A", "B", "D", "E", "F"].map(letter => "Core {letter}, Sea 1, 1.70 km out")
      + ["Core C, Sea 2, 0.00 km out"]
  expect markers(tab) == ["C"]
}

test "the rack stays lined up on its own sea's slide, and isn't tied to the new sea's" {
  set_time_limit(12m)
  tab = open_rack_of([160, 120])
  tab.type("Line up on", "Slide 2")
  accept_new_sea(tab)
  expect_level_at(tab, [209, 171], 306)

  keep_at(tab, [160])
  expect_level_at(tab, [209, 171, 235], 306)
  expect ribbons(tab) == [1, 2, 3].map(slide => "Slide {slide} ties B to A")
  expect tab.texts(css(".rack option"))
    == ["Level tops"] + [2, 1].flat_map(sea => [3, 2, 1].map(slide => "Slide {slide} of Sea {sea}"))

  tab.type("Line up on", "Slide 1 of Sea 2")
  expect_level_at(tab, [306, 251, 235], 306)
  tab.click("Discard core C")
  expect_level_tops(tab)
}

test "a kept core outlasts several new seas, but not a reload" {
  set_time_limit(12m)
  tab = open_rack_of([34])
  for _ in 0..3 { accept_new_sea(tab) }
  expect sea_showing(tab) == "Sea 4" and headings(tab) == ["Core A, Sea 1, 1.70 km out"]
  expect bands_of(tab, "a").map(label => Text(label.cut(',').0)) == ["Poured: 4.71 m"]

  tab.reload()
  wait(300ms)
  expect sea_showing(tab) == "Sea 1" and tab.is_visible("0 kept")
}

test "on a phone, the sea's number and every heading can be read, and an old core discarded" {
  set_time_limit(12m)
  (tab, window) = (open_undrawn_sea(), window_of(390, 800))
  tab.resize(390, 800)
  keep_from_two_seas(tab)
  expect sea_showing(tab) == "Sea 2" and is_within(tab.bounding_box(css(".sea-number")), window)
  for place in 1..=3 {
    heading = css(".rack header:nth-child({place})")
    expect is_within(tab.bounding_box(heading), window) and not tab.overflows_horizontally(heading)
    tab.scroll_by(css(".chart"), 292.0, 0.0)
    wait(200ms)
  }

  expect not tab.overflows_horizontally(css("html"))
  tab.tap("Table")
  for place in 2..=4 {
    heading = css(".totals thead th:nth-child({place})")
    expect is_within(tab.bounding_box(heading), tab.bounding_box(css(".totals")))
    expect is_within(tab.bounding_box(heading), window) and not tab.overflows_horizontally(heading)
  }

  expect not tab.overflows_horizontally(css("html"))
  tab.press_in("Table", "left")
  go_to(tab, "Discard core A")
  tab.press("enter")
  expect headings(tab) == ["Core C, Sea 2, 0.00 km out", "Core B, Sea 2, 1.00 km out"]
}

test "the last core's heading has room for a sea and a distance of two digits each" {
  set_time_limit(12m)
  tab = open_undrawn_sea()
  tab.resize(360, 640)
  for _ in 0..9 { accept_new_sea(tab) }
  keep_at(tab, [215, 215])
  tab.click("Open the rack")
  wait(200ms)
  expect headings(tab)[1] == "Core B, Sea 10, 10.75 km out"
  bar = tab.bounding_box(css(".headings"))
  expect tab.bounding_boxes(css(".rack header > *")).all(part => is_within(part, bar))
}

test "an earlier sea's band tells its own slide's story, as that stood when the sea was left" {
  set_time_limit(30m)
  tab = open_undrawn_sea()
  tab.click("Fast")
  tab.click("Poke it loose")
  wait(10s)
  keep_at(tab, [110])
  tab.click("Open the rack")
  wait(1s)
  tab.click("Pause")
  wait(200ms)
  stories = [2, 4].map(slide => {
    tab.hover(kept_band("a", "Slide {slide}"))
    (slide, notebook_lines(tab))
  })

  // The second sea has another Slide 2 and no Slide 4, and the third has a Slide 4 of its own.
  for is_poked in [false, true] {
    accept_new_sea(tab)
    if is_poked { tab.click("Poke it loose") }
    wait(200ms)
    for (slide, story) in stories {
      tab.click(kept_band("a", "Slide {slide}"))
      expect story[0] == "Slide {slide}" and last_line(tab).starts_with("In core A: ")
      expect notebook_lines(tab) == ["Slide {slide} of Sea 1"] + story[1..]
    }
  }

  tab.click(css("aside .band:nth-of-type(2)"))
  expect notebook_lines(tab)[0] == "Slide 2" and notebook_lines(tab)[1] != stories[0].1[1]
}

// How many bands are lit in the first sea's cores, the second's and today's, and how many ribbons.
fn lit(tab: BrowserTab) -> List<Int> {
  [
    tab.count(css(":is(.core-a, .core-b) .band:not(.dimmed)")),
    tab.count(css(":is(.core-c, .core-d) .band:not(.dimmed)")),
    tab.count(css("aside .band:not(.dimmed)")),
    tab.count(css(".ribbon:not(.dimmed)")),
  ]
}

test "a band lights up only its own sea's beds" {
  set_time_limit(12m)
  (tab, second) = (open_rack_of([160, 120]), Sea(2))
  accept_new_sea(tab)
  keep_at(tab, [160, 120])
  expect lit(tab) == [6, 6, 3, 6]
  for (letter, counts, older_bed) in [
    ("a", [2, 0, 0, 1], some(Grain.sand)),
    ("c", [0, 2, 1, 1], none),
  ] {
    tab.click(kept_band(letter, "Slide 2"))
    run_for(tab, 500ms)
    expect lit(tab) == counts
    expect old_sands_shown(tab, second) == [older_bed, some(Grain.sand)]
    tab.set_gpu_drawing(false)
  }
}

test "even a Poured band lights up only its own sea's" {
  set_time_limit(12m)
  tab = open_rack_of([34])
  accept_new_sea(tab)
  keep_at(tab, [34])
  expect tab.texts(css("aside .band strong")) == ["Poured"]
  for (letter, counts) in [("a", [1, 0, 0]), ("b", [0, 1, 1])] {
    tab.click(kept_band(letter, "Poured"))
    expect [".core-a", ".core-b", "aside"].map(core => tab.count(css("{core} .band:not(.dimmed)")))
      == counts
  }
}

test "the autopilot waits while an earlier sea's band is being read" {
  set_time_limit(12m)
  tab = open_rack_of([160])
  accept_new_sea(tab)
  tab.click(kept_band("a", "Slide 2"))
  tab.click("Autopilot")
  tab.click("Fast")
  wait(4s)
  expect tab.texts(css(".sum")).all(sum => sum.contains("+ 0 adrift"))
  tab.press("escape")
  wait(4s)
  expect tab.is_visible("Slide 4 is running")
}

test "a band that's chosen in the old sea's core is let go when the new sea's core shows" {
  set_time_limit(12m)
  tab = open_undrawn_sea()
  tab.lose_gpu(missing_for: 1s)
  wait(300ms)
  accept_new_sea(tab)
  tab.click(css("aside .band:nth-of-type(2)"))
  expect notebook_lines(tab)[0] == "Slide 2 of Sea 1"
  wait(3s)
  expect notebook_lines(tab)[0] == "The shelf is loaded"
}

test "the old sea's core can't be kept as the new sea's" {
  set_time_limit(12m)
  tab = open_undrawn_sea()
  tab.lose_gpu(missing_for: 1s)
  wait(300ms)
  accept_new_sea(tab)
  expect tab.is_disabled("Keep this core")
  wait(3s)
  expect tab.is_enabled("Keep this core")
}
