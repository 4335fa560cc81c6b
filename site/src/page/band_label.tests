// What pointing at a band, or choosing it, lights up and tells.
import test_tabs { BrowserTab, css, wait }
import ../rules/grains { Grain }
import ../sea/sea { Sea }
import ./helpers {
  band_at, color_at, core_at, keep_at, kept_band, last_line, notebook_lines, old_sands_shown,
  open_rack_of, open_sea, open_undrawn_sea, run_for,
}

with test_tabs

test "choosing a band lights up its slide's bed far from the core, and dims the others" {
  set_time_limit(12m)
  (tab, sea) = (open_sea(), Sea(1))
  tab.click(css(".band:nth-of-type(2)"))
  tab.hover("Play")
  wait(500ms)
  expect old_sands_shown(tab, sea) == [none, some(Grain.sand)]
  left = sea.sediment.bed[160].count(deposit => deposit.slide == 2)
  expect tab.texts(css(".notebook h2")) == ["Slide 2"]
  expect tab.has_text(css(".notebook"), "{sea.slides[1].released.sand.with_commas()} of sand")
  expect tab.has_text(css(".notebook"), "In this core: {left} cm")

  tab.press("escape")
  wait(500ms)
  expect old_sands_shown(tab, sea).all(shown => shown == Grain.sand)
}

fn red_over_slope(tab: BrowserTab) -> Int {
  floor = Sea(1).terrain.floor[62]
  List.filled_by(8, k => color_at(tab, 62.0, floor - 1.5 - F64(k) * 0.5).r).sum()
}

test "a new slide's band tops the core, and choosing it shows the paths that its grains took" {
  set_time_limit(12m)
  tab = open_undrawn_sea()
  tab.click("Poke it loose")
  tab.click("Fast")
  wait(9s)
  tab.click("Pause")
  run_for(tab, 500ms)
  expect tab.texts(css(".band strong"))[..2] == ["Slide 4", "Slide 3"]

  (before, counts) = (red_over_slope(tab), tab.texts(css(".sum")))
  tab.hover(css(".band:nth-of-type(1)"))
  wait(200ms)
  expect red_over_slope(tab) > before + 200
  expect tab.has_text(css(".notebook"), "It broke loose at 0:00, 1.70 km out")
  expect tab.texts(css(".sum")) == counts
}

test "after two slides have mingled, each band leads to its own slide, and lists all that it left" {
  set_time_limit(12m)
  tab = open_undrawn_sea()
  tab.click("Fast")
  for button in ["Poke it loose", "Load the shelf", "Poke it loose"] {
    tab.click(button)
    wait(3s)
  }

  wait(4s)
  tab.click("Pause")

  // Somewhere in the first basin, slide 4's late mud has landed on slide 5's bed.
  for column in 100..140 {
    core_at(tab, column)
    if tab.count(css(`.band[aria-label^="Slide 4"]`)) > 1 { break }
  }

  labels = List.filled_by(tab.count(css(".band")), place => tab.name_of(band_at(place)))
  expect labels.count(label => label.starts_with("Slide 4: ")) > 1
  for number in 1..=5 {
    prefix = "Slide {number}: "
    details = labels.filter_map(label => label.strip_prefix(prefix))
    tab.press_in(
      band_at(labels.find_where(label => label.starts_with(prefix)) else panic("no band")),
      "enter",
    )
    expect tab.texts(css(".notebook h2")) == ["Slide {number}"]
    expect tab.texts(css(".notebook p"))[1] == "In this core: {details.join(", over ")}."
  }
}

test "a kept band lights its slide in the sea and in every core, and the story ends with its core" {
  set_time_limit(12m)
  (tab, sea) = (open_rack_of([120, 215, 160]), Sea(1))
  tab.hover(kept_band("a", "Slide 3"))
  expect last_line(tab) == "In core A: 96 cm, gravel up to mud."
  tab.press_in(kept_band("b", "Slide 2"), "enter")
  tab.hover("Play")
  run_for(tab, 500ms)
  expect tab.texts(css(".notebook h2")) == ["Slide 2"]
  expect last_line(tab).starts_with("In core B: 49 cm, ")
  expect tab.texts(css(".band:not(.dimmed) strong")) == List.filled(4, Text("Slide 2"))
  expect old_sands_shown(tab, sea) == [none, some(Grain.sand)]

  // The same slide in another core takes the story there, and discarding that core lets go.
  tab.set_gpu_drawing(false)
  tab.click(css("aside .band:nth-of-type(2)"))
  expect last_line(tab) == "In this core: 96 cm, gravel up to mud."
  tab.click(kept_band("a", "Slide 2"))
  tab.click("Discard core B")
  expect last_line(tab) == "In core A: 1.13 m, gravel up to mud."
  tab.click("Discard core A")
  keep_at(tab, [100])
  expect tab.texts(css(".notebook h2")) == ["The shelf is loaded"]
}

test "a chosen Poured band says that no slide laid it, and dims every slide's band" {
  set_time_limit(12m)
  tab = open_undrawn_sea()
  core_at(tab, 34)
  tab.press_in(band_at(0), "enter")
  expect notebook_lines(tab) == [
    "Poured from the ship",
    "These grains weren't laid by any slide.",
    "In this core: 4.71 m, gravel up to mud.",
  ]

  core_at(tab, 160)
  expect last_line(tab) == "In this core: nothing."
  expect tab.count(css(".band")) == 3 and tab.count(css(".band.dimmed")) == 3
}

test "a slide stays chosen as the core moves, and choosing its band elsewhere lets go" {
  set_time_limit(12m)
  tab = open_undrawn_sea()
  tab.press_in(band_at(1), "enter")
  core_at(tab, 0)
  expect notebook_lines(tab)[0] == "Slide 2" and last_line(tab) == "In this core: nothing."
  core_at(tab, 120)
  expect last_line(tab) == "In this core: 1.13 m, gravel up to mud."
  tab.press_in(band_at(1), "enter")
  expect notebook_lines(tab)[0] == "The shelf is loaded"
}
