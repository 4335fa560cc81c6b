import test_tabs { becomes_true, css, wait }
import ../rules/grains { Tally }
import ../sea/helpers as sea_helpers { after_poke, pour_over_floor }
import ./helpers { open_undrawn_sea, point_at }

test "a slide's story gives each figure in its record" {
  released = Tally { gravel: 1200, sand: 3400, mud: 560 }
  slide = Slide { number: 5, x: 35.0, began: 125.0, released, scoured: 7800 }
  load = "1,200 grains of gravel, 3,400 of sand and 560 of mud"
  expect story(slide)
    == "It broke loose at 2:05, 1.75 km out, with {load}. On its way it scoured up 7,800."
  expect story(Slide { ..slide, swept: 24_000 })
    == "{story(slide)} It also swept up 24,000 poured grains."
  expect story(Slide { ..slide, swept: 1 }) == "{story(slide)} It also swept up 1 poured grain."
  expect story(Slide { ..slide, began: none }) == "It ran before the ship came, and left {load}."
}

test "each phase has its own headline and commentary" {
  (phase, title, opening) = each(
    (Phase.loaded, "The shelf is loaded", "Click the heap"),
    (
      Phase.running(139),
      "Slide 7 is running",
      "It's doing 1.3 m/s along the floor, which is fast enough to scour sand.",
    ),
    (
      Phase.running(190),
      "Slide 7 is running",
      "It's doing 1.9 m/s along the floor, which is fast enough to scour even gravel.",
    ),
    (Phase.settling, "Slide 7 is settling", "Gravel sinks fastest"),
    (Phase.quiet, "The water has cleared", "Click the floor"),
    (Phase.pouring, "The ship is pouring", "Sand and gravel give"),
    (Phase.sinking, "The load is sinking", "Each size falls"),
    (Phase.full, "The water is full", "It can carry no more"),
    (Phase.emptied, "The hold is empty", "Every grain is in the sea"),
  )
  expect headline(phase, 7) == title
  expect commentary(phase).starts_with(opening)
}

// The counts in a story, which all come after the word "with".
fn figures_in(text: Str) -> List<Int> {
  counts = text.cut_text(" with ").1 else panic("no counts")
  counts.words().list().filter_map(word => word.replace(",", "").replace(".", "").to_int())
}

test "the story of a slide that's poured into accounts for all of its grains" {
  set_time_limit(10m)
  is_poured_into = each(true, false)
  var survey = after_poke(2.0)
  if is_poured_into { pour_over_floor(edit survey, 60.0, 15.0) }
  survey.advance(80.0)

  text = story(survey.sea.slides[3])
  marked = survey.sea.sediment.bed.sum(stack => stack.count(deposit => deposit.slide == 4))
  expect figures_in(text).sum() >= marked
  expect figures_in(text).size == if is_poured_into { 5 } else { 4 }
  expect text.ends_with(" poured grains.") == is_poured_into
}

test "the headline names a slide as it breaks loose, and then the one with most of the cloud"
    with test_tabs {
  set_time_limit(12m)
  tab = open_undrawn_sea()
  tab.click("Poke it loose")
  wait(5s)
  tab.click("Poke it loose")
  wait(300ms)
  expect tab.texts(css(".notebook h2")) == ["Slide 5 is running"]
  wait(15_700ms)
  expect tab.texts(css(".notebook h2"))[0].starts_with("Slide 4 is ")
}

test "once every grain has been poured, the page says that the hold is empty" with test_tabs {
  set_time_limit(80m)
  tab = open_undrawn_sea()
  tab.click("Poke it loose")
  tab.click("Fast")

  // The pipe moves along the basin, since one heap of all the grains would reach the waves.
  point_at(tab, 100.0, 30.0)
  tab.pointer_down()
  for second in 0..90 {
    if tab.texts(css(".sum")).all(sum => sum.starts_with("0 aboard")) { break }
    expect not tab.is_visible("The hold is empty")
    point_at(tab, 100.0 + F64(second % 14) * 10.0, 90.0)
    wait(1s)
  }

  tab.pointer_up()

  // A slide that's poured into before it's spent can be kept going for as long as the pour lasts.
  expect becomes_true(10s, () => not tab.is_visible("Slide 4 is running"))
  expect tab.texts(css(".notebook h2")) == ["The hold is empty"]
  expect tab.has_text(css(".notebook"), "Every grain is in the sea now.")
}
