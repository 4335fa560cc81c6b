import ../rules/grains { Tally }
import ../sea/helpers { after_poke, pour_over_floor }

test "a slide's story gives each figure in its record" {
  released = Tally { gravel: 1200, sand: 3400, mud: 560 }
  slide = Slide { number: 5, x: 35.0, began: 125.0, released, scoured: 7800 }
  load = "1,200 grains of gravel, 3,400 of sand and 560 of mud"
  expect story(slide)
    == "It broke loose at 2:05, 1.75 km out, with {load}. On its way it scoured up 7,800."
  expect story(Slide { ..slide, swept: 24_000 })
    == "{story(slide)} It also swept up 24,000 poured grains."
  expect story(Slide { ..slide, swept: 1 }) == "{story(slide)} It also swept up 1 poured grain."
  expect story(Slide { ..slide, began: none }) == "It ran before the ship came, and left {load}."
}

test "each phase has its own headline and commentary" {
  (phase, title, opening) = each(
    (Phase.loaded, "The shelf is loaded", "Click the heap"),
    (
      Phase.rushing(139),
      "Slide 7 is running",
      "It's doing 1.3 m/s along the floor, which is fast enough to scour sand.",
    ),
    (
      Phase.rushing(190),
      "Slide 7 is running",
      "It's doing 1.9 m/s along the floor, which is fast enough to scour even gravel.",
    ),
    (Phase.settling, "Slide 7 is settling", "Gravel sinks fastest"),
    (Phase.quiet, "The water has cleared", "Click the floor"),
    (Phase.pouring, "The ship is pouring", "Sand and gravel give"),
    (Phase.sinking, "The load is sinking", "Each size falls"),
    (Phase.full, "The water is full", "It can carry no more"),
    (Phase.emptied, "The hold is empty", "Every grain is in the sea"),
  )
  expect headline(phase, 7) == title
  expect commentary(phase).starts_with(opening)
}

// The counts in a story, which all come after the word "with".
fn figures_in(text: Str) -> List<Int> {
  counts = text.cut_text(" with ").1 else panic("no counts")
  counts.words().list().filter_map(word => word.replace(",", "").replace(".", "").to_int())
}

test "the story of a slide that's poured into accounts for all of its grains" {
  set_time_limit(10m)
  is_poured_into = each(true, false)
  var survey = after_poke(2.0)
  if is_poured_into { pour_over_floor(edit survey, 60.0, 15.0) }
  survey.advance(80.0)

  text = story(survey.sea.slides[3])
  marked = survey.sea.sediment.bed.sum(stack => stack.count(deposit => deposit.slide == 4))
  expect figures_in(text).sum() >= marked
  expect figures_in(text).size == if is_poured_into { 5 } else { 4 }
  expect text.ends_with(" poured grains.") == is_poured_into
}
