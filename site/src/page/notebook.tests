import ../rules/grains { Tally }

test "a slide's story gives each figure in its record" {
  released = Tally { gravel: 1200, sand: 3400, mud: 560 }
  slide = Slide { number: 5, x: 35.0, began: 125.0, released, scoured: 7800 }
  load = "1,200 grains of gravel, 3,400 of sand and 560 of mud"
  expect story(slide)
    == "It broke loose at 2:05, 1.75 km out, with {load}. On its way it scoured up 7,800."
  expect story(Slide { ..slide, began: none }) == "It ran before the ship came, and left {load}."
}

test "each phase has its own headline and commentary" {
  (phase, title, opening) = each(
    (Phase.loaded, "The shelf is loaded", "Click the heap"),
    (
      Phase.rushing(139),
      "Slide 7 is running",
      "It's doing 1.3 m/s along the floor, which is fast enough to scour sand.",
    ),
    (
      Phase.rushing(190),
      "Slide 7 is running",
      "It's doing 1.9 m/s along the floor, which is fast enough to scour even gravel.",
    ),
    (Phase.settling, "Slide 7 is settling", "Gravel sinks fastest"),
    (Phase.quiet, "The water has cleared", "Click the floor"),
    (Phase.pouring, "The ship is pouring", "Sand and gravel give"),
    (Phase.sinking, "The load is sinking", "Each size falls"),
    (Phase.full, "The water is full", "It can carry no more"),
    (Phase.spent, "The hold is empty", "Every grain is in the sea"),
  )
  expect headline(phase, 7) == title
  expect commentary(phase).starts_with(opening)
}
