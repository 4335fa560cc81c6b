import ./helpers { made_up, slide_of, up_to }
import ./sediment { Column }

fn rack_at(columns: [Column]) -> Rack {
  var rack = Rack()
  for column in columns { rack.keep(1, made_up([], column: column), 0.0, up_to(3)) }
  rack
}

fn letters_of(rack: Rack) -> Text { rack.cores.map(kept => "{kept.letter.title}").join("") }

test "cores stand in order of distance, and a discarded one's letter is used again" {
  var rack = rack_at([160, 120, 215])
  expect letters_of(rack) == "BAC"
  rack.discard(:a)
  expect letters_of(rack) == "BC"
  rack.keep(1, made_up([], column: 230), 0.0, up_to(3))
  expect letters_of(rack) == "BCA"
}

test "at one place the earlier core is first, whatever its letter, and though no time has passed" {
  var rack = rack_at([80, 80])
  rack.discard(:a)
  rack.keep(1, made_up([], column: 80), 0.0, up_to(3))
  expect letters_of(rack) == "BA"
}

test "cores stand by sea, the oldest first, and the seas share the six letters" {
  var rack = rack_at([34, 200])
  for (sea, column) in [(2, 20), (2, 0), (10, 0), (2, 20), (10, 5)] {
    rack.keep(sea, made_up([], column: Column(column)), 0.0, up_to(3))
  }

  expect letters_of(rack) == "ABDCFE" and rack.free_letter() is none
}

test "a seventh core is refused" {
  expect rack_at([6, 5, 4, 3, 2]).free_letter() == Letter.f
  rack = rack_at([6, 5, 4, 3, 2, 1, 0])
  expect letters_of(rack) == "FEDCBA" and rack.free_letter() is none
}

test "the rack stays lined up on a slide for as long as any core has it" {
  var rack = Rack()
  for bands in [[(2, 1), (10, 1)], [(10, 1), (0, 1)], [(3, 1), (2, 1)]] {
    rack.keep(1, made_up(bands), 0.0, up_to(10))
  }

  expect rack.slides() == [slide_of(10), slide_of(3), slide_of(2)]
  rack.line_up_on(:slide(slide_of(10)))
  rack.discard(:a)
  expect rack.datum == :slide(slide_of(10))
  rack.discard(:b)
  rack.keep(1, made_up([(10, 1)]), 0.0, up_to(10))
  expect rack.datum == :tops
}

test "a slide of another sea doesn't stand in for the one that the rack is lined up on" {
  var rack = Rack()
  rack.keep(1, made_up([(2, 1), (9, 1)]), 0.0, up_to(9))
  rack.keep(2, made_up([(2, 1)]), 0.0, up_to(3))
  expect rack.slides() == [slide_of(2, sea: 2), slide_of(9), slide_of(2)]
  rack.line_up_on(:slide(slide_of(2)))
  expect rack.datum == :slide(slide_of(2))
  rack.discard(:a)
  expect rack.datum == :tops
}
