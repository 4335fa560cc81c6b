import ../rules/helpers { made_up, up_to }

fn table_of(cores: [(List<(Int, Int)>, Int)]) -> List<Text> {
  var rack = Rack()
  for (bands, last_spent) in cores { rack.keep(1, made_up(bands), 0.0, up_to(last_spent)) }
  lines_for(rack).map(line => "{line.title}: {line.cells.join(", ")}")
}

test "an entry adds up all of its slide's bands, and not just the main one" {
  expect table_of([
    ([(4, 30), (5, 20), (4, 2), (6, 10)], 6),
    ([(4, 3), (5, 25), (4, 12), (6, 8)], 6),
  ])
    == [
      "Slide 6: 10 cm, 8 cm",
      "Slide 5: 20 cm, 25 cm",
      "Slide 4: 32 cm, 15 cm",
      "Length: 62 cm, 48 cm",
    ]
}

test "only a slide that wasn't spent when a core was kept is not yet there, and Poured comes last" {
  expect table_of([([], 9), ([(0, 70), (10, 1), (0, 40), (9, 2)], 10)]) == [
    "Slide 10: Not yet, 1 cm",
    "Slide 9: None, 2 cm",
    "Poured: None, 1.10 m",
    "Length: 0 cm, 1.13 m",
  ]
}

test "each slide is judged by itself, and one that isn't spent still shows what it has laid" {
  var rack = Rack()
  rack.keep(1, made_up([(6, 3)]), 0.0, Set.of([1, 2, 3, 5]))
  rack.keep(1, made_up([(4, 10), (5, 20), (6, 30)]), 0.0, up_to(6))
  expect lines_for(rack)[..3].map(line => "{line.title}: {line.cells[0]}")
    == ["Slide 6: 3 cm", "Slide 5: None", "Slide 4: Not yet"]
}

test "bare rock has only its length" { expect table_of([([], 3)]) == ["Length: 0 cm"] }

test "each sea's slides have rows of their own, and the seas share Poured" {
  var rack = Rack()
  rack.keep(1, made_up([(2, 10), (4, 20), (0, 5)]), 0.0, up_to(4))
  rack.keep(2, made_up([(2, 30)]), 0.0, up_to(3))
  rack.keep(2, made_up([(5, 40), (0, 7)]), 0.0, up_to(5))
  expect lines_for(rack).map(line => "{line.title}: {line.cells.join(", ")}") == [
    "Slide 5 of Sea 2: Other sea, Not yet, 40 cm",
    "Slide 2 of Sea 2: Other sea, 30 cm, None",
    "Slide 4 of Sea 1: 20 cm, Other sea, Other sea",
    "Slide 2 of Sea 1: 10 cm, Other sea, Other sea",
    "Poured: 5 cm, None, 7 cm",
    "Length: 35 cm, 30 cm, 47 cm",
  ]
}
