import ./helpers { made_up, slide_of, up_to }

fn kept_of(core: Core, sea: Int = 1, spent: Set<SlideNumber> = up_to(6)) -> Kept {
  Kept { letter: :a, sea, core, time: 0.0, spent }
}

fn tied(left: Core, right: Core) -> List<Int> {
  ties_between(kept_of(left), kept_of(right)).map(tie => tie.left.slide).sorted()
}

fn first_mingled() -> Core { made_up([(4, 30), (5, 20), (4, 2), (6, 10)]) }

fn second_mingled(late: Int) -> Core { made_up([(4, 3), (5, 25), (4, late), (6, 8)]) }

test "of two ties that cross, the one with the thicker thin end is taken, or else the newer" {
  (late, slides) = each((12, [5, 6]), (20, [5, 6]), (21, [4, 6]))
  expect tied(first_mingled(), second_mingled(late)) == slides
  expect tied(second_mingled(late), first_mingled()) == slides
}

test "a main band is its slide's thickest, and the lowest of equals" {
  beds = main_beds(made_up([(4, 3), (0, 9), (4, 5), (5, 1), (4, 5)]))
  expect beds.map(bed => (bed.slide, bed.base, bed.top)) == [(4, 12, 17), (5, 17, 18)]
}

test "poured bands are never tied, and never taper" {
  heap = made_up([(0, 40)])
  expect tied(heap, heap).is_empty()
  expect tapering(kept_of(heap), kept_of(made_up([]), spent: up_to(3))).is_empty()
}

test "a bed tapers toward a neighbor that has none of it, unless that was kept too early" {
  core = made_up([(1, 5), (2, 5), (3, 5), (4, 5)])
  neighbor = kept_of(made_up([(2, 1)]), spent: up_to(3))
  expect tapering(kept_of(core), neighbor).map(bed => bed.slide) == [1, 3]
}

test "a later slide that's spent tapers, though an earlier one that isn't doesn't" {
  neighbor = kept_of(made_up([]), spent: Set.of([1, 2, 3, 5]))
  expect tapering(kept_of(made_up([(4, 5), (5, 5)])), neighbor).map(bed => bed.slide) == [5]
}

test "a slide whose tie is left out doesn't taper" {
  neighbor = kept_of(second_mingled(12))
  expect tapering(kept_of(first_mingled()), neighbor).is_empty()
}

test "nothing is tied to a core of another sea, or tapers toward it" {
  (sea, count) = each((1, 0), (2, 1), (3, 0))
  kept = kept_of(made_up([(1, 5), (2, 5)]), sea: 2)
  neighbor = kept_of(made_up([(2, 5)]), sea: sea)
  expect ties_between(kept, neighbor).size == count and tapering(kept, neighbor).size == count
}

test "mingled cores are lined up on the bases of a slide's main bands" {
  expect depth_of_level(kept_of(first_mingled()), :slide(slide_of(4))) == 62
  expect depth_of_level(kept_of(second_mingled(12)), :slide(slide_of(4))) == 20
  expect depth_of_level(kept_of(first_mingled()), :tops) == 0
}

test "a core of another sea is leveled at its own base, whatever its slides' numbers" {
  kept = kept_of(first_mingled(), sea: 2)
  expect [1, 2, 3].map(sea => depth_of_level(kept, :slide(slide_of(5, sea: sea)))) == [62, 32, 62]
}

test "a core without the slide is leveled on the highest main band of an older one, or its base" {
  core = made_up([(0, 2), (3, 10), (2, 5), (6, 7), (3, 1), (0, 4)])
  expect [1, 4, 7].map(slide => level_for(core, slide)) == [0, 17, 24]
  expect depth_of_level(kept_of(made_up([])), :slide(slide_of(3))) == 0
}

// Few slides and few thicknesses make for many crossings and many equals.
type Layer { slide: Int, thickness: Int } where 0 <= slide <= 5 and 1 <= thickness <= 4

fn core_of(layers: [Layer]) -> Core { made_up(layers.map(layer => (layer.slide, layer.thickness))) }

// The place and the thickness of a slide's main band.
fn model_main(core: Core, slide: Int) -> (Int, Int)? {
  var best: (Int, Int)? = none
  for place, band in core.bands {
    if band.slide == slide and band.deposits.size > (best?.1 else 0) {
      best = (place, band.deposits.size)
    }
  }

  best
}

test "ties match a slow model of the rule" (first: List<Layer>, second: List<Layer>) {
  (left, right) = (core_of(first), core_of(second))
  var taken = List<(Int, Int)>()
  for thinner in reverse 1..=left.length() {
    for slide in reverse 1..=5 {
      (from, from_size) = model_main(left, slide) else continue
      (to, to_size) = model_main(right, slide) else continue
      if min(from_size, to_size) == thinner and taken.all(((a, b)) => (a < from) == (b < to)) {
        taken.push((from, to))
      }
    }
  }

  expect ties_between(kept_of(left), kept_of(right)).map(tie => (tie.left.index, tie.right.index))
    == taken
}
