import ../rules/helpers { lay }

type Thickness = Int where 0 <= it <= 60
data Layer { is_poured: Bool, thickness: Thickness }
type Layers = List<Layer> where it.size <= 8

// How many of a column's grains a poke has to leave, worked out plainly from README.md's rule.
fn kept_by_rule(column: Column, stack: [Deposit]) -> Int {
  if column * 50 <= 3000 { return 0 }
  for level, deposit in stack {
    if deposit.slide is none and stack[level..].count(over => over.slide is not none) <= 40 {
      return level
    }
  }

  stack.size
}

test "a poke takes just the load beyond 3 km, and all of a nearer bed, whatever a current strips" (
  layers: Layers,
  stripped: Thickness,
) {
  (column, x) = each((60, 64.0), (61, 57.0), (160, 160.0))
  var dice = Dice(1), sediment = Sediment(), slide = Slide { number: 4, x, began: 0.0 }
  terrain = Terrain(edit dice)
  for layer in layers {
    lay(edit sediment, column, if layer.is_poured { none } else { 1 }, :sand, layer.thickness)
  }

  // The heap beside it makes sure that there's a slide.
  lay(edit sediment, column + 2, none, :sand, 100)

  before = sediment.bed[column]
  var collapse = Collapse.of(sediment, terrain, slide) else panic("no slide")

  for _ in 0..stripped {
    _ = sediment.scour(column, 200, Drift { at: vec2(0.0, 0.0) })
  }

  left = min(sediment.bed[column].size, kept_by_rule(column, before))
  for _ in 0..150 { collapse.step(edit slide, edit sediment, terrain, edit dice) }
  expect collapse.is_over() and sediment.bed[column] == before[..left]
}
