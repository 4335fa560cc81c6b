import vectors { Vec2 }
import ../rules/sediment { Drift, Sediment }

fn lay(edit sediment: Sediment, slide: SlideNumber?, grain: Grain, count: Int) {
  for _ in 0..count {
    expect sediment.pour(grain, Drift { at: Vec2.zero(), slide })
    sediment.settle(0, 5)
  }
}

test "labels run from the top down, and each is beside its own band" {
  var sediment = Sediment()
  lay(edit sediment, 7, :gravel, 100)
  lay(edit sediment, 7, :mud, 260)
  lay(edit sediment, none, :sand, 40)
  expect labels_for(Core(sediment, 5)) == [
    Label { slide: none, title: "Poured", detail: "40 cm, sand", bottom: 90.0, height: 10.0 },
    Label {
      slide: 7,
      title: "Slide 7",
      detail: "3.60 m, gravel up to mud",
      bottom: 0.0,
      height: 90.0,
    },
  ]
}
