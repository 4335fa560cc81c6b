import ../rules/helpers { lay }
import ../rules/sediment { Sediment }
import ../sea/sea { Sea }

test "labels run from the top down, and each is beside its own band" {
  var sediment = Sediment()
  lay(edit sediment, 5, 7, :gravel, 100)
  lay(edit sediment, 5, 7, :mud, 260)
  lay(edit sediment, 5, none, :sand, 40)
  expect labels_for(Core(sediment, 5)) == [
    Label { slide: none, title: "Poured", detail: "40 cm, sand", bottom: 90.0, height: 10.0 },
    Label {
      slide: 7,
      title: "Slide 7",
      detail: "3.60 m, gravel up to mud",
      bottom: 0.0,
      height: 90.0,
    },
  ]
}

test "a slide's remains are listed from the top down, without the bands between them" {
  var sediment = Sediment()
  lay(edit sediment, 5, 4, :gravel, 105)
  lay(edit sediment, 5, 5, :sand, 30)
  lay(edit sediment, 5, none, :gravel, 2)
  lay(edit sediment, 5, 4, :mud, 8)
  core = Core(sediment, 5)
  expect remains(core, 4) == "8 cm, mud, over 1.05 m, gravel"
  expect remains(core, 5) == "30 cm, sand"
  expect remains(core, none) == "2 cm, gravel"
  expect remains(core, 6) == "nothing"
}

test "a short core leaves the top of its tube empty" {
  var sediment = Sediment()
  lay(edit sediment, 5, 1, :sand, 30)
  lay(edit sediment, 5, 2, :sand, 60)
  lay(edit sediment, 5, 3, :sand, 15)
  expect labels_for(Core(sediment, 5)).map(label => (label.bottom, label.height))
    == [(30.0, 5.0), (10.0, 20.0), (0.0, 10.0)]
}

test "a band is graded by its ends, whatever is in its middle, and despite a stray grain" {
  var sediment = Sediment()
  lay(edit sediment, 5, 4, :mud, 1)
  lay(edit sediment, 5, 4, :gravel, 3)
  lay(edit sediment, 5, 4, :sand, 12)
  lay(edit sediment, 5, 4, :mud, 3)
  lay(edit sediment, 5, 4, :gravel, 1)
  lay(edit sediment, 5, 5, :mud, 1)
  expect labels_for(Core(sediment, 5)).map(label => label.detail)
    == ["1 cm, mud", "20 cm, gravel up to mud"]
}

test "a label starts with the gravel at its band's base, unless that's only a trace" {
  sediment = Sea(1).sediment
  details = [34, 80, 165, 170, 175].map(
    column => labels_for(Core(sediment, column)).map(label => label.detail)
  )
  expect details[0] == ["4.71 m, gravel up to mud"]
  expect details[1][2] == "10 cm, gravel up to mud"
  expect details[2]
    == ["75 cm, gravel up to mud", "94 cm, gravel up to mud", "80 cm, gravel up to mud"]
  expect details[3][0] == "72 cm, gravel up to mud"
  expect details[4][1] == "64 cm, sand up to mud"
}

test thickness {
  99   => "99 cm"
  100  => "1.00 m"
  3461 => "34.61 m"
}
