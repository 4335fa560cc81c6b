// What the shaders in ../picture draw of the sea, as seen on the page.
import test_tabs { BrowserTab, css, wait }
import ../picture/fish
import ../picture/plankton
import ../picture/whale
import ../rules/grains { Grain }
import ../sea/sea { Sea }
import ../sea/units { grain_height }
import ./helpers {
  accept_new_sea, click_at, color_at, grain_of, is_hull, is_rock, is_water, open_sea,
  open_undrawn_sea, point_at, run_for,
}

with test_tabs

test "the sky is over the water, which darkens toward a floor that's deepest on the right" {
  set_time_limit(12m)
  tab = open_sea()
  (shallow, deep) = (color_at(tab, 220.0, 6.0), color_at(tab, 220.0, 66.0))
  expect color_at(tab, 120.0, -3.0).r > 200
  expect is_water(shallow) and is_water(deep) and shallow.g > deep.g * 3
  expect is_rock(color_at(tab, 20.0, 66.0))
}

test "each layer of the load on the shelf is drawn at its own height" {
  set_time_limit(12m)
  (tab, bedrock) = (open_sea(), Sea(1).terrain.bedrock[34])
  layers = [17.0, 67.0, 128.0, 175.0, 440.0, 520.0].map(
    level => grain_of(color_at(tab, 34.0, bedrock - level * grain_height))
  )
  expect layers == [some(Grain.gravel), some(:sand), some(:mud), some(:gravel), some(:mud), none]
}

// How many of some points that are a little above the slope have something other than water.
fn cloudy_points(tab: BrowserTab) -> Int {
  terrain = Sea(1).terrain
  [64.0, 70.0, 76.0, 82.0, 88.0].count(
    x => not is_water(color_at(tab, x, terrain.floor_at(x) - 3.0))
  )
}

test "a poke turns the load into a cloud that runs down the slope" {
  set_time_limit(12m)
  tab = open_sea()
  expect cloudy_points(tab) == 0
  expect tab.is_visible("The shelf is loaded")

  // A ring of light invites the poke.
  peak = Sea(1).terrain.floor[34]
  expect List.filled_by(12, k => peak - 2.0 - F64(k) * 0.5).any(y => color_at(tab, 34.0, y).r > 110)

  click_at(tab, 34.0, 20.0)
  run_for(tab, 6s)
  expect cloudy_points(tab) >= 4
  expect tab.is_visible("Slide 4 is running")
  expect is_water(color_at(tab, 215.0, 76.0))
}

test "the ship sails to a press in the water, and pours there" {
  set_time_limit(12m)
  tab = open_sea()
  expect is_hull(color_at(tab, 92.0, -0.8))
  point_at(tab, 160.0, 40.0)
  tab.pointer_down()
  run_for(tab, 2500ms)
  expect tab.is_visible("Hold to pour")
  expect is_hull(color_at(tab, 160.0, -0.8)) and not is_hull(color_at(tab, 92.0, -0.8))
  expect color_at(tab, 160.0, 30.0).r > color_at(tab, 163.0, 30.0).r + 20
  expect color_at(tab, 160.0, 43.0).r > 100
}

test "poured gravel is drawn as it falls, and as a new bed once it has landed" {
  set_time_limit(12m)
  (tab, floor) = (open_undrawn_sea(), Sea(1).terrain.floor[215])
  tab.type(css(".grain-sand input"), "0")
  tab.type(css(".grain-mud input"), "0")
  point_at(tab, 215.0, floor - 12.0)
  tab.pointer_down()
  wait(4s)
  tab.pointer_up()

  // The cloud builds up from frame to frame, so with no frames before this, only the grains show.
  tab.click("Pause")
  run_for(tab, 500ms)
  expect [214.0, 215.0, 216.0].any(x => grain_of(color_at(tab, x, floor - 9.0)) == Grain.gravel)
  expect tab.texts(css(".sum"))[1].contains("+ 0 adrift")

  tab.click("Fast")
  run_for(tab, 2s)
  expect grain_of(color_at(tab, 215.0, floor - 1.0)) == Grain.gravel
}

// Plankton are tiny, so this looks just where they are.
fn green_along_stroke(tab: BrowserTab) -> List<Int> {
  places = List.filled_by(plankton.drifter_count, k => plankton.birthplace(k).to_f64())
  in_stroke = places.filter(at => 148.0 < at.x < 168.0 and 42.0 < at.y < 46.0)
  in_stroke[..5].map(at => color_at(tab, at.x + 0.3, at.y).g)
}

test "plankton glow where the pointer stirs the water" {
  set_time_limit(48m)
  tab = open_sea()
  before = green_along_stroke(tab)
  for _ in 0..3 {
    for x in 0..12 { point_at(tab, 140.0 + F64(x) * 3.0, 44.0) }
  }

  wait(100ms)
  after = green_along_stroke(tab)
  expect List.filled_by(after.size, k => after[k] - before[k]).any(gain => gain > 50)
}

test "there are fish over the floor, and a whale in the distance" {
  set_time_limit(12m)
  tab = open_sea()
  expect fish.hatch(Sea(1))[..6]
      .count(one => color_at(tab, F64(one.at.x) + 0.3, F64(one.at.y)).r > 100)
    >= 4

  at = whale.place_at(0).to_f64()
  expect color_at(tab, at.x, at.y).g < color_at(tab, at.x, at.y + 6.0).g - 15
}

test "a new sea doesn't show the last one's cloud" {
  set_time_limit(12m)
  tab = open_sea()
  tab.click("Poke it loose")
  run_for(tab, 6s)
  tab.click("Pause")
  expect cloudy_points(tab) >= 4
  accept_new_sea(tab)
  wait(200ms)
  expect cloudy_points(tab) == 0
}

// Mud isn't drawn grain by grain, so only the cloud can show it.
test "however a paused picture is started afresh, it's cloudy just if there's mud adrift" {
  set_time_limit(48m)
  tab = open_sea()
  tab.type(css(".grain-gravel input"), "0")
  tab.type(css(".grain-sand input"), "0")
  point_at(tab, 107.0, 29.0)
  tab.pointer_down()
  run_for(tab, 2s)
  tab.pointer_up()
  tab.click("Pause")
  expect not is_water(color_at(tab, 107.0, 31.0))

  tab.set_gpu_drawing(false)
  if each(true, false) {
    tab.lose_gpu(missing_for: 1s)
    wait(1900ms)
    tab.set_gpu_drawing(true)
  } else {
    // Drawing starts at the last moment, so that the first picture is the new sea's.
    tab.click("New sea")
    tab.set_gpu_drawing(true)
    tab.click("Start over")
  }

  wait(700ms)
  expect is_water(color_at(tab, 107.0, 31.0)) == tab.texts(css(".sum"))[2].contains("+ 0 adrift")
}
