// The buttons, sliders and counts under the sea.
import test_tabs { css, wait }
import ../sea/sea { Sea }
import ./helpers { click_at, keep_at, open_sea, open_undrawn_sea, run_for }

with test_tabs

test "a load of sand alone leaves the ship, and every grain is still counted" {
  set_time_limit(12m)
  tab = open_sea()
  before = tab.texts(css(".sum"))
  aboard = Sea(1).sediment.hold.sand
  expect before[1]
    == "{aboard.with_commas()} aboard + 0 adrift + {(170_000 - aboard).with_commas()} settled = 170,000 grains"

  tab.type(css(".grain-gravel input"), "0")
  tab.type(css(".grain-mud input"), "0")
  expect tab.is_visible("Sand 100% of a load")
  tab.click("Load the shelf")
  tab.click("Fast")
  run_for(tab, 3s)
  after = tab.texts(css(".sum"))
  expect after[0] == before[0] and after[2] == before[2]
  expect after[1].starts_with("{(aboard - 10_000).with_commas()} aboard")
  expect after[1].ends_with("= 170,000 grains")
}

test "the load is poked after a few seconds, unless the autopilot is off" {
  set_time_limit(12m)
  has_autopilot = each(true, false)
  tab = open_undrawn_sea(has_autopilot: has_autopilot)
  tab.click("Fast")
  wait(2s)
  expect tab.is_visible("Slide 4 is running") == has_autopilot
}

test "every slider takes each key press at once, without waiting for a frame" {
  set_time_limit(12m)
  tab = open_undrawn_sea()
  click_at(tab, 110.0, 95.0)
  wait(200ms)

  sliders = [("Gravel", 3), ("Sand", 6), ("Mud", 6), ("Where to core", 110)]
  expect tab.count(css("input[type=range]")) == sliders.size
  for (name, start) in sliders {
    for presses in 1..=3 {
      tab.press_in(name, "left")
      expect tab.value(name) == "{start - presses}"
    }
  }
}

test "the sea's clock, by which a core is kept, runs at the pace that's chosen" {
  set_time_limit(12m)
  tab = open_undrawn_sea()
  tab.click("Slow")
  wait(30s)
  tab.click("Keep this core")
  tab.click("Pause")
  wait(10s)
  keep_at(tab, [215])
  tab.click("Open the rack")
  expect tab.texts(css(".rack header small"))
    == ["Kept at 0:10 · 2.51 m long", "Kept at 0:10 · 1.28 m long"]
}
