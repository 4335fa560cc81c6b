// What the page does with no GPU, or while that has been taken away.
import test_tabs { css, open_tab, wait }
import ../rules/grains { Grain }
import ../sea/sea { Sea }
import ../sea/units { grain_height }
import ./helpers {
  accept_new_sea, click_at, color_at, grain_of, holds, old_sands_shown, open_sea, open_undrawn_sea,
  point_at, run_for,
}

with test_tabs

test "a browser with no GPU is told so" {
  expect open_tab("/").is_visible("This page needs WebGPU.")
}

test "the sea outlives a lost GPU, and a new sea starts afresh" {
  set_time_limit(12m)
  tab = open_sea()
  tab.click("Poke it loose")
  run_for(tab, 1s)
  tab.lose_gpu(missing_for: 1s)
  wait(2500ms)
  expect tab.is_visible("Slide 4 is running")
  expect old_sands_shown(tab, Sea(1))[1] == Grain.sand

  accept_new_sea(tab)
  wait(200ms)
  expect tab.is_visible("The shelf is loaded")
  expect grain_of(color_at(tab, 34.0, Sea(2).terrain.bedrock[34] - 67.0 * grain_height))
    == Grain.sand
}

test "the ship stops pouring if the pointer is let go while the GPU is away" {
  set_time_limit(12m)
  tab = open_undrawn_sea()
  full = holds(tab)
  point_at(tab, 160.0, 40.0)
  tab.pointer_down()
  wait(1s)
  tab.lose_gpu(missing_for: 1s)
  wait(500ms)
  tab.pointer_up()
  wait(4s)

  left = holds(tab)
  wait(1s)
  expect left != full and holds(tab) == left
}

test "whatever is asked for while the GPU is away is done once it's back" {
  set_time_limit(12m)
  tab = open_undrawn_sea()
  full = holds(tab)
  tab.lose_gpu(missing_for: 1s)
  wait(500ms)
  tab.click("Poke it loose")
  tab.click("Load the shelf")
  click_at(tab, 110.0, 95.0)
  wait(4s)
  expect tab.is_visible("Slide 4 is running")
  expect holds(tab) != full
  expect tab.has_text(css("aside h2"), "Core from 5.50 km out")
}
