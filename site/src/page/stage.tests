// Several pointers on the sea at once.
import test_tabs { BrowserTab, css, wait }
import ./helpers {
  band_at, color_at, holds, is_hull, on_canvas, open_undrawn_sea, point_at, run_for, sea_canvas,
}

with test_tabs

fn finger_at(tab: BrowserTab, finger: Int, x: F64, y: F64) {
  (across, down) = on_canvas(tab, x, y)
  tab.finger_down(sea_canvas, across, down, finger: finger)
}

fn is_pouring(tab: BrowserTab) -> Bool {
  wait(1s)
  before = holds(tab)
  wait(500ms)
  holds(tab) != before
}

test "a second finger doesn't take over the first one's press" {
  set_time_limit(12m)
  tab = open_undrawn_sea()
  tab.resize(390, 800)
  finger_at(tab, 1, 120.0, 40.0)
  wait(500ms)
  finger_at(tab, 2, 200.0, 95.0)
  tab.finger_up(finger: 2)
  expect is_pouring(tab)
  run_for(tab, 500ms)
  expect is_hull(color_at(tab, 120.0, -0.8))

  tab.set_gpu_drawing(false)
  tab.finger_up(finger: 1)
  expect not is_pouring(tab)
  expect tab.has_text(css("aside h2"), "Core from 8.00 km out")
}

type Hand = mouse | thumb | finger

fn put_down(tab: BrowserTab, hand: Hand, x: F64, y: F64) {
  if hand != :mouse { return finger_at(tab, Int(hand), x, y) }
  point_at(tab, x, y)
  tab.pointer_down()
}

fn drag_to(tab: BrowserTab, hand: Hand, x: F64, y: F64) {
  if hand == :mouse { return point_at(tab, x, y) }
  (across, down) = on_canvas(tab, x, y)
  tab.finger_move(sea_canvas, across, down, finger: Int(hand))
}

fn lift(tab: BrowserTab, hand: Hand) {
  if hand == :mouse { tab.pointer_up() } else { tab.finger_up(finger: Int(hand)) }
}

test "nothing that another pointer does shows until the press is over, however that ends" {
  set_time_limit(12m)
  (first, other, is_interrupted) = each(
    (Hand.thumb, Hand.finger, true),
    (Hand.thumb, Hand.mouse, false),
    (Hand.mouse, Hand.finger, false),
  )
  tab = open_undrawn_sea()
  put_down(tab, first, 100.0, 95.0)
  drag_to(tab, first, 110.0, 95.0)
  tab.press_in(band_at(1), "enter")
  wait(300ms)
  (screen, hint) = (tab.screen(), tab.bounding_box(css(".hint")))

  // These are the heap, the water and the floor.
  for (x, y) in [(34.0, 20.0), (160.0, 40.0), (200.0, 95.0)] {
    put_down(tab, other, x, y)
    drag_to(tab, other, x + 5.0, y)
    wait(1s)
    lift(tab, other)
    wait(200ms)
    expect tab.screen() == screen and tab.bounding_box(css(".hint")) == hint
  }

  drag_to(tab, first, 120.0, 95.0)
  wait(200ms)
  expect tab.has_text(css("aside h2"), "Core from 6.00 km out")

  if is_interrupted { tab.cancel_touch() } else { lift(tab, first) }
  put_down(tab, other, 200.0, 95.0)
  wait(200ms)
  expect tab.has_text(css("aside h2"), "Core from 10.00 km out")
}
