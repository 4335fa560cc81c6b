import test_tabs { BrowserTab, css, wait }
import ../app { on_canvas, open_sea }
import ../sea/sea { Sea }

with test_tabs

fn open_undrawn_sea() -> BrowserTab {
  tab = open_sea()
  tab.set_gpu_drawing(false)
  tab
}

// Each column is fifty meters farther out.
fn keep_at(tab: BrowserTab, columns: [Int]) {
  for column in columns {
    tab.type("Where to core", "{column}")
    wait(200ms)
    tab.click("Keep this core")
  }
}

fn open_rack_of(columns: [Int]) -> BrowserTab {
  tab = open_undrawn_sea()
  keep_at(tab, columns)
  tab.click("Open the rack")
  wait(200ms)
  tab
}

fn headings(tab: BrowserTab) -> List<Text> { tab.texts(css(".rack h3")) }

test "kept cores stand in order of distance, and take no grains" {
  set_time_limit(12m)
  tab = open_undrawn_sea()
  counts = tab.texts(css(".sum"))
  tab.click("Open the rack")
  expect tab.has_text(css(".rack"), "The rack is empty.")
  keep_at(tab, [160, 120, 215])
  wait(200ms)
  expect headings(tab) == ["Core B, 6.00 km out", "Core A, 8.00 km out", "Core C, 10.75 km out"]
  expect tab.texts(css(".rack header small"))[0] == "Kept at 0:00 · 3.06 m long"
  expect tab.texts(css(".sum")) == counts

  tab.click("Discard core A")
  keep_at(tab, [0])
  expect headings(tab) == ["Core A, 0.00 km out", "Core B, 6.00 km out", "Core C, 10.75 km out"]

  tab.click("Close the rack")
  expect tab.count(css(".rack")) == 0
  tab.reload()
  wait(300ms)
  expect tab.is_visible("0 kept")
}

test "a full rack outlasts the autopilot, and only a new sea empties it" {
  set_time_limit(30m)
  tab = open_rack_of([34, 80, 110, 120, 160, 215])
  expect tab.is_disabled("The rack is full")
  before = tab.texts(css(".rack"))

  tab.click("Autopilot")
  tab.click("Fast")
  for _ in 0..90 {
    if tab.is_visible("Slide 5 is settling") { break }
    wait(1s)
  }

  expect tab.is_visible("Slide 5 is settling")
  expect tab.texts(css(".rack")) == before

  tab.click("New sea")
  expect tab.has_text(css("dialog"), "the rack is emptied")
  tab.click("Cancel")
  expect tab.texts(css(".rack")) == before and tab.count(css(".marker")) == 6

  tab.click("New sea")
  tab.click("Start over")
  wait(300ms)
  expect tab.count(css(".marker")) == 0
  expect headings(tab).is_empty() and tab.is_enabled("Keep this core")
}

test "the old sea's core can't be kept in the new sea's rack" {
  set_time_limit(12m)
  tab = open_undrawn_sea()
  tab.lose_gpu(missing_for: 1s)
  wait(300ms)
  tab.click("New sea")
  tab.click("Start over")
  wait(300ms)
  expect tab.is_disabled("Keep this core")
  wait(3s)
  expect tab.is_enabled("Keep this core")
}

test "each kept core has a marker on the floor at its place, which the scale measures" {
  set_time_limit(12m)
  (tab, floor) = (open_undrawn_sea(), Sea(1).terrain.floor)
  keep_at(tab, [160, 120, 215])
  for button in ["Open the rack", "Close the rack"] {
    tab.click(button)
    wait(200ms)
    expect tab.texts(css(".marker text")) == ["B", "A", "C"]
    places = tab.bounding_boxes(css(".marker .place"))
    for index, column in [120, 160, 215] {
      (x, y) = on_canvas(tab, F64(column), floor[column])
      place = places[index]
      expect place.x < x < place.x + place.width and place.y < y < place.y + place.height
    }

    tick = tab.bounding_box(css(".scale span", text: "8 km"))
    expect places[1].x < tick.x < places[1].x + places[1].width
  }
}
