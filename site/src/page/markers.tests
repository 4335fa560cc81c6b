import test_tabs { css, wait }
import ../rules/helpers as rule_helpers { made_up, up_to }
import ../rules/sediment { Column }
import ../sea/sea { Sea }
import ./helpers { keep_at, on_canvas, open_undrawn_sea }

test "letters stay in the picture and apart, however the cores crowd and wherever the floor is" (
  columns: List<Column>,
) {
  crowd = each(0, 120, 239)
  depth = each(-20.0, 60.0, 140.0)
  var rack = Rack()
  for column in columns + List.filled(6, Column(crowd)) {
    rack.keep(1, made_up([], column: column), 0.0, up_to(3))
  }

  markers = markers_for(rack, 1, List.filled(column_count, depth), vec2(250.0, 210.0))
  expect markers.all(marker => 9.0 < marker.at.x < 241.0 and 9.0 < marker.at.y < 201.0)
  for right in 1..6 { expect markers[right].at.x - markers[right - 1].at.x > 18.0 }
}

test "each kept core has a marker on the floor at its place, which the scale measures"
    with test_tabs {
  set_time_limit(12m)
  (tab, floor) = (open_undrawn_sea(), Sea(1).terrain.floor)
  keep_at(tab, [160, 120, 215])
  for button in ["Open the rack", "Close the rack"] {
    tab.click(button)
    wait(200ms)
    expect tab.texts(css(".marker text")) == ["B", "A", "C"]
    places = tab.bounding_boxes(css(".marker .place"))
    for index, column in [120, 160, 215] {
      (x, y) = on_canvas(tab, F64(column), floor[column])
      place = places[index]
      expect place.x < x < place.x + place.width and place.y < y < place.y + place.height
    }

    tick = tab.bounding_box(css(".scale span", text: "8 km"))
    expect places[1].x < tick.x < places[1].x + places[1].width
  }
}
