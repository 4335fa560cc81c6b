import ../rules/helpers { made_up, up_to }
import ../rules/sediment { Column }

test "letters stay in the picture and apart, however the cores crowd and wherever the floor is" (
  columns: List<Column>,
) {
  crowd = each(0, 120, 239)
  depth = each(-20.0, 60.0, 140.0)
  var rack = Rack()
  for column in columns + List.filled(6, Column(crowd)) {
    rack.keep(1, made_up([], column: column), 0.0, up_to(3))
  }

  markers = markers_for(rack, 1, List.filled(column_count, depth), vec2(250.0, 210.0))
  expect markers.all(marker => 9.0 < marker.at.x < 241.0 and 9.0 < marker.at.y < 201.0)
  for right in 1..6 { expect markers[right].at.x - markers[right - 1].at.x > 18.0 }
}
