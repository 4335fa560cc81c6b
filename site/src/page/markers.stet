// What's written over the sea: a scale of kilometers, and a letter for each core kept from it.
import page
import vectors { vec2 }
import ../picture/scene { camera_for }
import ../rules/rack { Letter, Rack, SeaNumber }
import ../rules/sediment { column_count }
import ../sea/units { Point, right_edge }
import ./reading { columns_per_kilometer, distance }

// Letters keep this many pixels apart, and float this far over the floor.
const spacing = 20.0
const lift = 32.0

// A line joins a letter, which is `at`, to its `place` on the floor. Both are in pixels.
data Marker { key letter: Letter, column: Int, place: Point, at: Point }

fn markers_for(rack: Rack, sea: SeaNumber, floor: [F64], size: Point) -> List<Marker> {
  camera = camera_for(F32(size.x / size.y))
  cores = rack.cores.filter_map(kept => if kept.sea == sea {
    some((kept.letter, kept.core.column))
  } else {
    none
  })

  var markers = List<Marker>(), leftmost = spacing / 2.0
  for index, (letter, column) in cores {
    place =
      (vec2(F64(column), floor[column]) - camera.top_left.to_f64()) / camera.size.to_f64() * size

    // Each letter leaves room for those on both sides of it, and stays in the picture.
    rightmost = size.x - (F64(cores.size - index) - 0.5) * spacing
    at = vec2(
      min(max(place.x, leftmost), rightmost),
      min(max(place.y - lift, spacing / 2.0), size.y - lift),
    )
    markers.push(Marker { letter, column, place, at })
    leftmost = at.x + spacing
  }

  markers
}

pub view Markers(rack: Rack, sea: SeaNumber, floor: List<F64>) {
  var size: Point? = none

  task measure {
    await page.watch_rect(
      ".stage",
      box => @size = box.map(it => vec2(it.width, max(it.height, 1.0))),
    )
  }

  <svg class="markers">
    if @size is some(size) {
      for marker in markers_for(rack, sea, floor, size) {
        (at, place) = (marker.at, marker.place)
        <g
          class="marker"
          role="img"
          aria-label="Core {marker.letter.title}'s place, {distance(F64(marker.column))} out"
        >
          <line x1={at.x} y1={at.y} x2={place.x} y2={place.y}/>
          <circle class="place" cx={place.x} cy={place.y} r="2.5"/>
          <circle cx={at.x} cy={at.y} r="9"/>
          <text x={at.x} y={at.y}>{marker.letter.title}</text>
        </g>
      }
    }
  </svg>
}

pub view DistanceScale() {
  <div class="scale" role="img" aria-label="A scale of kilometers out from the shore">
    for kilometer in 0..column_count / columns_per_kilometer {
      <span style.left="{F64(kilometer * columns_per_kilometer) / right_edge * 100.0}%">
        if kilometer % 2 == 0 { "{kilometer} km" }
      </span>
    }
  </div>
}
