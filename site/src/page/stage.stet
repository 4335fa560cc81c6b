// The picture of the sea, which takes the pointer.
import browser
import vectors { vec2 }
import ../picture/scene { camera_for }
import ../sea/units { Point }
import ./markers { DistanceScale, Markers }
import ./station

// Where an event is on the canvas, from (0, 0) to (1, 1).
fn place_of(event: PointerEvent) -> Point {
  (across, down) = (event.x / max(event.width, 1.0), event.y / max(event.height, 1.0))
  vec2(across.clamp(0.0, 1.0), down.clamp(0.0, 1.0))
}

fn in_the_sea(event: PointerEvent) -> Point {
  camera = camera_for(F32(max(event.width, 1.0) / max(event.height, 1.0)))
  camera.top_left.to_f64() + place_of(event) * camera.size.to_f64()
}

pub view Stage() {
  var hovered: Point? = none
  var pressed_id: Int? = none

  // While one pointer is pressed on the sea, all others are ignored.
  fn is_ignored(event: PointerEvent) -> Bool { @pressed_id is some(id) and id != event.id }

  fn let_go(event: PointerEvent) {
    if is_ignored(event) { return }
    @pressed_id = none
    station.send(:release)
  }

  <div class="stage">
    <canvas
      class="sea"
      role="img"
      aria-label="A slice through the sea, from a shelf down to a deep basin"
      on.mount={station.draw_on(element)}
      on.pointerdown={
        if event.button != 0 or is_ignored(event) { return }
        @pressed_id = event.id
        station.clear_spotlight()
        station.send(:press(in_the_sea(event)))
      }
      on.pointermove={
        if is_ignored(event) { return }
        @hovered = place_of(event)
        station.send(:move(in_the_sea(event)))
      }
      on.pointerup={let_go(event)}
      on.pointercancel={let_go(event)}
      on.pointerleave={if not is_ignored(event) { @hovered = none }}
    ></canvas>
    <DistanceScale/>
    if not station.rack.cores.is_empty() and station.report is some(report) {
      <Markers rack={station.rack} sea={station.sea} floor={report.floor}/>
    }
    if @hovered is some(place) and station.report is some(report) {
      <p
        class="hint"
        class.flipped={place.x > 0.8}
        style.left="{place.x * 100.0}%"
        style.top="{place.y * 100.0}%"
      >
        {report.touch.hint}
      </p>
    }
    if station.has_gpu == false { <p class="alert" role="alert">"This page needs WebGPU."</p> }
    <p class="sea-number" role="status">"Sea {station.sea}"</p>
  </div>
}
