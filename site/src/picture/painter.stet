// Draws a Sea. It keeps nothing that it can't make again, so it can be lost along with the GPU.
import browser
import graphics { Frame }
import shading { black }
import ../sea/sea { Sea }
import ../sea/survey { Survey }
import ./backdrop
import ./cloud { Velocities }
import ./corer
import ./fish { Fish }
import ./ground { Ground }
import ./plankton { Plankton }
import ./replay
import ./ripple
import ./scene { Scene }
import ./strata { Spotlight }
import ./vessel
import ./whale

// `time` is the sea's time in the last picture.
pub type Painter {
  ground: Ground,
  velocities: Velocities,
  plankton: Plankton,
  shoals: List<Fish>,
  time: F64,
  is_first_picture: Bool = true,
}

pub fn Painter.new(sea: Sea) -> Painter {
  Painter {
    ground: Ground(),
    velocities: Velocities(),
    plankton: Plankton(),
    shoals: fish.hatch(sea),
    time: sea.time,
  }
}

// Returns how many seconds of the sea's time have passed since the last picture.
fn Painter.catch_up(edit self, sea: Sea, time: F64) -> F32 {
  seconds = F32((time - replace(edit @time, time)).clamp(0.0, 0.3))
  @ground.follow(sea)
  @velocities.follow(sea)
  @plankton.drift(@velocities, seconds)
  for edit swimmer in @shoals { swimmer.swim(sea, seconds) }
  seconds
}

pub fn Painter.draw(edit self, canvas: HTMLCanvasElement, survey: Survey, spotlight: Spotlight?) {
  sea = survey.sea
  seconds = @catch_up(sea, sea.time + survey.leftover_seconds)
  @ground.light(spotlight)

  var frame = Frame.new(canvas)
  scene = Scene(frame.width, frame.height, @time)
  specks = cloud.specks_of(sea, survey.leftover_seconds)
  billows = cloud.billow(edit frame, scene, specks, @velocities, seconds, @is_first_picture)
  @is_first_picture = false
  frame.render_to_screen(black, (edit pass) => {
    pass.camera = scene.camera
    pass.fill(pixel => backdrop.color_at(scene, pixel.position_2d()))
    whale.draw(edit pass, scene.time)
    @plankton.draw(edit pass)
    fish.draw(edit pass, @shoals)
    pass.fill_with_alpha(:alpha, pixel => cloud.color_at(billows, pixel.position_2d()))
    pass.draw_quads(specks, :alpha, speck => speck.quad(), (pixel, speck) => speck.color_at(pixel))
    if spotlight is some(chosen) { replay.draw(edit pass, scene, sea.tracks, chosen) }
    pass.fill_with_alpha(:alpha, pixel => @ground.color_at(scene, pixel.position_2d()))
    ripple.draw(edit pass, scene, sea)
    corer.draw(edit pass, scene, @ground, survey)
    vessel.draw(edit pass, scene, sea.ship)
  })
}
