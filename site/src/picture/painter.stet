// Draws a Sea. It keeps nothing that it can't make again, so it can be lost along with the GPU.
import browser
import graphics { Frame }
import shading { black }
import ../sea/survey { Survey }
import ./backdrop
import ./cloud { Velocities }
import ./corer
import ./ground { Ground }
import ./plankton { Plankton }
import ./replay
import ./ripple
import ./scene { Scene }
import ./strata { Spotlight }
import ./vessel

// `time` is the sea's time in the last picture.
pub type Painter { ground: Ground, velocities: Velocities, plankton: Plankton, time: F64 = 0.0 }

pub fn Painter.new() -> Painter {
  Painter { ground: Ground(), velocities: Velocities(), plankton: Plankton() }
}

pub fn Painter.draw(edit self, canvas: HTMLCanvasElement, survey: Survey, spotlight: Spotlight?) {
  sea = survey.sea
  lead = survey.unspent
  seconds = F32((sea.time + lead - @time).clamp(0.0, 0.25))
  @time = sea.time + lead
  @ground.follow(sea)
  @ground.light(spotlight)
  @velocities.follow(sea)
  @plankton.drift(@velocities, seconds)

  var frame = Frame.new(canvas)
  scene = Scene(frame.width, frame.height, @time)
  specks = cloud.specks_of(sea, lead)
  billows = cloud.billow(edit frame, scene, specks, @velocities, seconds)
  frame.render_to_screen(black, (edit pass) => {
    pass.camera = scene.camera
    pass.fill(pixel => backdrop.color_at(scene, pixel.position_2d()))
    @plankton.draw(edit pass)
    pass.fill_with_alpha(:alpha, pixel => cloud.color_at(billows, pixel.position_2d()))
    pass.draw_quads(specks, :alpha, speck => speck.quad(), (pixel, speck) => speck.color_at(pixel))
    if spotlight is some(chosen) { replay.draw(edit pass, scene, sea.tracks, chosen) }
    pass.fill_with_alpha(:alpha, pixel => @ground.color_at(scene, pixel.position_2d()))
    ripple.draw(edit pass, scene, sea)
    corer.draw(edit pass, scene, @ground, survey)
    vessel.draw(edit pass, scene, sea.ship)
  })
}
