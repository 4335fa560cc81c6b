// Draws a Sea. It keeps nothing that it can't make again, so it can be lost along with the GPU.
import browser
import graphics { Frame }
import shading { black }
import ../sea/sea { Sea }
import ./backdrop
import ./ground { Ground }
import ./scene { Scene }

pub type Painter { ground: Ground }

pub fn Painter.new() -> Painter { Painter { ground: Ground() } }

pub fn Painter.draw(edit self, canvas: HTMLCanvasElement, sea: Sea) {
  @ground.follow(sea)
  frame = Frame.new(canvas)
  scene = Scene(frame.width, frame.height, sea.time)
  frame.render_to_screen(black, (edit pass) => {
    pass.camera = scene.camera
    pass.fill(pixel => backdrop.color_at(scene, pixel.position_2d()))
    pass.fill_with_alpha(:alpha, pixel => @ground.color_at(scene, pixel.position_2d()))
  })
}
