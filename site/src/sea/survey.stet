// A sea, and what a person is doing to it.
import ../rules/grains { Tally }
import ./sea { Sea }
import ./ship { Order }
import ./terrain { loading_spot }
import ./units { Point, step_seconds }

pub type Command = press(Point) | move(Point) | release | load_shelf | poke_shelf

// What a press does depends on where it is, so there are no tools to choose between.
pub table Touch | hint: Str {
  pour          | "Hold to pour"
  poke          | "Click to poke it loose"
}

// Even the briefest press in the water pours this many grains.
const scoop = 600

// `mix` gives the proportions of each load, and `held` is what a press that's still down is doing.
pub type Survey {
  pub readonly sea: Sea,
  pub mix: Tally = Tally {},
  pub readonly pointer: Point = Point.zero(),
  pub readonly held: Touch? = none,
  pub readonly unspent: F64 = 0.0,
}

pub fn Survey.new(seed: u16) -> Survey { Survey { sea: Sea(seed) } }

pub fn Survey.touch_at(self, point: Point) -> Touch {
  if point.y < @sea.terrain.floor_at(point.x) - 3.0 { :pour } else { :poke }
}

pub fn Survey.obey(edit self, command: Command) {
  match command {
    :press(point) => @press(point)
    :move(point) => @pointer = point
    :release => @held = none
    :load_shelf => @sea.load_shelf(@mix)
    :poke_shelf => @sea.poke(loading_spot)
  }

  @follow_pointer()
}

fn Survey.press(edit self, point: Point) {
  (@pointer, @held) = (point, @touch_at(point))
  if @held == Touch.poke { @sea.poke(point.x) }
}

fn Survey.follow_pointer(edit self) {
  if @held == Touch.pour {
    @sea.ship.pour(Order { at: @pointer, mix: @mix, amount: scoop })
  }
}

// The sea's steps are all the same length, so time that's left over is kept for the next call.
pub fn Survey.advance(edit self, seconds: F64) {
  @unspent += seconds
  while @unspent >= step_seconds {
    @unspent -= step_seconds
    @follow_pointer()
    @sea.step()
  }
}
