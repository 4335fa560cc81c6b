// A sea, and what a person is doing to it.
import ../rules/grains { Tally }
import ../rules/sediment { Column }
import ./sea { Sea }
import ./ship { Order }
import ./student { Student }
import ./terrain { loading_spot }
import ./units { Point, column_at, step_seconds }

pub type Command = press(Point) | move(Point) | release | load_shelf | poke_shelf | core(Column)

// What a press does depends on where it is, so there are no tools to choose between.
pub table Touch | hint: Str {
  pour          | "Hold to pour"
  poke          | "Click to poke it loose"
  core          | "Click or drag to core"
}

// Even the briefest press in the water pours this many grains.
const scoop = 600

// A press is a click until it has lasted this long. A click's scoop is aimed, but a hold can't wait
// for the ship, which always trails a moving pointer.
const click_seconds = 0.5

pub const hauling_seconds = 1.8

// `rate` is how fast the sea's time runs, and `mix` gives the proportions of each load. `held` is
// what a press that's still down is doing. `leftover_seconds` is the sea's time since its last
// step.
pub type Survey {
  pub readonly sea: Sea,
  pub rate: F64 = 1.0,
  pub mix: Tally = Tally {},
  pub readonly pointer: Point = Point.zero(),
  pub readonly held: Touch? = none,
  pub readonly core_site: Column = 160,
  pub readonly since_coring: F64 = hauling_seconds,
  pub readonly leftover_seconds: F64 = 0.0,
  pub is_student_free: Bool = false,
  since_press: F64 = 0.0,
  student: Student,
}

pub fn Survey.new(seed: u16) -> Survey { Survey { sea: Sea(seed), student: Student(seed) } }

pub fn Survey.touch_at(self, point: Point) -> Touch {
  if point.y < @sea.terrain.floor_at(point.x) - 3.0 { return :pour }
  if @sea.invites_poke_at(point.x) { :poke } else { :core }
}

pub fn Survey.obey(edit self, command: Command) {
  // No command moves a grain by itself, so a core takes none away.
  claim identical(@sea.sediment, old @sea.sediment)
  claim @sea.keeps_spent_slides_of(old @sea)

  claim if command is :core(column) and old @held != Touch.core { @core_site == column }
  claim if command is :press(point) and (old self).touch_at(point) == :core {
    @core_site == column_at(point.x)
  }

  // A press that's offered as a poke leaves a slide breaking loose.
  claim if command is :press(point) and (old self).touch_at(point) == :poke { @sea.is_collapsing() }

  // Only a poke starts a slide.
  claim before Sea.poke {
    command is :poke_shelf or (command is :press(point) and (old self).touch_at(point) == :poke)
  }

  if command is not :move(_) { @student.stand_back() }
  match command {
    :press(point) => @press(point)
    :move(point) => @move_pointer(point)
    :release => @held = none
    :load_shelf => @sea.load_shelf(@mix)
    :poke_shelf => @sea.poke(loading_spot)
    :core(column) => @take_core(column)
  }

  @follow_pointer()
}

fn Survey.press(edit self, point: Point) {
  (@pointer, @held, @since_press) = (point, @touch_at(point), 0.0)
  if @held == Touch.poke { @sea.poke(point.x) }
  if @held == Touch.core { @take_core(column_at(point.x)) }
}

// Stirring a paused sea would store up a whirlpool for when it goes on.
fn Survey.move_pointer(edit self, point: Point) {
  if @rate > 0.0 { @sea.stir(@pointer, point) }
  @pointer = point
}

fn Survey.take_core(edit self, column: Column) {
  (@core_site, @since_coring) = (column, 0.0)
  @sea.ship.sail_to(F64(column))
}

fn Survey.follow_pointer(edit self) {
  if @held == Touch.pour {
    is_aimed = @since_press < click_seconds
    @sea.ship.pour(Order { at: @pointer, mix: @mix, amount: scoop, is_aimed })
  }

  if @held == Touch.core and column_at(@pointer.x) != @core_site {
    @take_core(column_at(@pointer.x))
  }
}

// The sea's steps are all the same length, so time that's left over is kept for the next call.
// Only the sea goes at `rate`, so a core still comes up while it's paused.
pub fn Survey.advance(edit self, seconds: F64) {
  claim @sea.keeps_spent_slides_of(old @sea)

  @since_coring += seconds
  @since_press += seconds
  @leftover_seconds += seconds * @rate
  while @leftover_seconds >= step_seconds {
    @leftover_seconds -= step_seconds
    @follow_pointer()
    @let_student_work()
    @sea.step()
  }
}

fn Survey.let_student_work(edit self) {
  claim @sea.keeps_spent_slides_of(old @sea)

  if not @is_student_free or @held is not none { return }
  if @student.work(edit @sea) is some(column) { @take_core(column) }
}
