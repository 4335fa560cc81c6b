// A ruler of depth below a core's top, which goes down the left of its tube.
import ../picture/core_log { capacity }
import ./reading { thickness }

const least_gap = 26.0

// The finest step of 1, 2, 5, 10, 20 and so on that leaves room for the figures. `scale` is how
// many pixels a centimeter takes.
fn step_for(scale: F64) -> Int {
  var power = 1
  loop {
    for step in [power, 2 * power, 5 * power] {
      if F64(step) * scale >= least_gap { return step }
    }

    power *= 10
  }
}

fn marks(scale: F64, from: Int, to: Int) -> List<Int> {
  step = step_for(scale)
  var depths = List<Int>()
  for count in from.ceil_div(step)..=to / step { depths.push(count * step) }
  depths
}

expect marks(0.6, 0, 251) == [0, 50, 100, 150, 200, 250]
expect marks(2.0, 0, 0) == [0]
expect marks(32.0, 98, 101) == [98, 99, 100, 101]
expect marks(0.02, 1, 8192) == [2000, 4000, 6000, 8000]

// It has only the marks for the depths `from` to `to`.
pub view Ruler(length: Int, scale: F64, from: Int, to: Int) {
  <div class="ruler" role="img" aria-label="A ruler of depth below the top">
    for depth in marks(scale, from, to) {
      <span style.bottom="{F64(length - depth) * 100.0 / F64(capacity(length))}%">
        {thickness(depth)}
      </span>
    }
  </div>
}
