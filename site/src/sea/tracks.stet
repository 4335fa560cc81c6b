// A few grains of each slide are tagged as they break loose, and their paths are kept, so that the
// slide can be traced long after it has settled.
import vectors { Vec2 }
import ../rules/grains { Grain }
import ../rules/sediment { Drift, Mote, Sediment, SlideNumber }

pub const track_interval = 0.1

// A path has a point for each `track_interval`, starting `delay` seconds after the poke.
pub data Track { slide: SlideNumber?, grain: Grain, delay: F64, path: List<Vec2<F32>> = [] }

pub type Tracks { pub readonly all: List<Track> = [], next_fix: F64 = 0.0 }

// A grain that's kept churned up is only followed for a minute.
const longest_path = 600

pub fn Tracks.new() -> Tracks { Tracks {} }

pub fn Tracks.tag(edit self, edit sediment: Sediment, index: Size, delay: F64) {
  Mote { grain, drift } = sediment.motes[index]
  sediment.steer(index, Drift { ..drift, tag: @all.size })
  @all.push(Track { slide: drift.slide, grain, delay })
}

pub fn Tracks.follow(edit self, motes: [Mote], time: F64) {
  if time < @next_fix { return }
  @next_fix += track_interval
  for mote in motes {
    tag = mote.drift.tag else continue
    if @all[tag].path.size < longest_path { @all[tag].path.push(mote.drift.at.to_f32()) }
  }
}
