// The whole simulation. It runs on the CPU, and knows nothing of how it's drawn.
import ../rules/sediment { Sediment }
import ./dice { Dice }
import ./history
import ./terrain { Terrain }
import ./units { step_seconds }
import ./water { Water }

pub type Sea {
  pub readonly sediment: Sediment,
  pub readonly terrain: Terrain,
  pub readonly water: Water,
  pub readonly time: F64 = 0.0,
  dice: Dice,
}

pub fn Sea.new(seed: u16) -> Sea {
  var dice = Dice(seed)
  var terrain = Terrain(edit dice), sediment = Sediment()
  history.lay_old_beds(edit sediment, terrain, edit dice)
  history.lay_first_load(edit sediment)
  terrain.follow(sediment)
  Sea { sediment, terrain, water: Water(seed), dice }
}

pub fn Sea.step(edit self) {
  @time += step_seconds
  @water.step(edit @sediment, @terrain)
  @terrain.follow(@sediment)
}
