// The three sizes of grain, from the coarsest to the finest.

// A speed in centimeters a second.
pub type Speed = Int

// `supply` is how many grains of the size there are in the world. A grain sinks through still water
// at `fall_speed`, and it takes a current of `scour_speed` to lift it from the floor. Mud is
// sticky, so it's harder to lift than sand, although it's finer.
pub table Grain | title: Str | supply: Int | fall_speed: Speed | scour_speed: Speed {
  gravel        | "Gravel"   | 80_000      | 42                | 190
  sand          | "Sand"     | 170_000     | 17                | 110
  mud           | "Mud"      | 150_000     | 6                 | 140
}

claim Grain.gravel.fall_speed > Grain.sand.fall_speed > Grain.mud.fall_speed > 0

// The other claims read their figures from the table, so these hold it to the ones in README.md.
claim (Grain.gravel.supply, Grain.sand.supply, Grain.mud.supply) == (80_000, 170_000, 150_000)
claim (Grain.sand.scour_speed, Grain.mud.scour_speed, Grain.gravel.scour_speed) == (110, 140, 190)

// A number of grains of each size.
pub data Tally { gravel: Int = 0, sand: Int = 0, mud: Int = 0 }

pub fn Tally.by(count: fn(Grain) -> Int) -> Tally {
  Tally { gravel: count(:gravel), sand: count(:sand), mud: count(:mud) }
}

pub fn Tally.of(self, grain: Grain) -> Int {
  match grain {
    :gravel => @gravel
    :sand => @sand
    :mud => @mud
  }
}

pub fn Tally.add(edit self, grain: Grain, amount: Int) {
  claim every size: Grain {
    @of(size) == (old self).of(size) + (if size == grain { amount } else { 0 })
  }

  match grain {
    :gravel => @gravel += amount
    :sand => @sand += amount
    :mud => @mud += amount
  }
}

pub fn Tally.total(self) -> Int { @gravel + @sand + @mud }
