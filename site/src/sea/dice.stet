// Random numbers that a seed repeats. The sea rolls a million of them a second, so this is Park and
// Miller's generator, whose products are small enough for JavaScript's own numbers.

const modulus = 2_147_483_647

pub type Dice { state: u32 }

pub fn Dice.new(seed: u16) -> Dice {
  Dice { state: u32((Int(seed) + 1) * 1_103_515_245 % modulus) }
}

// A number between 0 and 1.
pub fn Dice.roll(edit self) -> F64 {
  @state = u32(Int(@state) * 48_271 % modulus)
  F64(@state) / F64(modulus)
}

pub fn Dice.between(edit self, low: F64, high: F64) -> F64 { low + (high - low) * @roll() }

// A number that's no farther from 0 than `reach`.
pub fn Dice.jitter(edit self, reach: F64) -> F64 { @between(-reach, reach) }

pub fn Dice.below(edit self, limit: Int) -> Int {
  (@roll() * F64(limit)).to_int_clamped(0, limit - 1)
}
