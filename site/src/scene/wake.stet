// The foam that boats leave behind them.
import shading { Vec2, direction, random }
import ../rules/tally { tally }

const puff_spacing: F32 = 2.5
const lifetime: F32 = 2

// `age` runs from 0 to 1.
pub data Puff { at: Vec2, drift: Vec2, strength: F32, age: F32 = 0 }

pub type Wake { pub readonly puffs: List<Puff> = [], draws: Int = 0 }

pub fn Wake.new() -> Wake { Wake {} }

// Leaves foam along the line that a boat has just covered.
pub fn Wake.stir(edit self, from: Vec2, to: Vec2, strength: F32) {
  // Rounding at random gives the same amount of foam at any frame rate.
  count = ((to - from).length() / puff_spacing + @chance()).floor().to_int_clamped(0, 20)
  for _ in 0..count {
    puff = Puff { at: from.mix(to, @chance()), drift: direction(@chance() * 6.283) * 2.5, strength }
    @puffs.push(puff)
  }
}

pub fn Wake.settle(edit self, seconds: F32) {
  for edit puff in @puffs {
    puff.at += puff.drift * seconds
    puff.age += seconds / (lifetime * puff.strength)
  }

  @puffs.retain(puff => puff.age < 1)
}

fn Wake.chance(edit self) -> F32 {
  @draws = tally(@draws, 1)
  random(@draws)
}
