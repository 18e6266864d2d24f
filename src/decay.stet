// How a register returns to zero. Nothing visits a quiet cell, so when it next runs, it has to
// catch up on all the ticks that it missed.
import ./level { Level, Tick }

// The share of a level that's lost on each tick, in 256ths.
pub type Rate = u16 where it <= 256

pub type Decay =
  | exponential(Rate)
  | linear(u16)  // loses this much on each tick

// The definition of decay. It rounds toward zero, so a level of either sign dies out in the end.
pub spec fn one_tick(decay: Decay, level: Int) -> Int {
  // Decay never makes a level stronger, and never takes it past zero.
  claim if level >= 0 { 0 <= result <= level } else { level <= result <= 0 }

  match decay {
    :exponential(rate) => level * (256 - rate) / 256
    :linear(loss) => if level >= 0 { max(level - loss, 0) } else { min(level + loss, 0) }
  }
}

pub spec fn tick_by_tick(decay: Decay, level: Int, ticks: Int) -> Int {
  claim if level >= 0 { 0 <= result <= level } else { level <= result <= 0 }

  if ticks <= 0 { level } else { one_tick(decay, tick_by_tick(decay, level, ticks - 1)) }
}

// Returns what's left of a level after a quiet spell.
pub fn Decay.after(self, level: Level, ticks: Tick) -> Level {
  claim result == tick_by_tick(self, level, ticks)

  match self {
    :exponential(rate) => after_exponential(rate, level, ticks)
    :linear(loss) => after_linear(loss, level, ticks)
  }
}

// Each tick rounds, so no power of the rate gives the same answer.
fn after_exponential(rate: Rate, level: Level, ticks: Tick) -> Level {
  claim result == tick_by_tick(:exponential(rate), level, ticks)

  var left = level
  for done in 0..Int(ticks) {
    invariant left == tick_by_tick(:exponential(rate), level, done)

    next = Level(Int(left) * (256 - Int(rate)) / 256)
    if next == left {
      proof stays_settled(:exponential(rate), level, done, ticks)
      break
    }

    left = next
  }

  left
}

fn after_linear(loss: u16, level: Level, ticks: Tick) -> Level {
  claim result == tick_by_tick(:linear(loss), level, ticks)

  proof losses_add_up(loss, level, ticks)
  lost = Int(loss) * Int(ticks)
  Level(if level >= 0 { max(level - lost, 0) } else { min(level + lost, 0) })
}

proof fn stays_settled(decay: Decay, level: Int, settled: Int, later: Int) {
  require 0 <= settled <= later
  require one_tick(decay, tick_by_tick(decay, level, settled))
    == tick_by_tick(decay, level, settled)
  claim tick_by_tick(decay, level, later) == tick_by_tick(decay, level, settled)
}

proof fn losses_add_up(loss: u16, level: Int, ticks: Int) {
  require ticks >= 0
  claim tick_by_tick(:linear(loss), level, ticks)
    == if level >= 0 { max(level - loss * ticks, 0) } else { min(level + loss * ticks, 0) }
}
