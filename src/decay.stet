// How a register returns to zero. Nothing visits a quiet cell, so when it next runs, it has to
// catch up on all the ticks that it missed.
import ./level { Level, Tick, min_level }

const max_rate = 256

// The share of a level that's lost on each tick, in 256ths.
pub type Rate = u16 where it <= max_rate

pub type Decay =
  | exponential(Rate)
  | linear(u16)  // loses this much on each tick

// The definition of decay. It rounds toward zero, so a level of either sign dies out in the end.
pub spec fn one_tick(decay: Decay, level: Int) -> Int {
  // Decay never makes a level stronger, and never takes it past zero.
  claim if level >= 0 { 0 <= result <= level } else { level <= result <= 0 }

  match decay {
    :exponential(rate) => level * (256 - rate) / 256
    :linear(loss) => if level >= 0 { max(level - loss, 0) } else { min(level + loss, 0) }
  }
}

pub spec fn tick_by_tick(decay: Decay, level: Int, ticks: Int) -> Int {
  claim if level >= 0 { 0 <= result <= level } else { level <= result <= 0 }
  claim if decay == :linear(0) { result == level }

  if ticks <= 0 { level } else { one_tick(decay, tick_by_tick(decay, level, ticks - 1)) }
}

// Exponential decay rounds on each tick, so no power of the rate gives the same answer. To cross a
// quiet spell without going through its ticks, this remembers where leaps of a few lengths end.
pub type Decayer { leaps_by_rate: List<List<Leap>> }
  claim @leaps_by_rate.size == max_rate + 1
  claim every rate, leaps in @leaps_by_rate {
    every leap in leaps { leap.rate == rate }
  }

// The slowest decay reaches zero in under 1,500 ticks, so no spell takes more than 19 leaps.
const long_leap = 128
const short_leap = 16

pub fn Decayer.new() -> Decayer {
  Decayer { leaps_by_rate: List.filled_by(max_rate + 1, rate => leaps_for(Rate(rate))) }
}

fn leaps_for(rate: Rate) -> List<Leap> {
  [Leap { rate, ticks: long_leap }, Leap { rate, ticks: short_leap }]
}

// Returns what's left of a level after a quiet spell.
pub fn Decayer.after(edit self, decay: Decay, level: Level, ticks: Tick) -> Level {
  claim result == tick_by_tick(decay, level, ticks)

  match decay {
    :exponential(rate) if rate > 0 and ticks >= short_leap => @in_leaps(rate, level, ticks)
    :exponential(rate) => in_single_ticks(rate, level, ticks)
    :linear(loss) => after_linear(loss, level, ticks)
  }
}

fn Decayer.in_leaps(edit self, rate: Rate, level: Level, ticks: Tick) -> Level {
  claim result == tick_by_tick(:exponential(rate), level, ticks)

  spec goal = tick_by_tick(:exponential(rate), level, ticks)
  var left = level, to_go = ticks
  for edit leap in @leaps_by_rate[rate] {
    invariant tick_by_tick(:exponential(rate), left, to_go) == goal

    while to_go >= leap.ticks and left != 0 {
      proof spells_add_up(:exponential(rate), left, leap.ticks, to_go - leap.ticks)
      left = leap.from(left)
      to_go -= leap.ticks
    }
  }

  in_single_ticks(rate, left, to_go)
}

// `ends` has a place for each level, from the lowest. It's filled in as they're asked for.
type Leap { rate: Rate, ticks: Tick, ends: List<Level?> = [] } where ticks >= 1
  claim every index, known in @ends {
    if known is some(end) {
      end == tick_by_tick(:exponential(@rate), min_level + index, @ticks)
    }
  }

fn Leap.from(edit self, level: Level) -> Level {
  claim result == tick_by_tick(:exponential(@rate), level, @ticks)

  index = Int(level) - min_level
  @ends.grow_to(1 << 16, none)
  if @ends[index] is some(end) { return end }
  end = in_single_ticks(@rate, level, @ticks)
  @ends[index] = end
  end
}

fn in_single_ticks(rate: Rate, level: Level, ticks: Tick) -> Level {
  claim result == tick_by_tick(:exponential(rate), level, ticks)

  var left = level
  for done in 0..Int(ticks) {
    next = Level(Int(left) * (256 - Int(rate)) / 256)
    if next == left {
      proof stays_settled(:exponential(rate), level, done, ticks)
      break
    }

    left = next
  }

  left
}

fn after_linear(loss: u16, level: Level, ticks: Tick) -> Level {
  claim result == tick_by_tick(:linear(loss), level, ticks)

  lost = Int(loss) * Int(ticks)
  Level(if level >= 0 { max(level - lost, 0) } else { min(level + lost, 0) })
}

proof fn stays_settled(decay: Decay, level: Int, settled: Int, later: Int) {
  require 0 <= settled <= later
  require one_tick(decay, tick_by_tick(decay, level, settled))
    == tick_by_tick(decay, level, settled)
  claim tick_by_tick(decay, level, later) == tick_by_tick(decay, level, settled)
}

proof fn spells_add_up(decay: Decay, level: Int, first: Int, second: Int) {
  require first >= 0, second >= 0
  claim tick_by_tick(decay, tick_by_tick(decay, level, first), second)
    == tick_by_tick(decay, level, first + second)
}
