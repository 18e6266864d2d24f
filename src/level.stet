// The numbers that cells hold, and the arithmetic on them.

// What a register holds, and what a spike weighs.
pub type Level = i16

pub const min_level = -32_768
pub const max_level = 32_767

// The processor's clock has 32 bits.
pub type Tick = u32

pub fn clamped(exact: Int) -> Level {
  claim if -32_768 <= exact <= 32_767 { result == exact }
  claim if exact > 32_767 { result == 32_767 }
  claim if exact < -32_768 { result == -32_768 }

  // Too much excitation never turns into inhibition, or the other way round.
  claim (result > 0) == (exact > 0) and (result < 0) == (exact < 0)

  Level(exact.clamp(min_level, max_level))
}

test clamped {
  5       => 5
  32_768  => 32_767
  -32_769 => -32_768
}
