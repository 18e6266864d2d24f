fn Decay.after(self, level: Level, ticks: Tick) -> Level {
  var decayer = Decayer()
  decayer.after(self, level, ticks)
}

test "decay, worked by hand" {
  half = Decay.exponential(128)
  expect half.after(100, 0) == 100 and half.after(100, 3) == 12 and half.after(-100, 3) == -12
  expect Decay.exponential(256).after(-32_768, 1) == 0
  expect Decay.linear(30).after(100, 3) == 10 and Decay.linear(30).after(-100, 4) == 0
}

test "the longest quiet spell" {
  longest = Tick.max_value()
  level: Level = each(-32_768, 32_767)
  expect Decay.exponential(1).after(level, longest) == 0
  expect Decay.linear(65_535).after(level, longest) == 0
  expect Decay.exponential(0).after(level, longest) == level
  expect Decay.linear(0).after(level, longest) == level
}

test "waking in the middle of a quiet spell changes nothing" (
  decay: Decay,
  level: Level,
  first: u8,
  second: u8,
) {
  expect decay.after(decay.after(level, first), second) == decay.after(level, Tick(first) + second)
}

test "leaps agree with single ticks, whether they're new or remembered" {
  var decayer = Decayer()
  start: Level = each(-32_768, 32_767)
  for rate in [1, 2, 9] {
    var level = Int(start)
    for ticks in 0..1500 {
      expect decayer.after(:exponential(Rate(rate)), start, Tick(ticks)) == level
      level = level * (256 - rate) / 256
    }

    expect level == 0
  }
}
