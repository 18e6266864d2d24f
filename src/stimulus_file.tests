import ./fixtures { eye }

// The `set` lines of the first four ticks, each as its tick, cell, register and value.
fn set_lines_of(text: Str) -> List<Text> {
  var stimulus = read_stimulus("ticks 4\n{text}", eye("3x2")), seen = List<Text>()
  for tick in 0..stimulus.ticks {
    while stimulus.set_lines.pop_due(tick) is some(line) {
      seen.push("{tick} {line.cell} {line.register.word} {line.value}")
    }
  }

  seen.sorted()
}

test set_lines_of {
  "set eye[2,1] v -32768"                            => ["0 5 v -32768"]
  "set eye[01,+0] c 32767 on 3"                      => ["3 1 c 32767"]
  "set eye[0,0] a 1 on 4"                            => []
  "set eye[0,0] a 1 on 2\nset eye[0,0] a 2 on 1"     => ["1 0 a 2", "2 0 a 1"]
  "set eye[0,0] a 1\nset eye[0,0] b 1"               => ["0 0 a 1", "0 0 b 1"]
  "set eye[1,0] a 1\nset eye[0,1] a 1"               => ["0 1 a 1", "0 3 a 1"]
  "set eye[0,0] v 1 on 4294967295\nset eye[0,0] v 2" => ["0 0 v 2"]
}

fn mistake_in(text: Str) -> Text {
  _ = read_stimulus(text, eye("1x1")) catch mistake { return "{mistake.line}: {mistake.message}" }
  "none"
}

test mistake_in {
  ""                          => "1: a line such as 'ticks 40' is needed"
  "ticks 1\nticks 2"          => "2: 'ticks' was already given"
  "ticks 0"                   => "1: a number of ticks is a whole number from 1 to 4294967295, not '0'"
  "box eye"                   => "1: expected 'ticks N', 'box LAYER WIDTHxHEIGHT', 'disc LAYER DIAMETER' or 'set CELL REGISTER VALUE'"
  "disc ear 1"                => "1: there's no layer named 'ear'"
  "disc eye 1 at"             => "1: 'at' has no value after it"
  "disc eye 1 from 1 from 2"  => "1: 'from' was already given"
  "disc eye 1 speed 2"        => "1: expected at, move, every, from, until or weight, not 'speed'"
  "disc eye 1 every 0"        => "1: a number of ticks is a whole number from 1 to 4294967295, not '0'"
  "disc eye 1 from 3 until 3" => "1: 'until' has to be later than 'from'"
}

// Each setting is left out, or is at or beside an end of its range.
test "settings that are in range are only refused for a written until that's too early" {
  outline = each("box eye 1x1", "disc eye 4194304")
  path = each("", "at -4194304,4194304", "move 4194304,-4194304", "move -1,1 every 4294967295")
  ticks: List<Int?> = [none, 0, 1, 4_294_967_294, 4_294_967_295]
  (from, until) = (each(ticks), each(ticks))
  var line = "{outline} {path}"
  if from is some(tick) { line.add(" from {tick}") }
  if until is some(tick) { line.add(" until {tick}") }
  is_too_early = until is some(tick) and tick <= (from else 0)
  expect mistake_in("ticks 1\n{line}")
    == if is_too_early { "2: 'until' has to be later than 'from'" } else { "none" }
}

const readme: [u8] = embed "../README.md"

// The lines of the examples under README.md's "Stimulus", so a new kind is tried once it's
// described.
fn documented_lines() -> List<Text> {
  (_, some(rest)) = readme.utf8_lossy().cut_text("### Stimulus") else panic("it has that section")
  var lines = List<Text>(), is_example = false
  for line in rest.cut_text("\n## ").0.lines() {
    if line == "```" { is_example = not is_example } else if is_example { lines.push(line) }
  }

  lines
}

test "any kind of line that's misspelled is told how to write that kind" {
  lines = documented_lines()
  expect ["ticks", "box", "disc", "set"].all(kind => lines.any(line => line.cut(' ').0 == kind))
  for line in lines {
    for misspelled in [line.upper_ascii(), "{line[1..]}", "x{line}"] {
      expect mistake_in(misspelled).contains("'{line.cut(' ').0} ")
    }
  }
}

test "a set line with a missing or extra word" {
  rest = each(
    "",
    "eye[0,0] v",
    "eye[0,0] v 1 on",
    "eye[0,0] v 1 2",
    "eye[0,0] v 1 at 2",
    "eye[0,0] v 1 on 2 3",
    "eye[0, 0] v 1",
  )
  expect mistake_in("ticks 1\nset {rest}")
    == "2: expected 'set CELL REGISTER VALUE', and then 'on TICK' or nothing"
}

test "a set line with a wrong word" {
  (rest, message) = each(
    ("ear[0,0] v 1", "'ear[0,0]': there's no layer named 'ear'"),
    ("eye[x,y] v 1", "expected a cell such as eye[3,0], not 'eye[x,y]'"),
    ("eye[0,1] v 1", "'eye[0,1]': it's outside its layer, which is 1x1"),
    ("eye[-1,0] v 1", "'eye[-1,0]': it's outside its layer, which is 1x1"),
    ("eye[0,0] in 1", "the registers that can be set are v, a, b and c, not 'in'"),
    ("eye[0,0] V 1", "the registers that can be set are v, a, b and c, not 'V'"),
    ("eye[0,0] v a", "a value is a whole number from -32768 to 32767, not 'a'"),
    ("eye[0,0] v -32769", "a value is a whole number from -32768 to 32767, not '-32769'"),
    ("eye[0,0] v 1 on -1", "a tick is a whole number from 0 to 4294967295, not '-1'"),
    (
      "eye[0,0] v 1 on 4294967296",
      "a tick is a whole number from 0 to 4294967295, not '4294967296'",
    ),
  )
  expect mistake_in("ticks 1\nset {rest}") == "2: {message}"
}

test "the first line that sets a register again is reported, even after the run's end" {
  lines = [
    "set eye[0,0] v 1 on 9",
    "set eye[0,0] v 1",
    "set eye[0,0] v 1 on 09",
    "set eye[0,0] v 2",
  ]
  expect mistake_in("ticks 1\n{lines.join("\n")}\noops")
    == "4: this register of this cell was already set on tick 9"
}
