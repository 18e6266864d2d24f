// Charts, and choosing their layers.
import random
import server/scenarios
import ../chart { Style }
import ../model_command { any_experiment }
import ./harness { Files, files_of, printed, refused }

with scenarios

test "the default chart is a raster of every layer" {
  expected = """
    tick        0
    eye[0,0]    ||.....
    eye[1,0]    .||....
    eye[2,0]    ..||...
    out[0,0]    ...||..

    eye: 6 spikes
    out: 2 spikes
    7 ticks, 10 cell runs, 18 instructions
    0 ticks overloaded: the busiest ran 5 instructions, budget 10,000

    """
  expect Files {}.run() == printed(expected)
}

test "--show chooses the layers" {
  expect Files {}.run("--show out").stdout.starts_with("tick        0\nout[0,0]    ...||..\n\n")
  expect Files {}.run("--show ear") == refused("--show: there's no layer named 'ear'")
}

test "three layers are charted in the order that --show names them" {
  network = """
    layer eye 1x1 relay
    layer near 1x1 relay
    layer mid 1x1 relay
    layer far 1x1 relay
    eye[0,0] near[0,0] 1 1
    eye[0,0] mid[0,0] 1 2
    eye[0,0] far[0,0] 1 3
    """
  expected = """
    tick        0
    far[0,0]    ...|.
    eye[0,0]    |....
    mid[0,0]    ..|..

    eye: 1 spike
    near: 1 spike
    mid: 1 spike
    far: 1 spike
    5 ticks, 4 cell runs, 4 instructions
    0 ticks overloaded: the busiest ran 1 instruction, budget 10,000

    """
  files = Files { network, stimulus: "ticks 5\nbox eye 1x1 until 1" }
  expect files.run("--show far --show eye --show mid") == printed(expected)
}

test "a layer that's named twice is charted twice, and one that isn't shown still costs" {
  network = """
    layer eye 3x1 relay
    layer out 2x1 relay
    layer far 1x1 relay
    eye[x+1,y] out[x,y] 1 1
    out[x,y] far[0,0] 1 1
    """
  stimulus = "ticks 4\nbox eye 1x1 move 1,0"
  expected = """
    tick  0    1    2!   3!
    out   ..   ..   #.   .#

    eye   #..  .#.  ..#  ...

    out   ..   ..   #.   .#

    tick 2 overloaded: 2 instructions, budget 1
    tick 3 overloaded: 2 instructions, budget 1

    eye: 3 spikes
    out: 2 spikes
    far: 1 spike
    4 ticks, 6 cell runs, 6 instructions
    2 ticks overloaded: the busiest ran 2 instructions, budget 1

    """
  options = "--chart frames --budget 1 --show out --show eye --show out"
  expect Files { network, stimulus }.run(options) == printed(expected)
}

test "every layer that --show names is charted, however many there are" {
  count = each(4, 17, 300)
  style = each(Style.raster, :frames)

  // 101 and 301 have no common factor, so these are all different, and in no sorted order.
  names = List.filled_by(count, position => "n{(position + 1) * 101 % 301}")
  files = Files {
    network: List.filled_by(301, layer => "layer n{layer} 1x1 relay\n").join(""),
    stimulus: "ticks 1\n{List.filled_by(301, layer => "box n{layer} 1x1\n").join("")}",
  }

  shown = names.map(name => "--show {name}").join(" ")
  output = files.run("--chart {style.name} {shown}").stdout
  rows = output.lines().filter(line => line.ends_with("|") or line.ends_with("#"))
  expect rows.map(row => copy row.cut(' ').0.trim_suffix("[0,0]")) == names
}

test "the whole output agrees with a slow model's" (seed: u64) {
  set_time_limit(120s)
  var rng = random.new(seed)
  experiment = any_experiment(edit rng)
  files = files_of(experiment)
  for style in Style.all {
    expect files.run("--chart {style.name} {experiment.options()}")
      == printed(experiment.output(style.name))
  }
}
