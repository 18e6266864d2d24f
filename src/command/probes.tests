// Probes: their entries, their place on a page and their options.
import random
import server/scenarios { CommandResult }
import ../chart { Style }
import ../model_command { any_experiment }
import ./harness { Files, files_of, printed, refused, without_entries }

with scenarios

const example_programs: Str = embed "../../examples/cells.asm"
const motion_network: Str = embed "../../examples/motion.net"
const slow_bar: Str = embed "../../examples/slow.stim"

test "a probe shows two spikes that miss each other by a tick" {
  expected = """
    probe right[3,0] tick 10 ran: v 0 a 0 b 0 c 0
      50 from onset[2,0] on tick 7
      in 50
    probe right[3,0] tick 11 ran: v 0 a 0 b 0 c 0
      50 from onset[3,0] on tick 10
      in 50
    eye: 48 spikes
    onset: 8 spikes
    right: 0 spikes
    left: 0 spikes
    rightward: 0 spikes
    leftward: 0 spikes
    30 ticks, 134 cell runs, 190 instructions
    0 ticks overloaded: the busiest ran 10 instructions, budget 10,000

    """
  files = Files { programs: example_programs, network: motion_network, stimulus: slow_bar }
  expect files.run("--chart off --probe right[3,0]") == printed(expected)
}

test "--steps shows the instructions, and a cell decays between and after its runs" {
  network = """
    layer eye 2x1 relay
    layer sum 1x1 leaky
    eye[x,y] sum[0,0] 60 2
    """
  stimulus = """
    ticks 16
    box eye 1x1 at 1,0 from 1 until 2
    box eye 1x1 from 3 until 4
    box sum 1x1 from 5 until 6 weight 30
    box sum 1x1 from 7 until 8 weight -9
    """
  expected = """
    probe sum[0,0] tick 3 ran: v 60 a 0 b 0 c 0
      60 from eye[1,0] on tick 1
      in 60
      0 decay v 128: v 0
      1 add v in: v 60
      2 below v 100 -> 5: yes
    probe sum[0,0] tick 4 quiet: v 30 a 0 b 0 c 0
    probe sum[0,0] tick 5 fired: v 0 a 0 b 0 c 0
      30 from stimulus line 4
      60 from eye[0,0] on tick 3
      in 90
      0 decay v 128: v 15
      1 add v in: v 105
      2 below v 100 -> 5: no
      3 fire
      4 set v 0: v 0
    probe sum[0,0] tick 7 ran: v -9 a 0 b 0 c 0
      -9 from stimulus line 5
      in -9
      0 decay v 128: v 0
      1 add v in: v -9
      2 below v 100 -> 5: yes
    probe sum[0,0] tick 8 quiet: v -4 a 0 b 0 c 0
    probe sum[0,0] tick 9 quiet: v -2 a 0 b 0 c 0
    probe sum[0,0] tick 10 quiet: v -1 a 0 b 0 c 0
    probe sum[0,0] tick 11 quiet: v 0 a 0 b 0 c 0
    eye: 2 spikes
    sum: 1 spike
    16 ticks, 5 cell runs, 13 instructions
    0 ticks overloaded: the busiest ran 5 instructions, budget 10,000

    """
  options = "--chart off --probe sum[0,0] --steps"
  expect Files { network, stimulus }.run(options) == printed(expected)
}

test "a clamped value is shown with the exact one" {
  programs = """
    program big
      leak a 20000
      set a in
      add a a
      bytes 60 00 80 00  # sub v -32768
      scale in -512
      min b in
      max c 1000
      atleast c 1000 next
    next:
      jump last
      fire
    last:
      halt
      fire
    end
    """
  network = """
    layer eye 1x1 big
    """
  stimulus = """
    ticks 5
    box eye 1x1 until 1 weight 30000
    box eye 1x1 until 1 weight 30000
    box eye 1x1 until 1 weight -20000
    """
  expected = """
    probe eye[0,0] tick 0 ran: v 32767 a 32767 b -32768 c 1000
      30000 from stimulus line 2
      30000 from stimulus line 3
      -20000 from stimulus line 4
      in 32767 (clamped from 40000)
      0 leak a 20000: a 0
      1 set a in: a 32767
      2 add a a: a 32767 (clamped from 65534)
      3 sub v -32768: v 32767 (clamped from 32768)
      4 scale in -512: in -32768 (clamped from -65534)
      5 min b in: b -32768
      6 max c 1000: c 1000
      7 atleast c 1000 -> 8: yes
      8 jump -> 10
      10 halt
    tick 0 overloaded: 10 instructions, budget 9
    probe eye[0,0] tick 1 quiet: v 32767 a 12767 b -32768 c 1000
    probe eye[0,0] tick 2 quiet: v 32767 a 0 b -32768 c 1000
    eye: 0 spikes
    5 ticks, 1 cell run, 10 instructions
    1 tick overloaded: the busiest ran 10 instructions, budget 9

    """
  options = "--budget 9 --chart off --probe eye[0,0] --steps"
  expect Files { programs, network, stimulus }.run(options) == printed(expected)
}

test "every spike that arrives inside the window has a line, in order" {
  network = """
    layer top 2x2 relay
    layer hub 1x1 idle
    layer bottom 1x1 relay
    bottom[0,0] hub[0,0] 0 1
    top[x,y] hub[0,0] 7 1
    top[1,0] hub[0,0] 7 1
    top[1,0] hub[0,0] -50 1
    top[1,0] hub[0,0] 9 2
    """
  stimulus = """
    # Everything meets at the hub.
    ticks 5

    box top 2x2 until 2
    box hub 1x1 from 2 until 3 weight 10
    box bottom 1x1 from 1 until 2
    disc hub 1 from 2 until 3 weight -4
    """
  expected = """
    probe hub[0,0] tick 2 ran: v 0 a 0 b 0 c 0
      10 from stimulus line 5
      -4 from stimulus line 7
      7 from top[0,0] on tick 1
      9 from top[1,0] on tick 0
      -50 from top[1,0] on tick 1
      7 from top[1,0] on tick 1
      7 from top[1,0] on tick 1
      7 from top[0,1] on tick 1
      7 from top[1,1] on tick 1
      0 from bottom[0,0] on tick 1
      in 0
    top: 8 spikes
    hub: 0 spikes
    bottom: 1 spike
    5 ticks, 12 cell runs, 9 instructions
    0 ticks overloaded: the busiest ran 5 instructions, budget 10,000

    """
  options = "--chart off --probe hub[0,0] --steps --probe-from 2 --probe-until 3"
  expect Files { network, stimulus }.run(options) == printed(expected)
}

test "a cell that fires twice spikes once, and spikes that add up to 0 still run a cell" {
  programs = """
    program twice
      fire
      fire
    end
    """
  network = """
    layer eye 1x1 twice
    layer out 1x1 twice
    eye[0,0] out[0,0] 5 2
    eye[0,0] out[0,0] -5 2
    """
  stimulus = """
    ticks 5
    box eye 1x1 until 1
    box eye 1x1 from 3 until 4 weight 0
    """
  expected = """
    tick        0
    eye[0,0]    |..|.
    out[0,0]    ..|..

    probe out[0,0] tick 2 fired: v 0 a 0 b 0 c 0
      -5 from eye[0,0] on tick 0
      5 from eye[0,0] on tick 0
      in 0

    eye: 2 spikes
    out: 1 spike
    5 ticks, 3 cell runs, 6 instructions
    0 ticks overloaded: the busiest ran 2 instructions, budget 10,000

    """
  options = "--probe out[0,0]"
  expect Files { programs, network, stimulus }.run(options) == printed(expected)
}

test "a cell has its own x and y in any layer, in the chart and as a sender" {
  network = """
    layer spare 2x2 relay
    layer retina 4x3 relay
    layer edge 3x2 relay
    retina[x+1,y+1] edge[x,y] 7 1
    retina[x,2] edge[2,1] -3 1
    """
  stimulus = """
    ticks 2
    disc retina 4 at 1,1 until 1
    disc edge 3 at 2,1 from 1 weight 20
    """
  expected = """
    tick        0
    edge[1,0]   .|
    edge[2,0]   .|
    edge[0,1]   .|
    edge[1,1]   .|
    edge[2,1]   .|

    probe edge[2,1] tick 1 fired: v 0 a 0 b 0 c 0
      20 from stimulus line 3
      -3 from retina[1,2] on tick 0
      -3 from retina[2,2] on tick 0
      -3 from retina[3,2] on tick 0
      7 from retina[3,2] on tick 0
      in 18

    spare: 0 spikes
    retina: 5 spikes
    edge: 5 spikes
    2 ticks, 10 cell runs, 10 instructions
    0 ticks overloaded: the busiest ran 5 instructions, budget 10,000

    """
  options = "--show edge --probe edge[2,1]"
  expect Files { network, stimulus }.run(options) == printed(expected)
}

test "a probe picks its own spikes out of many shapes" {
  stimulus = """
    ticks 2
    box eye 1x1 at 1,0 weight 0
    box eye 1x1 at 1,0 weight 1
    box eye 1x1 at 1,0 weight 0
    box eye 1x1 at 1,0 weight 1
    box eye 1x1 at 1,0 weight 0
    box eye 1x1 at 1,0 weight 1
    box eye 1x1 at 1,0 weight 0
    box eye 1x1 from 1 weight 9
    box eye 1x1 at 1,0 weight 0
    box eye 1x1 at 1,0 weight 1
    box eye 1x1 at 1,0 weight 0
    box eye 1x1 at 1,0 weight 1
    box eye 1x1 at 1,0 weight 0
    box eye 1x1 at 1,0 weight 1
    box eye 1x1 at 1,0 weight 0
    disc eye 1 weight 17
    box eye 2x1 weight 80
    """
  expected = """
    probe eye[0,0] tick 0 ran: v 0 a 0 b 0 c 0
      17 from stimulus line 17
      80 from stimulus line 18
      in 97
    probe eye[0,0] tick 1 fired: v 0 a 0 b 0 c 0
      9 from stimulus line 9
      17 from stimulus line 17
      80 from stimulus line 18
      in 106
    eye: 1 spike
    2 ticks, 4 cell runs, 5 instructions
    0 ticks overloaded: the busiest ran 3 instructions, budget 10,000

    """
  files = Files { network: "layer eye 2x1 gate", stimulus }
  expect files.run("--chart off --probe eye[0,0]") == printed(expected)
}

test "entries come between a raster's page and its overloads" {
  network = """
    layer eye 2x1 relay
    layer sum 1x1 hold
    eye[x,y] sum[0,0] 31 1
    """
  stimulus = """
    ticks 125
    box eye 2x1 until 1
    box eye 2x1 from 61 until 62
    """
  expected = """
    tick        0         10        20        30        40        50
    eye[0,0]    |...........................................................
    eye[1,0]    |...........................................................
    overloaded  !!

    probe sum[0,0] tick 58 quiet: v 5 a 0 b 0 c 0
    probe sum[0,0] tick 59 quiet: v 4 a 0 b 0 c 0

    tick 0 overloaded: 2 instructions, budget 1
    tick 1 overloaded: 2 instructions, budget 1

    tick        60        70        80        90        100       110
    eye[0,0]    .|..........................................................
    eye[1,0]    .|..........................................................
    overloaded   !!

    probe sum[0,0] tick 60 quiet: v 3 a 0 b 0 c 0
    probe sum[0,0] tick 61 quiet: v 2 a 0 b 0 c 0
    probe eye[1,0] tick 61 fired: v 0 a 0 b 0 c 0
      100 from stimulus line 3
      in 100
    probe sum[0,0] tick 62 ran: v 63 a 0 b 0 c 0
      31 from eye[0,0] on tick 61
      31 from eye[1,0] on tick 61
      in 62
    probe sum[0,0] tick 63 quiet: v 62 a 0 b 0 c 0

    tick 61 overloaded: 2 instructions, budget 1
    tick 62 overloaded: 2 instructions, budget 1

    tick        120

    eye: 4 spikes
    sum: 0 spikes
    125 ticks, 6 cell runs, 8 instructions
    4 ticks overloaded: the busiest ran 2 instructions, budget 1

    """
  options = "--budget 1 --show eye --probe sum[0,0] --probe eye[1,0] --probe sum[0,0] --probe-from 58 --probe-until 64"
  expect Files { network, stimulus }.run(options) == printed(expected)
}

test "entries follow frames, and a window can end after the run" {
  network = """
    layer eye 2x1 relay
    layer sum 1x1 leaky
    eye[x,y] sum[0,0] 3 1
    """
  stimulus = """
    ticks 5
    box eye 2x1 until 1
    box eye 1x1 from 2 until 3
    """
  expected = """
    tick  0   1!  2   3!  4
    eye   ##  ..  #.  ..  ..

    sum   .   .   .   .   .

    probe eye[0,0] tick 0 fired: v 0 a 0 b 0 c 0
      100 from stimulus line 2
      in 100
    probe sum[0,0] tick 1 ran: v 6 a 0 b 0 c 0
      3 from eye[0,0] on tick 0
      3 from eye[1,0] on tick 0
      in 6
    probe sum[0,0] tick 2 quiet: v 3 a 0 b 0 c 0
    probe eye[0,0] tick 2 fired: v 0 a 0 b 0 c 0
      100 from stimulus line 3
      in 100
    probe sum[0,0] tick 3 ran: v 4 a 0 b 0 c 0
      3 from eye[0,0] on tick 2
      in 3
    probe sum[0,0] tick 4 quiet: v 2 a 0 b 0 c 0

    tick 1 overloaded: 3 instructions, budget 2
    tick 3 overloaded: 3 instructions, budget 2

    eye: 3 spikes
    sum: 0 spikes
    5 ticks, 5 cell runs, 9 instructions
    2 ticks overloaded: the busiest ran 3 instructions, budget 2

    """
  options = "--budget 2 --chart frames --probe sum[0,0] --probe eye[0,0] --probe-until 1000"
  expect Files { network, stimulus }.run(options) == printed(expected)
}

test "a window that opens late in a quiet spell shows all the decay so far" {
  programs = """
    program slow
      decay v 1
      leak a 3
      add v in
      add a in
    end
    """
  network = "layer cell 1x1 slow"
  stimulus = """
    ticks 202
    box cell 1x1 until 1 weight -250
    box cell 1x1 from 200 until 201 weight 0
    """
  expected = """
    probe cell[0,0] tick 199 quiet: v -51 a 0 b 0 c 0
    probe cell[0,0] tick 200 ran: v -50 a 0 b 0 c 0
      0 from stimulus line 3
      in 0
    probe cell[0,0] tick 201 quiet: v -49 a 0 b 0 c 0
    cell: 0 spikes
    202 ticks, 2 cell runs, 8 instructions
    0 ticks overloaded: the busiest ran 4 instructions, budget 10,000

    """
  options = "--chart off --probe cell[0,0] --probe-from 199"
  expect Files { programs, network, stimulus }.run(options) == printed(expected)
}

test "a window that starts after the run has no entries" {
  from = each("7", "4294967296", "9223372036854775807")
  expect Files {}.run("--probe eye[0,0] --probe-from {from}") == Files {}.run()
}

test "a cell is the same however its numbers are written" {
  expect Files {}.run("--probe eye[01,+0] --probe eye[1,0]") == Files {}.run("--probe eye[1,0]")
}

test "a cell that isn't in the network is quoted" {
  expect Files {}.run("--probe eye[1,0] --probe ear[0,0]")
    == refused("--probe 'ear[0,0]': there's no layer named 'ear'")
  for cell in ["eye[3,0]", "eye[0,1]", "eye[-1,0]", "eye[0,-1]", "eye[099999999999999999999,0]"] {
    expect Files {}.run("--probe eye[1,0] --probe {cell}")
      == refused("--probe '{cell}': it's outside its layer, which is 3x1")
  }
}

test "a malformed cell is a bad option, whatever else is wrong" {
  cells_named = "eye eye[1] eye[1,0 eye[x,y] eye[1,] eye[1,0,0] eye[1,0]] eye[1.0,0] [1,0] 1[1,0]"
  for cell in cells_named.words().list() + ["eye[99999999999999999999x,0]"] {
    expect Files { network: "oops" }.run("--probe ear[0,0] --probe {cell}") == CommandResult {
      exit_code: 2,
      stderr: "neuron: --probe: expected a cell such as eye[3,0], not '{cell}'\n",
    }
  }
}

test "probe options that make no sense" {
  for (options, complaint) in [
    ("--steps", "--steps needs --probe"),
    ("--probe-from 0", "--probe-from needs --probe"),
    ("--probe-until 5", "--probe-until needs --probe"),
    ("--probe eye[1,0] --probe-from -1", "--probe-from"),
    ("--probe eye[1,0] --probe-until -1", "--probe-until"),
    ("--probe eye[1,0] --probe-until 0", "--probe-until has to be later"),
    ("--probe eye[1,0] --probe-from 3 --probe-until 3", "--probe-until has to be later"),
    ("--probe ear[1,0] --probe-from 30 --probe-until 20", "--probe-until has to be later"),
  ] {
    outcome = Files {}.run(options)
    expect outcome.exit_code == 2 and outcome.stdout == ""
    expect outcome.stderr.contains(complaint)
  }
}

test "probes agree with the slow model, and change nothing else" (seed: u64) {
  set_time_limit(120s)
  var rng = random.new(seed)
  plain = any_experiment(edit rng)
  probed = plain.with_any_probes(edit rng)
  files = files_of(plain)
  for style in Style.all {
    outcome = files.run("--chart {style.name} {probed.options()}")
    expect outcome == printed(probed.output(style.name))
    expect without_entries(outcome.stdout)
      == files.run("--chart {style.name} {plain.options()}").stdout
  }
}
