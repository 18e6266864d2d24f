// A stimulus's `set` lines.
import random
import server/scenarios
import ../model_command { any_experiment }
import ./harness { Files, files_of, printed, without_entries }

with scenarios

const tunable = """
  layer eye  3x1 relay
  layer edge 3x1 picky
  layer sum  1x1 counter
  eye[x,y] edge[x,y] 100 1
  eye[0,0] sum[0,0]   30 1
  """

test "set lines give cells their own thresholds" {
  stimulus = """
    ticks 8
    box eye 3x1
    set edge[1,0] b 150
    set edge[2,0] b 101 on 3
    set edge[1,0] b 100 on 6
    """
  expected = """
    tick        0
    edge[0,0]   .|||||||
    edge[1,0]   ......||
    edge[2,0]   .||.....

    eye: 24 spikes
    edge: 11 spikes
    sum: 1 spike
    8 ticks, 52 cell runs, 72 instructions
    0 ticks overloaded: the busiest ran 11 instructions, budget 10,000

    """
  options = "--show edge"
  expect Files { network: tunable, stimulus }.run(options) == printed(expected)
}

test "a program reads the value that's set on its tick" {
  stimulus = """
    set sum[0,0] v 80 on 2
    ticks 5
    box eye 1x1 until 3
    """
  expected = """
    probe sum[0,0] tick 1 ran: v 30 a 0 b 0 c 0
      30 from eye[0,0] on tick 0
      in 30
      0 add v in: v 30
      1 below v 100 -> 4: yes
    probe sum[0,0] tick 2 fired: v 0 a 0 b 0 c 0
      30 from eye[0,0] on tick 1
      in 30
      0 add v in: v 110
      1 below v 100 -> 4: no
      2 fire
      3 set v 0: v 0
    probe sum[0,0] tick 3 ran: v 30 a 0 b 0 c 0
      30 from eye[0,0] on tick 2
      in 30
      0 add v in: v 30
      1 below v 100 -> 4: yes
    eye: 3 spikes
    edge: 3 spikes
    sum: 1 spike
    5 ticks, 9 cell runs, 17 instructions
    0 ticks overloaded: the busiest ran 7 instructions, budget 10,000

    """
  options = "--chart off --probe sum[0,0] --steps"
  expect Files { network: tunable, stimulus }.run(options) == printed(expected)
}

test "a quiet cell has an entry when a set changes it, and costs nothing" {
  stimulus = """
    ticks 6
    set sum[0,0] c 0 on 5
    set sum[0,0] v 500 on 2
    set sum[0,0] a -32768
    set sum[0,0] c 32767 on 2
    set sum[0,0] v 500 on 3
    set sum[0,0] b 0 on 4
    set sum[0,0] b 7 on 6
    set sum[0,0] b 9 on 4294967295
    """
  expected = """
    probe sum[0,0] tick 0 quiet: v 0 a -32768 b 0 c 0
    probe sum[0,0] tick 2 quiet: v 500 a -32768 b 0 c 32767
    probe sum[0,0] tick 5 quiet: v 500 a -32768 b 0 c 0
    eye: 0 spikes
    edge: 0 spikes
    sum: 0 spikes
    6 ticks, 0 cell runs, 0 instructions
    0 ticks overloaded: the busiest ran 0 instructions, budget 1

    """
  options = "--chart off --budget 1 --probe sum[0,0]"
  expect Files { network: tunable, stimulus }.run(options) == printed(expected)
}

test "a register that's set skips that tick's decay, and the others don't" {
  programs = """
    program two
      decay v 128
      leak a 10
      add v in
      add a in
    end
    """
  network = "layer cell 1x1 two"
  stimulus = """
    ticks 6
    box cell 1x1 until 1 weight 80
    set cell[0,0] v 200 on 2
    set cell[0,0] a -25 on 4
    box cell 1x1 from 4 until 5 weight 1
    """
  expected = """
    probe cell[0,0] tick 0 ran: v 80 a 80 b 0 c 0
      80 from stimulus line 2
      in 80
      0 decay v 128: v 0
      1 leak a 10: a 0
      2 add v in: v 80
      3 add a in: a 80
    probe cell[0,0] tick 1 quiet: v 40 a 70 b 0 c 0
    probe cell[0,0] tick 2 quiet: v 200 a 60 b 0 c 0
    probe cell[0,0] tick 3 quiet: v 100 a 50 b 0 c 0
    probe cell[0,0] tick 4 ran: v 51 a -24 b 0 c 0
      1 from stimulus line 5
      in 1
      0 decay v 128: v 50
      1 leak a 10: a -25
      2 add v in: v 51
      3 add a in: a -24
    probe cell[0,0] tick 5 quiet: v 25 a -14 b 0 c 0
    cell: 0 spikes
    6 ticks, 2 cell runs, 8 instructions
    0 ticks overloaded: the busiest ran 4 instructions, budget 10,000

    """
  options = "--chart off --probe cell[0,0] --steps"
  expect Files { programs, network, stimulus }.run(options) == printed(expected)
}

test "a set before the probes' window is kept" {
  stimulus = """
    ticks 7
    box eye 1x1 from 4 until 5
    set sum[0,0] v 70 on 1
    set sum[0,0] a 5 on 4
    """
  expected = """
    probe sum[0,0] tick 4 quiet: v 70 a 5 b 0 c 0
    probe sum[0,0] tick 5 fired: v 0 a 5 b 0 c 0
      30 from eye[0,0] on tick 4
      in 30
    eye: 1 spike
    edge: 1 spike
    sum: 1 spike
    7 ticks, 3 cell runs, 7 instructions
    0 ticks overloaded: the busiest ran 6 instructions, budget 10,000

    """
  options = "--chart off --probe sum[0,0] --probe-from 3"
  expect Files { network: tunable, stimulus }.run(options) == printed(expected)
}

test "a mistake in a set line is reported at its line" {
  (stimulus, line) = each(
    (
      "ticks 5\nset sum[0,0] v 10\nset sum[0,0] a 10\nset sum[0,0] v 10 on 1\nset sum[00,0] v 10 on 0",
      5,
    ),
    ("ticks 5\nset sum[0,0] in 10 on 1", 2),
    ("ticks 5\nset edge[2,0] b 10\nset edge[3,0] b 10", 3),
    ("ticks 5\nset sum[0,0] v 32768", 2),
  )
  outcome = Files { network: tunable, stimulus }.run()
  expect outcome.exit_code == 1 and outcome.stdout == ""
  expect outcome.stderr.starts_with("neuron: scene:{line}: ")
}

test "set lines agree with the slow model, in any order, with probes or without" (seed: u64) {
  set_time_limit(120s)
  var rng = random.new(seed)
  plain = any_experiment(edit rng)
  experiment = plain.with_any_probes(edit rng).with_any_sets(edit rng)
  files = files_of(experiment)
  outcome = files.run(experiment.options())
  expect outcome == printed(experiment.output("raster"))
  expect files_of(experiment.with_sets_shuffled(edit rng)).run(experiment.options()) == outcome
  expect files.run(plain.options()).stdout == without_entries(outcome.stdout)
}
