// These tests run the real main on a simulated machine.
import random
import server/scenarios { CommandResult, run_command, write_file }
import ./command/harness { without_entries }
import ./model_command { any_experiment }

const cells = """
  program relay
    below in 50 done
    fire
  done:
  end
  """

const net = "layer eye 3x1 relay\nlayer out 1x1 relay\neye[x,y] out[0,0] 30 2"

// The bar covers 1, 2, 2 and then 1 of the eye's cells, and it takes two to make `out` fire. So the
// ticks run 2, 4, 5, 4, 2, 1 and 0 instructions.
const bar = "ticks 7\nbox eye 2x1 at -1,0 move 1,0"

fn with_tool(scene: fn()) {
  scenarios.run(
    main,
    autostart: false,
    files: [("cells", cells), ("net", net), ("bar", bar)],
    scene,
  )
}

test "a mistake names its file and line" with scenarios {
  with_tool(() => {
    write_file("bad", "\noops")
    expect run_command("list bad")
      == CommandResult { exit_code: 1, stderr: "neuron: bad:2: expected 'program NAME'\n" }
  })
}

test "a wrong word anywhere in a file is reported at its own line" with scenarios {
  shapes = "{bar}\ndisc eye 2 every 2 from 1 until 5 weight 9\nset out[0,0] b 5 on 2"
  with_tool(() => {
    for (name, text) in [("cells", cells), ("net", net), ("bar", shapes[..])] {
      file = "#comment\n\n{text}"
      for index, line in file.lines() {
        for spoiled in with_one_wrong_word(line) {
          var lines = file.lines()
          lines[index] = spoiled
          write_file(name, lines.join("\r\n"))
          outcome = run_command("run cells net bar")
          expect outcome.exit_code == 1 and outcome.stdout == ""
          expect outcome.stderr.starts_with("neuron: {name}:{index + 1}: ")
        }
      }

      write_file(name, text)
    }
  })
}

fn with_one_wrong_word(line: Str) -> List<Text> {
  var lines = List<Text>()
  for position in 0..line.words().count() {
    for wrong in ["é", "[,]", "-9223372036854775808", "9223372036854775807x2"] {
      var words = line.words().list()
      words[position] = wrong
      lines.push(words.join(" "))
    }
  }

  lines
}

test "a file that isn't UTF-8" with scenarios {
  with_tool(() => {
    write_file("bad", concat(["# é\n\n# caf", [0xe9], "\nprogram p\nend"]))
    expect run_command("list bad")
      == CommandResult { exit_code: 1, stderr: "neuron: bad:3: this line isn't UTF-8\n" }

    write_file("marked", "\u{feff}program p # café\nend")
    expect run_command("list marked") == CommandResult { stdout: "program p\n" }
  })
}

test "a comment ends at a carriage return" with scenarios {
  with_tool(() => {
    write_file("lamp", "ticks 1 # a flash\rbox eye 3x1\r")
    expect run_command("run cells net lamp --budget 5 --chart off").stdout
      .starts_with("tick 0 overloaded: 6 instructions, budget 5\neye: 3 spikes\n")
  })
}

test "a file that can't be read" with scenarios {
  with_tool(() => {
    expect run_command("list x")
      == CommandResult { exit_code: 2, stderr: "neuron: \"x\": no such file or folder\n" }
  })
}

test "run checks all its input before it prints anything" with scenarios {
  with_tool(() => {
    write_file("bad", "ticks 1\nbox ear 1x1")
    expect run_command("run cells net bad")
      == CommandResult { exit_code: 1, stderr: "neuron: bad:2: there's no layer named 'ear'\n" }
    expect run_command("run cells bad bar").stderr.starts_with("neuron: bad:1: expected a layer")
    expect run_command("run cells net bar --budget 0").exit_code == 2
  })
}

fn expect_output(programs: Str, network: Str, stimulus: Str, options: Str, expected: Str) {
  with_tool(() => {
    write_file("cells", programs)
    write_file("net", network)
    write_file("scene", stimulus)
    expect run_command("run cells net scene {options}") == CommandResult { stdout: expected }
  })
}

const tunable_cells = """
  program relay
    fire
  end
  program picky
    below in b done
    fire
  done:
  end
  program counter
    add v in
    below v 100 done
    fire
    set v 0
  done:
  end
  """

const tunable_net = """
  layer eye  3x1 relay
  layer edge 3x1 picky
  layer sum  1x1 counter
  eye[x,y] edge[x,y] 100 1
  eye[0,0] sum[0,0]   30 1
  """

test "set lines give cells their own thresholds" with scenarios {
  stimulus = """
    ticks 8
    box eye 3x1
    set edge[1,0] b 150
    set edge[2,0] b 101 on 3
    set edge[1,0] b 100 on 6
    """
  expected = """
    tick        0
    edge[0,0]   .|||||||
    edge[1,0]   ......||
    edge[2,0]   .||.....

    eye: 24 spikes
    edge: 11 spikes
    sum: 1 spike
    8 ticks, 52 cell runs, 72 instructions
    0 ticks overloaded: the busiest ran 11 instructions, budget 10,000

    """
  options = "--show edge"
  expect_output(tunable_cells, tunable_net, stimulus, options, expected)
}

test "a program reads the value that's set on its tick" with scenarios {
  stimulus = """
    set sum[0,0] v 80 on 2
    ticks 5
    box eye 1x1 until 3
    """
  expected = """
    probe sum[0,0] tick 1 ran: v 30 a 0 b 0 c 0
      30 from eye[0,0] on tick 0
      in 30
      0 add v in: v 30
      1 below v 100 -> 4: yes
    probe sum[0,0] tick 2 fired: v 0 a 0 b 0 c 0
      30 from eye[0,0] on tick 1
      in 30
      0 add v in: v 110
      1 below v 100 -> 4: no
      2 fire
      3 set v 0: v 0
    probe sum[0,0] tick 3 ran: v 30 a 0 b 0 c 0
      30 from eye[0,0] on tick 2
      in 30
      0 add v in: v 30
      1 below v 100 -> 4: yes
    eye: 3 spikes
    edge: 3 spikes
    sum: 1 spike
    5 ticks, 9 cell runs, 17 instructions
    0 ticks overloaded: the busiest ran 7 instructions, budget 10,000

    """
  options = "--chart off --probe sum[0,0] --steps"
  expect_output(tunable_cells, tunable_net, stimulus, options, expected)
}

test "a quiet cell has an entry when a set changes it, and costs nothing" with scenarios {
  stimulus = """
    ticks 6
    set sum[0,0] c 0 on 5
    set sum[0,0] v 500 on 2
    set sum[0,0] a -32768
    set sum[0,0] c 32767 on 2
    set sum[0,0] v 500 on 3
    set sum[0,0] b 0 on 4
    set sum[0,0] b 7 on 6
    set sum[0,0] b 9 on 4294967295
    """
  expected = """
    probe sum[0,0] tick 0 quiet: v 0 a -32768 b 0 c 0
    probe sum[0,0] tick 2 quiet: v 500 a -32768 b 0 c 32767
    probe sum[0,0] tick 5 quiet: v 500 a -32768 b 0 c 0
    eye: 0 spikes
    edge: 0 spikes
    sum: 0 spikes
    6 ticks, 0 cell runs, 0 instructions
    0 ticks overloaded: the busiest ran 0 instructions, budget 1

    """
  options = "--chart off --budget 1 --probe sum[0,0]"
  expect_output(tunable_cells, tunable_net, stimulus, options, expected)
}

test "a set before the probes' window is kept" with scenarios {
  stimulus = """
    ticks 7
    box eye 1x1 from 4 until 5
    set sum[0,0] v 70 on 1
    set sum[0,0] a 5 on 4
    """
  expected = """
    probe sum[0,0] tick 4 quiet: v 70 a 5 b 0 c 0
    probe sum[0,0] tick 5 fired: v 0 a 5 b 0 c 0
      30 from eye[0,0] on tick 4
      in 30
    eye: 1 spike
    edge: 1 spike
    sum: 1 spike
    7 ticks, 3 cell runs, 7 instructions
    0 ticks overloaded: the busiest ran 6 instructions, budget 10,000

    """
  options = "--chart off --probe sum[0,0] --probe-from 3"
  expect_output(tunable_cells, tunable_net, stimulus, options, expected)
}

test "a mistake in a set line is reported at its line" with scenarios {
  (stimulus, line) = each(
    (
      "ticks 5\nset sum[0,0] v 10\nset sum[0,0] a 10\nset sum[0,0] v 10 on 1\nset sum[00,0] v 10 on 0",
      5,
    ),
    ("ticks 5\nset sum[0,0] in 10 on 1", 2),
    ("ticks 5\nset edge[2,0] b 10\nset edge[3,0] b 10", 3),
    ("ticks 5\nset sum[0,0] v 32768", 2),
  )
  with_tool(() => {
    write_file("cells", tunable_cells)
    write_file("net", tunable_net)
    write_file("scene", stimulus)
    outcome = run_command("run cells net scene")
    expect outcome.exit_code == 1 and outcome.stdout == ""
    expect outcome.stderr.starts_with("neuron: scene:{line}: ")
  })
}

test "a line of no known kind is offered all four" with scenarios {
  line = each("Set eye[0,0] v 1", "box eye", "disc eye", "ticks", "ticks 1 2")
  forms = "'ticks N', 'box LAYER WIDTHxHEIGHT', 'disc LAYER DIAMETER' or 'set CELL REGISTER VALUE'"
  with_tool(() => {
    write_file("scene", "ticks 2\n{line}\n")
    expect run_command("run cells net scene")
      == CommandResult { exit_code: 1, stderr: "neuron: scene:2: expected {forms}\n" }
  })
}

test "set lines agree with the slow model, in any order, with probes or without" (seed: u64)
    with scenarios {
  set_time_limit(120s)
  var rng = random.new(seed)
  plain = any_experiment(edit rng)
  experiment = plain.with_any_probes(edit rng).with_any_sets(edit rng)
  with_tool(() => {
    write_file("cells", plain.design.programs_text())
    write_file("net", plain.design.network_text())
    write_file("sets", experiment.stimulus_text())
    write_file("shuffled", experiment.with_sets_shuffled(edit rng).stimulus_text())
    outcome = run_command("run cells net sets {experiment.options()}")
    expect outcome == CommandResult { stdout: experiment.output("raster") }
    expect run_command("run cells net shuffled {experiment.options()}") == outcome
    expect run_command("run cells net sets {plain.options()}").stdout
      == without_entries(outcome.stdout)
  })
}
