// These tests run the real main on a simulated machine.
import random
import server/scenarios { CommandResult, run_command, write_file }
import ./model_command { any_experiment }

const cells = """
  program relay
    below in 50 done
    fire
  done:
  end
  """

const net = "layer eye 3x1 relay\nlayer out 1x1 relay\neye[x,y] out[0,0] 30 2"

// The bar covers 1, 2, 2 and then 1 of the eye's cells, and it takes two to make `out` fire. So the
// ticks run 2, 4, 5, 4, 2, 1 and 0 instructions.
const bar = "ticks 7\nbox eye 2x1 at -1,0 move 1,0"

fn with_tool(scene: fn()) {
  scenarios.run(
    main,
    autostart: false,
    files: [("cells", cells), ("net", net), ("bar", bar)],
    scene,
  )
}

test "a mistake names its file and line" with scenarios {
  with_tool(() => {
    write_file("bad", "\noops")
    expect run_command("list bad")
      == CommandResult { exit_code: 1, stderr: "neuron: bad:2: expected 'program NAME'\n" }
  })
}

test "a wrong word anywhere in a file is reported at its own line" with scenarios {
  shapes = "{bar}\ndisc eye 2 every 2 from 1 until 5 weight 9\nset out[0,0] b 5 on 2"
  with_tool(() => {
    for (name, text) in [("cells", cells), ("net", net), ("bar", shapes[..])] {
      file = "#comment\n\n{text}"
      for index, line in file.lines() {
        for spoiled in with_one_wrong_word(line) {
          var lines = file.lines()
          lines[index] = spoiled
          write_file(name, lines.join("\r\n"))
          outcome = run_command("run cells net bar")
          expect outcome.exit_code == 1 and outcome.stdout == ""
          expect outcome.stderr.starts_with("neuron: {name}:{index + 1}: ")
        }
      }

      write_file(name, text)
    }
  })
}

fn with_one_wrong_word(line: Str) -> List<Text> {
  var lines = List<Text>()
  for position in 0..line.words().count() {
    for wrong in ["é", "[,]", "-9223372036854775808", "9223372036854775807x2"] {
      var words = line.words().list()
      words[position] = wrong
      lines.push(words.join(" "))
    }
  }

  lines
}

test "a file that isn't UTF-8" with scenarios {
  with_tool(() => {
    write_file("bad", concat(["# é\n\n# caf", [0xe9], "\nprogram p\nend"]))
    expect run_command("list bad")
      == CommandResult { exit_code: 1, stderr: "neuron: bad:3: this line isn't UTF-8\n" }

    write_file("marked", "\u{feff}program p # café\nend")
    expect run_command("list marked") == CommandResult { stdout: "program p\n" }
  })
}

test "a comment ends at a carriage return" with scenarios {
  with_tool(() => {
    write_file("lamp", "ticks 1 # a flash\rbox eye 3x1\r")
    expect run_command("run cells net lamp --budget 5 --chart off").stdout
      .starts_with("tick 0 overloaded: 6 instructions, budget 5\neye: 3 spikes\n")
  })
}

test "a file that can't be read" with scenarios {
  with_tool(() => {
    expect run_command("list x")
      == CommandResult { exit_code: 2, stderr: "neuron: \"x\": no such file or folder\n" }
  })
}

test "run checks all its input before it prints anything" with scenarios {
  with_tool(() => {
    write_file("bad", "ticks 1\nbox ear 1x1")
    expect run_command("run cells net bad")
      == CommandResult { exit_code: 1, stderr: "neuron: bad:2: there's no layer named 'ear'\n" }
    expect run_command("run cells bad bar").stderr.starts_with("neuron: bad:1: expected a layer")
    expect run_command("run cells net bar --budget 0").exit_code == 2
  })
}

const gate = "program gate\n  below in 100 done\n  fire\ndone:\nend"

test "probes agree with the slow model, and change nothing else" (seed: u64) with scenarios {
  set_time_limit(120s)
  var rng = random.new(seed)
  plain = any_experiment(edit rng)
  probed = plain.with_any_probes(edit rng)
  with_tool(() => {
    write_file("cells", plain.design.programs_text())
    write_file("net", plain.design.network_text())
    write_file("bars", plain.stimulus_text())
    for style in Style.all {
      command = "run cells net bars --chart {style.name}"
      outcome = run_command("{command} {probed.options()}")
      expect outcome == CommandResult { stdout: probed.output(style.name) }
      expect without_entries(outcome.stdout) == run_command("{command} {plain.options()}").stdout
    }
  })
}

fn without_entries(output: Str) -> Text {
  var rest = "", is_in_entry = false
  for line in output.lines() {
    is_their_blank = is_in_entry and line == ""
    is_in_entry = line.starts_with("probe ") or (is_in_entry and line.starts_with("  "))
    if not (is_in_entry or is_their_blank) { rest.add("{line}\n") }
  }

  rest
}

fn expect_output(programs: Str, network: Str, stimulus: Str, options: Str, expected: Str) {
  with_tool(() => {
    write_file("cells", programs)
    write_file("net", network)
    write_file("scene", stimulus)
    expect run_command("run cells net scene {options}") == CommandResult { stdout: expected }
  })
}

test "a probe shows two spikes that miss each other by a tick" with scenarios {
  programs = """
    program gate
      below in 100 done
      fire
    done:
    end
    program integrator
      decay v 32
      leak a 1
      atleast a 1 done
      add v in
      max v 0
      below v 100 done
      fire
      set v 0
      set a 2
    done:
    end
    """
  network = """
    layer eye       8x1 gate
    layer onset     8x1 gate
    layer right     8x1 gate
    layer left      8x1 gate
    layer rightward 1x1 integrator
    layer leftward  1x1 integrator
    eye[x,y]       onset[x,y]       100    1
    eye[x,y]       onset[x,y]      -100    2
    onset[x,y]     right[x,y]        50    1
    onset[x-1,y]   right[x,y]        50    3
    onset[x,y]     left[x,y]         50    1
    onset[x+1,y]   left[x,y]         50    3
    right[x,y]     rightward[0,0]    60    1
    left[x,y]      rightward[0,0]   -60    1
    left[x,y]      leftward[0,0]     60    1
    right[x,y]     leftward[0,0]    -60    1
    """
  stimulus = """
    ticks 30
    box eye 2x1 at -1,0 move 1,0 every 3
    """
  expected = """
    probe right[3,0] tick 10 ran: v 0 a 0 b 0 c 0
      50 from onset[2,0] on tick 7
      in 50
    probe right[3,0] tick 11 ran: v 0 a 0 b 0 c 0
      50 from onset[3,0] on tick 10
      in 50
    eye: 48 spikes
    onset: 8 spikes
    right: 0 spikes
    left: 0 spikes
    rightward: 0 spikes
    leftward: 0 spikes
    30 ticks, 134 cell runs, 190 instructions
    0 ticks overloaded: the busiest ran 10 instructions, budget 10,000

    """
  options = "--chart off --probe right[3,0]"
  expect_output(programs, network, stimulus, options, expected)
}

test "a cell that isn't in the network is quoted" with scenarios {
  with_tool(() => {
    expect run_command("run cells net bar --probe eye[1,0] --probe ear[0,0]") == CommandResult {
      exit_code: 1,
      stderr: "neuron: --probe 'ear[0,0]': there's no layer named 'ear'\n",
    }

    for cell in ["eye[3,0]", "eye[0,1]", "eye[-1,0]", "eye[0,-1]", "eye[099999999999999999999,0]"] {
      expect run_command("run cells net bar --probe eye[1,0] --probe {cell}") == CommandResult {
        exit_code: 1,
        stderr: "neuron: --probe '{cell}': it's outside its layer, which is 3x1\n",
      }
    }
  })
}

test "a malformed cell is a bad option, whatever else is wrong" with scenarios {
  cells_named = "eye eye[1] eye[1,0 eye[x,y] eye[1,] eye[1,0,0] eye[1,0]] eye[1.0,0] [1,0] 1[1,0]"
  with_tool(() => {
    for cell in cells_named.words().list() + ["eye[99999999999999999999x,0]"] {
      expect run_command("run cells cells bar --probe ear[0,0] --probe {cell}") == CommandResult {
        exit_code: 2,
        stderr: "neuron: --probe: expected a cell such as eye[3,0], not '{cell}'\n",
      }
    }
  })
}

test "a cell is the same however its numbers are written" with scenarios {
  with_tool(() => {
    expect run_command("run cells net bar --probe eye[01,+0] --probe eye[1,0]")
      == run_command("run cells net bar --probe eye[1,0]")
  })
}

test "--steps shows the instructions, and a cell decays between and after its runs" with scenarios {
  programs = """
    program relay
      fire
    end
    program leaky
      decay v 128
      add v in
      below v 100 done
      fire
      set v 0
    done:
    end
    """
  network = """
    layer eye 2x1 relay
    layer sum 1x1 leaky
    eye[x,y] sum[0,0] 60 2
    """
  stimulus = """
    ticks 16
    box eye 1x1 at 1,0 from 1 until 2
    box eye 1x1 from 3 until 4
    box sum 1x1 from 5 until 6 weight 30
    box sum 1x1 from 7 until 8 weight -9
    """
  expected = """
    probe sum[0,0] tick 3 ran: v 60 a 0 b 0 c 0
      60 from eye[1,0] on tick 1
      in 60
      0 decay v 128: v 0
      1 add v in: v 60
      2 below v 100 -> 5: yes
    probe sum[0,0] tick 4 quiet: v 30 a 0 b 0 c 0
    probe sum[0,0] tick 5 fired: v 0 a 0 b 0 c 0
      30 from stimulus line 4
      60 from eye[0,0] on tick 3
      in 90
      0 decay v 128: v 15
      1 add v in: v 105
      2 below v 100 -> 5: no
      3 fire
      4 set v 0: v 0
    probe sum[0,0] tick 7 ran: v -9 a 0 b 0 c 0
      -9 from stimulus line 5
      in -9
      0 decay v 128: v 0
      1 add v in: v -9
      2 below v 100 -> 5: yes
    probe sum[0,0] tick 8 quiet: v -4 a 0 b 0 c 0
    probe sum[0,0] tick 9 quiet: v -2 a 0 b 0 c 0
    probe sum[0,0] tick 10 quiet: v -1 a 0 b 0 c 0
    probe sum[0,0] tick 11 quiet: v 0 a 0 b 0 c 0
    eye: 2 spikes
    sum: 1 spike
    16 ticks, 5 cell runs, 13 instructions
    0 ticks overloaded: the busiest ran 5 instructions, budget 10,000

    """
  options = "--chart off --probe sum[0,0] --steps"
  expect_output(programs, network, stimulus, options, expected)
}

test "a clamped value is shown with the exact one" with scenarios {
  programs = """
    program big
      leak a 20000
      set a in
      add a a
      bytes 60 00 80 00  # sub v -32768
      scale in -512
      min b in
      max c 1000
      atleast c 1000 next
    next:
      jump last
      fire
    last:
      halt
      fire
    end
    """
  network = """
    layer eye 1x1 big
    """
  stimulus = """
    ticks 5
    box eye 1x1 until 1 weight 30000
    box eye 1x1 until 1 weight 30000
    box eye 1x1 until 1 weight -20000
    """
  expected = """
    probe eye[0,0] tick 0 ran: v 32767 a 32767 b -32768 c 1000
      30000 from stimulus line 2
      30000 from stimulus line 3
      -20000 from stimulus line 4
      in 32767 (clamped from 40000)
      0 leak a 20000: a 0
      1 set a in: a 32767
      2 add a a: a 32767 (clamped from 65534)
      3 sub v -32768: v 32767 (clamped from 32768)
      4 scale in -512: in -32768 (clamped from -65534)
      5 min b in: b -32768
      6 max c 1000: c 1000
      7 atleast c 1000 -> 8: yes
      8 jump -> 10
      10 halt
    tick 0 overloaded: 10 instructions, budget 9
    probe eye[0,0] tick 1 quiet: v 32767 a 12767 b -32768 c 1000
    probe eye[0,0] tick 2 quiet: v 32767 a 0 b -32768 c 1000
    eye: 0 spikes
    5 ticks, 1 cell run, 10 instructions
    1 tick overloaded: the busiest ran 10 instructions, budget 9

    """
  options = "--budget 9 --chart off --probe eye[0,0] --steps"
  expect_output(programs, network, stimulus, options, expected)
}

test "every spike that arrives inside the window has a line, in order" with scenarios {
  programs = """
    program relay
      fire
    end
    program idle
    end
    """
  network = """
    layer top 2x2 relay
    layer hub 1x1 idle
    layer bottom 1x1 relay
    bottom[0,0] hub[0,0] 0 1
    top[x,y] hub[0,0] 7 1
    top[1,0] hub[0,0] 7 1
    top[1,0] hub[0,0] -50 1
    top[1,0] hub[0,0] 9 2
    """
  stimulus = """
    # Everything meets at the hub.
    ticks 5

    box top 2x2 until 2
    box hub 1x1 from 2 until 3 weight 10
    box bottom 1x1 from 1 until 2
    disc hub 1 from 2 until 3 weight -4
    """
  expected = """
    probe hub[0,0] tick 2 ran: v 0 a 0 b 0 c 0
      10 from stimulus line 5
      -4 from stimulus line 7
      7 from top[0,0] on tick 1
      9 from top[1,0] on tick 0
      -50 from top[1,0] on tick 1
      7 from top[1,0] on tick 1
      7 from top[1,0] on tick 1
      7 from top[0,1] on tick 1
      7 from top[1,1] on tick 1
      0 from bottom[0,0] on tick 1
      in 0
    top: 8 spikes
    hub: 0 spikes
    bottom: 1 spike
    5 ticks, 12 cell runs, 9 instructions
    0 ticks overloaded: the busiest ran 5 instructions, budget 10,000

    """
  options = "--chart off --probe hub[0,0] --steps --probe-from 2 --probe-until 3"
  expect_output(programs, network, stimulus, options, expected)
}

test "a probe picks its own spikes out of many shapes" with scenarios {
  stimulus = """
    ticks 2
    box eye 1x1 at 1,0 weight 0
    box eye 1x1 at 1,0 weight 1
    box eye 1x1 at 1,0 weight 0
    box eye 1x1 at 1,0 weight 1
    box eye 1x1 at 1,0 weight 0
    box eye 1x1 at 1,0 weight 1
    box eye 1x1 at 1,0 weight 0
    box eye 1x1 from 1 weight 9
    box eye 1x1 at 1,0 weight 0
    box eye 1x1 at 1,0 weight 1
    box eye 1x1 at 1,0 weight 0
    box eye 1x1 at 1,0 weight 1
    box eye 1x1 at 1,0 weight 0
    box eye 1x1 at 1,0 weight 1
    box eye 1x1 at 1,0 weight 0
    disc eye 1 weight 17
    box eye 2x1 weight 80
    """
  expected = """
    probe eye[0,0] tick 0 ran: v 0 a 0 b 0 c 0
      17 from stimulus line 17
      80 from stimulus line 18
      in 97
    probe eye[0,0] tick 1 fired: v 0 a 0 b 0 c 0
      9 from stimulus line 9
      17 from stimulus line 17
      80 from stimulus line 18
      in 106
    eye: 1 spike
    2 ticks, 4 cell runs, 5 instructions
    0 ticks overloaded: the busiest ran 3 instructions, budget 10,000

    """
  expect_output(gate, "layer eye 2x1 gate", stimulus, "--chart off --probe eye[0,0]", expected)
}

test "entries come between a raster's page and its overloads" with scenarios {
  programs = """
    program relay
      fire
    end
    program hold
      leak v 1
      add v in
    end
    """
  network = """
    layer eye 2x1 relay
    layer sum 1x1 hold
    eye[x,y] sum[0,0] 31 1
    """
  stimulus = """
    ticks 125
    box eye 2x1 until 1
    box eye 2x1 from 61 until 62
    """
  expected = """
    tick        0         10        20        30        40        50
    eye[0,0]    |...........................................................
    eye[1,0]    |...........................................................
    overloaded  !!

    probe sum[0,0] tick 58 quiet: v 5 a 0 b 0 c 0
    probe sum[0,0] tick 59 quiet: v 4 a 0 b 0 c 0

    tick 0 overloaded: 2 instructions, budget 1
    tick 1 overloaded: 2 instructions, budget 1

    tick        60        70        80        90        100       110
    eye[0,0]    .|..........................................................
    eye[1,0]    .|..........................................................
    overloaded   !!

    probe sum[0,0] tick 60 quiet: v 3 a 0 b 0 c 0
    probe sum[0,0] tick 61 quiet: v 2 a 0 b 0 c 0
    probe eye[1,0] tick 61 fired: v 0 a 0 b 0 c 0
      100 from stimulus line 3
      in 100
    probe sum[0,0] tick 62 ran: v 63 a 0 b 0 c 0
      31 from eye[0,0] on tick 61
      31 from eye[1,0] on tick 61
      in 62
    probe sum[0,0] tick 63 quiet: v 62 a 0 b 0 c 0

    tick 61 overloaded: 2 instructions, budget 1
    tick 62 overloaded: 2 instructions, budget 1

    tick        120

    eye: 4 spikes
    sum: 0 spikes
    125 ticks, 6 cell runs, 8 instructions
    4 ticks overloaded: the busiest ran 2 instructions, budget 1

    """
  options = "--budget 1 --show eye --probe sum[0,0] --probe eye[1,0] --probe sum[0,0] --probe-from 58 --probe-until 64"
  expect_output(programs, network, stimulus, options, expected)
}

test "entries follow frames, and a window can end after the run" with scenarios {
  programs = """
    program relay
      fire
    end
    program leaky
      decay v 128
      add v in
      below v 100 done
      fire
      set v 0
    done:
    end
    """
  network = """
    layer eye 2x1 relay
    layer sum 1x1 leaky
    eye[x,y] sum[0,0] 3 1
    """
  stimulus = """
    ticks 5
    box eye 2x1 until 1
    box eye 1x1 from 2 until 3
    """
  expected = """
    tick  0   1!  2   3!  4
    eye   ##  ..  #.  ..  ..

    sum   .   .   .   .   .

    probe eye[0,0] tick 0 fired: v 0 a 0 b 0 c 0
      100 from stimulus line 2
      in 100
    probe sum[0,0] tick 1 ran: v 6 a 0 b 0 c 0
      3 from eye[0,0] on tick 0
      3 from eye[1,0] on tick 0
      in 6
    probe sum[0,0] tick 2 quiet: v 3 a 0 b 0 c 0
    probe eye[0,0] tick 2 fired: v 0 a 0 b 0 c 0
      100 from stimulus line 3
      in 100
    probe sum[0,0] tick 3 ran: v 4 a 0 b 0 c 0
      3 from eye[0,0] on tick 2
      in 3
    probe sum[0,0] tick 4 quiet: v 2 a 0 b 0 c 0

    tick 1 overloaded: 3 instructions, budget 2
    tick 3 overloaded: 3 instructions, budget 2

    eye: 3 spikes
    sum: 0 spikes
    5 ticks, 5 cell runs, 9 instructions
    2 ticks overloaded: the busiest ran 3 instructions, budget 2

    """
  options = "--budget 2 --chart frames --probe sum[0,0] --probe eye[0,0] --probe-until 1000"
  expect_output(programs, network, stimulus, options, expected)
}

test "a window that starts after the run has no entries" with scenarios {
  from = each("7", "4294967296", "9223372036854775807")
  with_tool(() => {
    expect run_command("run cells net bar --probe eye[0,0] --probe-from {from}")
      == run_command("run cells net bar")
  })
}

test "probe options that make no sense" with scenarios {
  with_tool(() => {
    for (options, complaint) in [
      ("--steps", "--steps needs --probe"),
      ("--probe-from 0", "--probe-from needs --probe"),
      ("--probe-until 5", "--probe-until needs --probe"),
      ("--probe eye[1,0] --probe-from -1", "--probe-from"),
      ("--probe eye[1,0] --probe-until -1", "--probe-until"),
      ("--probe eye[1,0] --probe-until 0", "--probe-until has to be later"),
      ("--probe eye[1,0] --probe-from 3 --probe-until 3", "--probe-until has to be later"),
      ("--probe ear[1,0] --probe-from 30 --probe-until 20", "--probe-until has to be later"),
    ] {
      outcome = run_command("run cells net bar {options}")
      expect outcome.exit_code == 2 and outcome.stdout == ""
      expect outcome.stderr.contains(complaint)
    }
  })
}

const tunable_cells = """
  program relay
    fire
  end
  program picky
    below in b done
    fire
  done:
  end
  program counter
    add v in
    below v 100 done
    fire
    set v 0
  done:
  end
  """

const tunable_net = """
  layer eye  3x1 relay
  layer edge 3x1 picky
  layer sum  1x1 counter
  eye[x,y] edge[x,y] 100 1
  eye[0,0] sum[0,0]   30 1
  """

test "set lines give cells their own thresholds" with scenarios {
  stimulus = """
    ticks 8
    box eye 3x1
    set edge[1,0] b 150
    set edge[2,0] b 101 on 3
    set edge[1,0] b 100 on 6
    """
  expected = """
    tick        0
    edge[0,0]   .|||||||
    edge[1,0]   ......||
    edge[2,0]   .||.....

    eye: 24 spikes
    edge: 11 spikes
    sum: 1 spike
    8 ticks, 52 cell runs, 72 instructions
    0 ticks overloaded: the busiest ran 11 instructions, budget 10,000

    """
  options = "--show edge"
  expect_output(tunable_cells, tunable_net, stimulus, options, expected)
}

test "a program reads the value that's set on its tick" with scenarios {
  stimulus = """
    set sum[0,0] v 80 on 2
    ticks 5
    box eye 1x1 until 3
    """
  expected = """
    probe sum[0,0] tick 1 ran: v 30 a 0 b 0 c 0
      30 from eye[0,0] on tick 0
      in 30
      0 add v in: v 30
      1 below v 100 -> 4: yes
    probe sum[0,0] tick 2 fired: v 0 a 0 b 0 c 0
      30 from eye[0,0] on tick 1
      in 30
      0 add v in: v 110
      1 below v 100 -> 4: no
      2 fire
      3 set v 0: v 0
    probe sum[0,0] tick 3 ran: v 30 a 0 b 0 c 0
      30 from eye[0,0] on tick 2
      in 30
      0 add v in: v 30
      1 below v 100 -> 4: yes
    eye: 3 spikes
    edge: 3 spikes
    sum: 1 spike
    5 ticks, 9 cell runs, 17 instructions
    0 ticks overloaded: the busiest ran 7 instructions, budget 10,000

    """
  options = "--chart off --probe sum[0,0] --steps"
  expect_output(tunable_cells, tunable_net, stimulus, options, expected)
}

test "a quiet cell has an entry when a set changes it, and costs nothing" with scenarios {
  stimulus = """
    ticks 6
    set sum[0,0] c 0 on 5
    set sum[0,0] v 500 on 2
    set sum[0,0] a -32768
    set sum[0,0] c 32767 on 2
    set sum[0,0] v 500 on 3
    set sum[0,0] b 0 on 4
    set sum[0,0] b 7 on 6
    set sum[0,0] b 9 on 4294967295
    """
  expected = """
    probe sum[0,0] tick 0 quiet: v 0 a -32768 b 0 c 0
    probe sum[0,0] tick 2 quiet: v 500 a -32768 b 0 c 32767
    probe sum[0,0] tick 5 quiet: v 500 a -32768 b 0 c 0
    eye: 0 spikes
    edge: 0 spikes
    sum: 0 spikes
    6 ticks, 0 cell runs, 0 instructions
    0 ticks overloaded: the busiest ran 0 instructions, budget 1

    """
  options = "--chart off --budget 1 --probe sum[0,0]"
  expect_output(tunable_cells, tunable_net, stimulus, options, expected)
}

test "a set before the probes' window is kept" with scenarios {
  stimulus = """
    ticks 7
    box eye 1x1 from 4 until 5
    set sum[0,0] v 70 on 1
    set sum[0,0] a 5 on 4
    """
  expected = """
    probe sum[0,0] tick 4 quiet: v 70 a 5 b 0 c 0
    probe sum[0,0] tick 5 fired: v 0 a 5 b 0 c 0
      30 from eye[0,0] on tick 4
      in 30
    eye: 1 spike
    edge: 1 spike
    sum: 1 spike
    7 ticks, 3 cell runs, 7 instructions
    0 ticks overloaded: the busiest ran 6 instructions, budget 10,000

    """
  options = "--chart off --probe sum[0,0] --probe-from 3"
  expect_output(tunable_cells, tunable_net, stimulus, options, expected)
}

test "a mistake in a set line is reported at its line" with scenarios {
  (stimulus, line) = each(
    (
      "ticks 5\nset sum[0,0] v 10\nset sum[0,0] a 10\nset sum[0,0] v 10 on 1\nset sum[00,0] v 10 on 0",
      5,
    ),
    ("ticks 5\nset sum[0,0] in 10 on 1", 2),
    ("ticks 5\nset edge[2,0] b 10\nset edge[3,0] b 10", 3),
    ("ticks 5\nset sum[0,0] v 32768", 2),
  )
  with_tool(() => {
    write_file("cells", tunable_cells)
    write_file("net", tunable_net)
    write_file("scene", stimulus)
    outcome = run_command("run cells net scene")
    expect outcome.exit_code == 1 and outcome.stdout == ""
    expect outcome.stderr.starts_with("neuron: scene:{line}: ")
  })
}

test "a line of no known kind is offered all four" with scenarios {
  line = each("Set eye[0,0] v 1", "box eye", "disc eye", "ticks", "ticks 1 2")
  forms = "'ticks N', 'box LAYER WIDTHxHEIGHT', 'disc LAYER DIAMETER' or 'set CELL REGISTER VALUE'"
  with_tool(() => {
    write_file("scene", "ticks 2\n{line}\n")
    expect run_command("run cells net scene")
      == CommandResult { exit_code: 1, stderr: "neuron: scene:2: expected {forms}\n" }
  })
}

test "set lines agree with the slow model, in any order, with probes or without" (seed: u64)
    with scenarios {
  set_time_limit(120s)
  var rng = random.new(seed)
  plain = any_experiment(edit rng)
  experiment = plain.with_any_probes(edit rng).with_any_sets(edit rng)
  with_tool(() => {
    write_file("cells", plain.design.programs_text())
    write_file("net", plain.design.network_text())
    write_file("sets", experiment.stimulus_text())
    write_file("shuffled", experiment.with_sets_shuffled(edit rng).stimulus_text())
    outcome = run_command("run cells net sets {experiment.options()}")
    expect outcome == CommandResult { stdout: experiment.output("raster") }
    expect run_command("run cells net shuffled {experiment.options()}") == outcome
    expect run_command("run cells net sets {plain.options()}").stdout
      == without_entries(outcome.stdout)
  })
}
