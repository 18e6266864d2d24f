// Reporting the ticks that go over the budget.
import random
import system { FakeDisk, FakeEnv }
import server/scenarios
import ../main
import ../chart { Style }
import ../model_command { any_experiment }
import ./harness { Files, files_of, printed }

test "a tick is reported if it goes over the budget, but not if it just meets it" with scenarios {
  expected = """
    tick 2 overloaded: 5 instructions, budget 4
    eye: 6 spikes
    out: 2 spikes
    7 ticks, 10 cell runs, 18 instructions
    1 tick overloaded: the busiest ran 5 instructions, budget 4

    """
  expect Files {}.run("--budget 4 --chart off") == printed(expected)
}

test "every overloaded tick is reported, from the first to the last" with scenarios {
  ticks = each(1, 60, 61, 130)
  style = each(Style.all)
  files = Files { stimulus: "ticks {ticks}\nbox eye 1x1" }
  output = files.run("--budget 1 --show out --chart {style.name}").stdout
  reported = output.lines().filter(line => line.starts_with("tick") and line.contains(":"))
  expected = List.filled_by(
    ticks,
    tick => "tick {tick} overloaded: {if tick < 2 { 2 } else { 3 }} instructions, budget 1",
  )
  expect reported.join("\n") == expected.join("\n")
}

test "overloads on the last tick of a page and on the first" with scenarios {
  stimulus = """
    ticks 125
    box eye 3x1 from 59 until 60
    box eye 2x1 from 60 until 62
    box eye 3x1 from 120 until 121
    """
  expected = """
    tick        0         10        20        30        40        50
    eye[0,0]    ...........................................................|
    eye[1,0]    ...........................................................|
    eye[2,0]    ...........................................................|
    overloaded                                                             !

    tick 59 overloaded: 3 instructions, budget 2

    tick        60        70        80        90        100       110
    eye[0,0]    ||..........................................................
    eye[1,0]    ||..........................................................

    tick        120
    eye[0,0]    |....
    eye[1,0]    |....
    eye[2,0]    |....
    overloaded  !

    tick 120 overloaded: 3 instructions, budget 2

    eye: 10 spikes
    125 ticks, 10 cell runs, 10 instructions
    2 ticks overloaded: the busiest ran 3 instructions, budget 2

    """
  expect Files { network: "layer eye 3x1 relay", stimulus }.run("--budget 2") == printed(expected)
}

test "the default budget is 10,000" with scenarios {
  stimulus = """
    ticks 4
    box eye 300x256 until 1
    box eye 100x100 from 1 until 2
    box eye 101x100 from 3
    """
  expected = """
    tick 0 overloaded: 76,800 instructions, budget 10,000
    tick 3 overloaded: 10,100 instructions, budget 10,000
    eye: 96,900 spikes
    4 ticks, 96,900 cell runs, 96,900 instructions
    2 ticks overloaded: the busiest ran 76,800 instructions, budget 10,000

    """
  files = Files { network: "layer eye 300x256 relay", stimulus }
  expect files.run("--chart off") == printed(expected)
}

test "a large budget is kept to the instruction" with scenarios {
  files = Files {
    programs: "program long\n{"add v 1\n".repeat(256)}end",
    network: "layer eye 300x1 long",
    stimulus: "ticks 1\nbox eye 300x1",
  }

  expect files.run("--chart off --budget 76799").stdout
    .starts_with("tick 0 overloaded: 76,800 instructions, budget 76,799\neye: ")
  expect files.run("--chart off --budget 76800").stdout.starts_with("eye: ")
}

// A file or a pipe only has what's been flushed. `flushed_at` has its size after each flush.
shared type BufferedOutput { written: List<u8> = [], flushed_at: List<Size> = [] }

BufferedOutput is Stdout {
  fn write(edit self, data: [u8]) { @written.extend(data) }

  fn flush(edit self) -> Stdout.flush {
    @flushed_at.push(@written.size)
    :done
  }

  fn write_unbuffered(edit self, _data: [u8], _more_ms: Int) -> Stdout.write_unbuffered {
    panic("a run only writes to the buffer")
  }
}

test "the output so far is flushed at the end of each page that has an overload" (seed: u64)
    with Stdout = BufferedOutput {},
      Env = FakeEnv.new(),
      Fs, Disk, FileInfo, FileControl = FakeDisk.new() {
  set_time_limit(120s)
  var rng = random.new(seed)
  plain = any_experiment(edit rng)
  experiment = each(plain, plain.with_any_probes(edit rng))
  files = files_of(experiment)
  for (name, contents) in files.by_name() { Fs.files[name] = copy contents }
  for style in Style.all {
    Env.arguments = "run cells net scene --chart {style.name} {experiment.options()}".words()
      .map(word => copy word)
    Stdout.written = []
    Stdout.flushed_at = []
    expect main.main() == 0

    // There may be other flushes, since io.with_stdout makes its own in a long output.
    var expected = ""
    for delivery in experiment.deliveries(style.name) {
      expected.add(delivery)
      expect Stdout.flushed_at.has(expected.size)
    }

    expect Stdout.written == expected.bytes
  }
}
