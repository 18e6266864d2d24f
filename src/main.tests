// Reading the files, and reporting what's wrong with them. The command's other tests are in
// command/.
import server/scenarios { CommandResult }
import ./command/harness { Files, list_programs, outcome_of, printed, refused }

with scenarios

test "a mistake names its file and line" {
  expect list_programs("\noops") == refused("cells:2: expected 'program NAME'")
}

test "a wrong word anywhere in a file is reported at its own line" {
  more_lines = "\ndisc eye 2 every 2 from 1 until 5 weight 9\nset out[0,0] b 5 on 2"
  valid = Files { stimulus: Files {}.stimulus + more_lines }
  for position, (name, contents) in valid.by_name() {
    for (line_number, spoiled) in with_one_wrong_word("#comment\n\n{contents.utf8_lossy()}") {
      var files = valid.by_name()
      files[position] = (name, spoiled.bytes)
      outcome = outcome_of("run cells net scene", files)
      expect outcome.exit_code == 1 and outcome.stdout == ""
      expect outcome.stderr.starts_with("neuron: {name}:{line_number}: ")
    }
  }
}

// Each way to spoil the file, with the number of the line that's spoiled.
fn with_one_wrong_word(file: Str) -> List<(Int, Text)> {
  var spoiled = List<(Int, Text)>()
  for index, line in file.lines() {
    if line.starts_with("# ") { continue }  // Any word will do inside a comment.
    for position in 0..line.words().count() {
      for wrong in ["é", "[,]", "-9223372036854775808", "9223372036854775807x2"] {
        var words = line.words().list()
        words[position] = wrong
        changed = words.join(" ")
        var lines = file.lines()
        lines[index] = changed
        spoiled.push((index + 1, lines.join("\r\n")))
      }
    }
  }

  spoiled
}

test "a file that isn't UTF-8" {
  expect list_programs(concat(["# é\n\n# caf", [0xe9], "\nprogram p\nend"]))
    == refused("cells:3: this line isn't UTF-8")
  expect list_programs("\u{feff}program p # café\nend") == printed("program p\n")
}

test "a comment ends at a carriage return" {
  files = Files { stimulus: "ticks 1 # a flash\rbox eye 3x1\r" }
  expect files.run("--budget 5 --chart off").stdout
    .starts_with("tick 0 overloaded: 6 instructions, budget 5\neye: 3 spikes\n")
}

test "a file that can't be read" {
  expect outcome_of("list x", [])
    == CommandResult { exit_code: 2, stderr: "neuron: \"x\": no such file or folder\n" }
}

test "run checks all its input before it prints anything" {
  bad = "ticks 1\nbox ear 1x1"
  expect Files { stimulus: bad }.run() == refused("scene:2: there's no layer named 'ear'")
  expect Files { network: bad }.run().stderr.starts_with("neuron: net:1: expected a layer")
  expect Files {}.run("--budget 0").exit_code == 2
}

test "a mistake in the network is found before one in the stimulus, however its lines end" {
  network = "layer eye 3x1 relay\r\n# No row wraps round.\r\r\neye[x+3,y] eye[x,y] 1 1\r"
  expect Files { network, stimulus: "ticks 1\nbox ear 1x1\n" }.run()
    == refused("net:4: this connects nothing: an end is always outside its layer")
}

test "the layers to show are looked up before the cells to probe" {
  expect Files {}.run("--probe eye[9,0] --show ear")
    == refused("--show: there's no layer named 'ear'")
}

test "a line of no known kind is offered all four" {
  line = each("Set eye[0,0] v 1", "box eye", "disc eye", "ticks", "ticks 1 2")
  forms = "'ticks N', 'box LAYER WIDTHxHEIGHT', 'disc LAYER DIAMETER' or 'set CELL REGISTER VALUE'"
  expect Files { stimulus: "ticks 2\n{line}\n" }.run() == refused("scene:2: expected {forms}")
}
