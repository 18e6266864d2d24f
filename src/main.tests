// These tests run the real main on a simulated machine.
import server/scenarios { CommandResult, run_command, write_file }

const cells = """
  program relay
    below in 50 done
    fire
  done:
  end
  """

const net = "layer eye 3x1 relay\nlayer out 1x1 relay\neye[x,y] out[0,0] 30 2"

// The bar covers 1, 2, 2 and then 1 of the eye's cells, and it takes two to make `out` fire. So the
// ticks run 2, 4, 5, 4, 2, 1 and 0 instructions.
const bar = "ticks 7\nbox eye 2x1 at -1,0 move 1,0"

fn with_tool(scene: fn()) {
  scenarios.run(
    main,
    autostart: false,
    files: [("cells", cells), ("net", net), ("bar", bar)],
    scene,
  )
}

test "a mistake names its file and line" with scenarios {
  with_tool(() => {
    write_file("bad", "\noops")
    expect run_command("list bad")
      == CommandResult { exit_code: 1, stderr: "neuron: bad:2: expected 'program NAME'\n" }
  })
}

test "a wrong word anywhere in a file is reported at its own line" with scenarios {
  shapes = "{bar}\ndisc eye 2 every 2 from 1 until 5 weight 9\nset out[0,0] b 5 on 2"
  with_tool(() => {
    for (name, text) in [("cells", cells), ("net", net), ("bar", shapes[..])] {
      file = "#comment\n\n{text}"
      for index, line in file.lines() {
        for spoiled in with_one_wrong_word(line) {
          var lines = file.lines()
          lines[index] = spoiled
          write_file(name, lines.join("\r\n"))
          outcome = run_command("run cells net bar")
          expect outcome.exit_code == 1 and outcome.stdout == ""
          expect outcome.stderr.starts_with("neuron: {name}:{index + 1}: ")
        }
      }

      write_file(name, text)
    }
  })
}

fn with_one_wrong_word(line: Str) -> List<Text> {
  var lines = List<Text>()
  for position in 0..line.words().count() {
    for wrong in ["é", "[,]", "-9223372036854775808", "9223372036854775807x2"] {
      var words = line.words().list()
      words[position] = wrong
      lines.push(words.join(" "))
    }
  }

  lines
}

test "a file that isn't UTF-8" with scenarios {
  with_tool(() => {
    write_file("bad", concat(["# é\n\n# caf", [0xe9], "\nprogram p\nend"]))
    expect run_command("list bad")
      == CommandResult { exit_code: 1, stderr: "neuron: bad:3: this line isn't UTF-8\n" }

    write_file("marked", "\u{feff}program p # café\nend")
    expect run_command("list marked") == CommandResult { stdout: "program p\n" }
  })
}

test "a comment ends at a carriage return" with scenarios {
  with_tool(() => {
    write_file("lamp", "ticks 1 # a flash\rbox eye 3x1\r")
    expect run_command("run cells net lamp --budget 5 --chart off").stdout
      .starts_with("tick 0 overloaded: 6 instructions, budget 5\neye: 3 spikes\n")
  })
}

test "a file that can't be read" with scenarios {
  with_tool(() => {
    expect run_command("list x")
      == CommandResult { exit_code: 2, stderr: "neuron: \"x\": no such file or folder\n" }
  })
}

test "run checks all its input before it prints anything" with scenarios {
  with_tool(() => {
    write_file("bad", "ticks 1\nbox ear 1x1")
    expect run_command("run cells net bad")
      == CommandResult { exit_code: 1, stderr: "neuron: bad:2: there's no layer named 'ear'\n" }
    expect run_command("run cells bad bar").stderr.starts_with("neuron: bad:1: expected a layer")
    expect run_command("run cells net bar --budget 0").exit_code == 2
  })
}

test "a line of no known kind is offered all four" with scenarios {
  line = each("Set eye[0,0] v 1", "box eye", "disc eye", "ticks", "ticks 1 2")
  forms = "'ticks N', 'box LAYER WIDTHxHEIGHT', 'disc LAYER DIAMETER' or 'set CELL REGISTER VALUE'"
  with_tool(() => {
    write_file("scene", "ticks 2\n{line}\n")
    expect run_command("run cells net scene")
      == CommandResult { exit_code: 1, stderr: "neuron: scene:2: expected {forms}\n" }
  })
}
