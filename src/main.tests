// These tests run the real main on a simulated machine.
import server/scenarios { CommandResult, run_command, write_file }

const cells = """
  program relay
    below in 50 done
    fire
  done:
  end
  """

fn with_tool(scene: fn()) {
  scenarios.run(main, autostart: false, files: [("cells", cells)], scene)
}

test "list shows each instruction's bytes" with scenarios {
  expected = """
    program relay
        0  a4 01 00 32  below in 50 -> 2
        1  10 00 00 00  fire

    """
  with_tool(() => {
    expect run_command("list cells") == CommandResult { stdout: expected }
  })
}

test "a mistake names its file and line" with scenarios {
  with_tool(() => {
    write_file("bad", "\noops")
    expect run_command("list bad")
      == CommandResult { exit_code: 1, stderr: "neuron: bad:2: expected 'program NAME'\n" }
  })
}

test "a file that can't be read" with scenarios {
  with_tool(() => {
    expect run_command("list x")
      == CommandResult { exit_code: 2, stderr: "neuron: \"x\": no such file or folder\n" }
  })
}
