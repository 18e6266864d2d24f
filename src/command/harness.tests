// Runs the real main on a simulated machine. The other files here use it, with a subject each.
import server/scenarios { CommandResult, run_command }
import ../main
import ../fixtures { shared_programs }
import ../model_command { Experiment }

// The three files of a run, which messages call cells, net and scene.
//
// By default, a bar covers 1, 2, 2 and then 1 of the eye's cells, and it takes two to make `out`
// fire. So the ticks run 2, 4, 5, 4, 2, 1 and 0 instructions.
pub data Files {
  programs: Text = shared_programs,
  network: Text = "layer eye 3x1 gate\nlayer out 1x1 gate\neye[x,y] out[0,0] 60 2",
  stimulus: Text = "ticks 7\nbox eye 2x1 at -1,0 move 1,0",
}

pub fn files_of(experiment: Experiment) -> Files {
  Files {
    programs: experiment.design.programs_text(),
    network: experiment.design.network_text(),
    stimulus: experiment.stimulus_text(),
  }
}

pub fn Files.by_name(self) -> [(Str, [u8]); 3] {
  [("cells", @programs.bytes), ("net", @network.bytes), ("scene", @stimulus.bytes)]
}

pub fn Files.run(self, options: Str = "") -> CommandResult {
  outcome_of("run cells net scene {options}", @by_name())
}

pub fn list_programs(programs: [u8]) -> CommandResult {
  outcome_of("list cells", [("cells", programs)])
}

pub fn outcome_of(command: Str, files: [(Str, [u8])]) -> CommandResult {
  var outcome: CommandResult? = none
  scenarios.run(main.main, autostart: false, files: files, () => { outcome = run_command(command) })
  outcome else panic("the scene ran")
}

// How a command ends if it works.
pub fn printed(output: Str) -> CommandResult { CommandResult { stdout: output } }

// How it ends if there's a mistake in a file, or in the name of a layer or a cell.
pub fn refused(message: Str) -> CommandResult {
  CommandResult { exit_code: 1, stderr: "neuron: {message}\n" }
}

// The output without the probes' entries and their blank lines.
pub fn without_entries(output: Str) -> Text {
  var rest = "", is_in_entry = false
  for line in output.lines() {
    is_their_blank = is_in_entry and line == ""
    is_in_entry = line.starts_with("probe ") or (is_in_entry and line.starts_with("  "))
    if not (is_in_entry or is_their_blank) { rest.add("{line}\n") }
  }

  rest
}
