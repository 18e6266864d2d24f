// The command. This is the only module that reads files or prints.
import cli
import io
import system
import ./assembler { assemble }
import ./chart { Chart, Style }
import ./listing { listing }
import ./names { CellName, find_cell, find_layer, read_cell_name }
import ./network { Layer, Network }
import ./probe { Probes, Settings }
import ./report
import ./source { Mistake, text_of }
import ./stimulus_file { read_stimulus }
import ./wiring { read_network }

// Emulates a processor that runs a short program for each spiking cell.
type Command =
  | run(programs: cli.File, network: cli.File, stimulus: cli.File, RunOptions)  // play a stimulus
  | list(programs: cli.File)  // show the bytes of each program

data RunOptions {
  budget: Budget = 10_000,   // the instructions that fit in one tick
  chart: Style = :raster,    // a row for each cell, a picture of each tick, or no chart
  show: List<Text>,          // chart only this layer
  probe: List<Text>,         // show what happens inside this cell, such as 'eye[3,0]'
  steps: Bool,               // show the instructions that a probed cell runs
  probe_from: WindowEdge?,   // the first tick that's probed
  probe_until: WindowEdge?,  // the first tick that isn't
}
  where not steps or not probe.is_empty(), "--steps needs --probe",
    probe_from is none or not probe.is_empty(), "--probe-from needs --probe",
    probe_until is none or not probe.is_empty(), "--probe-until needs --probe",
    not (probe_until is some(until) and until <= (probe_from else 0)),
    "--probe-until has to be later than --probe-from, which is 0 by default"

type Budget = Int where it >= 1
type WindowEdge = Int where it >= 0

Command is cli.Cli

RunOptions is cli.Cli {
  chart as "--chart",
  show as "--show LAYER",
  probe as "--probe CELL",
  probe_from as "--probe-from T",
  probe_until as "--probe-until T"
}

// A mistake in what the user supplied.
type BadInput { message: Text }

// An option that couldn't be right, whatever the files hold.
type BadOption { message: Text }

fn parse_file<T: Owned>(file: cli.File, parse: fn(Str) -> T fails Mistake) -> T {
  bytes = io.read(file.path())
  parse(text_of(bytes)) catch mistake {
    fail BadInput { message: "{file.text()}:{mistake.line}: {mistake.message}" }
  }
}

fn run(
  programs_file: cli.File,
  network_file: cli.File,
  stimulus_file: cli.File,
  options: RunOptions,
) {
  // The chart gets every layer that --show names, in that order, and no others.
  claim before Chart.new(_, layers, _) {
    options.show.is_empty() or are_named(layers, options.show)
  }

  probed = options.probe.map(text => read_cell_name(text) catch bad {
    fail BadOption { message: "--probe: {bad.reason}" }
  })

  programs = parse_file(programs_file, assemble)
  network = parse_file(network_file, text => read_network(text, programs))
  stimulus = parse_file(stimulus_file, text => read_stimulus(text, network))
  chart = Chart(options.chart, shown_layers(network, options.show), options.budget)
  probes = probes_for(network, probed, options)
  io.with_stdout(write => report.run(network, stimulus, chart, probes, write, flush_stdout))
}

fn flush_stdout() {
  if Stdout.flush() is :failed(reason) { fail io.error("standard output", reason) }
}

spec fn are_named(layers: [Layer], names: [Text]) -> Bool {
  layers.size == names.size and every position, layer in layers { layer.name == names[position] }
}

fn shown_layers(network: Network, names: [Text]) -> List<Layer> {
  claim if succeeds { names.is_empty() or are_named(result, names) }

  if names.is_empty() { return network.layers }
  names.map(name => {
    index = find_layer(name, network) catch bad {
      fail BadInput { message: "--show: {bad.reason}" }
    }

    network.layers[index]
  })
}

fn probes_for(network: Network, names: [CellName], options: RunOptions) -> Probes? {
  if names.is_empty() { return none }
  cells = names.map(name => find_cell(name, network) catch bad {
    fail BadInput { message: "--probe '{name.text}': {bad.reason}" }
  })

  from = options.probe_from else 0
  Probes(network, cells, Settings { has_steps: options.steps, from, until: options.probe_until })
}

fn list(file: cli.File) {
  for name, program in parse_file(file, assemble) { io.write_stdout(listing(name, program)) }
}

fn main() -> u8 {
  command = cli.read<Command>("neuron") catch e { return cli.report(e) }
  match command {
    :run(programs, network, stimulus, options) => run(programs, network, stimulus, options)
    :list(programs) => list(programs)
  } catch e {
    return match e {
      BadInput(bad) => io.report(1, "neuron: {system.unquoted_line(bad.message)}")
      BadOption(bad) => io.report(2, "neuron: {system.unquoted_line(bad.message)}")
      io.Error(failure) => io.report(2, "neuron: {failure}")
    }
  }

  0
}
