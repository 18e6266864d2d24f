// The command. This is the only module that reads files or prints.
import cli
import io
import system
import ./assembler { assemble }
import ./listing { listing }
import ./source { Mistake }

// Emulates a processor that runs a short program for each spiking cell.
type Command =
  | list(programs: cli.File)  // show the bytes of each program

Command is cli.Cli

// A mistake in what the user supplied.
type BadInput { message: Text }

fn parse_file<T: Owned>(file: cli.File, parse: fn(Str) -> T fails Mistake) -> T {
  text = io.read_text(file.path())
  parse(text) catch mistake {
    fail BadInput { message: "{file.text()}:{mistake.line}: {mistake.message}" }
  }
}

fn list(file: cli.File) {
  for name, program in parse_file(file, assemble) { io.write_stdout(listing(name, program)) }
}

fn main() -> u8 {
  command = cli.read<Command>("neuron") catch e { return cli.report(e) }
  match command {
    :list(programs) => list(programs)
  } catch e {
    return match e {
      BadInput(bad) => io.report(1, "neuron: {system.unquoted_line(bad.message)}")
      io.Error(failure) => io.report(2, "neuron: {failure}")
    }
  }

  0
}
