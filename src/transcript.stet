// Puts a probe's entries into words.
import ./instruction { Instruction }
import ./level { clamped }
import ./listing { describe }
import ./names { name_in_network }
import ./network { Network }
import ./probe { Entry }
import ./program { Step }

pub fn write_entry<E>(entry: Entry, network: Network, write: fn([u8]) fails E) {
  state = match entry.run {
    some(run) => if run.fired { "fired" } else { "ran" }
    none => "quiet"
  }

  [v, a, b, c] = entry.registers
  name = name_in_network(entry.cell, network)
  write("probe {name} tick {entry.tick} {state}: v {v} a {a} b {b} c {c}\n")

  run = entry.run else return
  for touch in run.touches { write("  {touch.weight} from stimulus line {touch.line}\n") }
  for spike in run.spikes {
    write("  {spike.weight} from {name_in_network(spike.sender, network)} on tick {spike.sent}\n")
  }

  write("  in {stored(run.input)}\n")
  code = network.layers[network.layer_of(entry.cell)].program.code
  for step in run.steps { write(step_line(step, code[step.position])) }
}

fn step_line(step: Step, instruction: Instruction) -> Text {
  outcome = match step.effect {
    :wrote(exact) => ": {instruction.register.word} {stored(exact)}"
    :tested(held) => if held { ": yes" } else { ": no" }
    :halted | :fired | :jumped => ""
  }

  "  {step.position} {describe(instruction, step.position)}{outcome}\n"
}

// What a register holds when it's given this value.
fn stored(exact: Int) -> Text {
  level = clamped(exact)
  if level == exact { "{level}" } else { "{level} (clamped from {exact})" }
}

test stored {
  32_767  => "32767"
  32_768  => "32767 (clamped from 32768)"
  -32_768 => "-32768"
  -32_769 => "-32768 (clamped from -32769)"
}
