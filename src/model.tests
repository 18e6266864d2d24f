// A slow and obvious processor, for random designs. It decays every cell on every tick, keeps its
// spikes in one list, and calls none of the emulator's code, which only gets a design as text.
import random { Rng }

const width = 3
const layer_size = 2 * width
const layer_count = 3
pub const cell_count = layer_count * layer_size

const register_names: List<Text> = ["v", "a", "b", "c", "in"]

// The operand is the register `source` if there is one, and otherwise `number`.
type Step { op: Text, register: Int, source: Int? = none, number: Int, goto: Int = 0 }

type Row { from: Int, to: Int, dx: Int, weight: Int, delay: Int }

// Each layer has a program of its own.
pub type Design { programs: List<List<Step>>, rows: List<Row> }

fn pick<T: Copy>(edit rng: Rng, choices: [T]) -> T { choices[rng.below(choices.size)] }

// Ties need tiny numbers, and clamping needs huge ones.
pub fn any_level(edit rng: Rng) -> Int {
  limit = pick(edit rng, [2, 200, 200, 32_768])
  rng.below(2 * limit) - limit
}

fn any_program(edit rng: Rng) -> List<Step> {
  var steps = List<Step>()
  for register in 0..4 {
    if rng.chance(0.3) { continue }
    number = pick(edit rng, [0, 1, 2, 9, 50, 128, 255, 256])
    steps.push(Step { op: pick(edit rng, ["decay", "leak"]), register, number })
  }

  steps.push(Step { op: "add", register: rng.below(4), source: 4, number: 0 })
  ops = "halt jump fire fire set add add sub scale min max below below atleast".words().list()
  size = steps.size + rng.below(10)
  while steps.size < size {
    steps.push(Step {
      op: pick(edit rng, ops),
      register: rng.below(5),
      source: if rng.chance(0.5) { rng.below(5) } else { none },
      number: any_level(edit rng),
      goto: steps.size + 1 + rng.below(size - steps.size),
    })
  }

  steps
}

pub fn any_design(edit rng: Rng) -> Design {
  programs = List.filled_by(layer_count, _ => any_program(edit rng))
  rows = List.filled_by(8, _ => Row {
    from: rng.below(layer_count),
    to: rng.below(layer_count),
    dx: rng.below(3) - 1,
    weight: any_level(edit rng),
    delay: pick(edit rng, [1, 1, 2, 3, 11]),
  })

  Design { programs, rows }
}

pub fn Design.programs_text(self) -> Text {
  var text = ""
  for index, steps in @programs {
    text.add("program p{index}\n")
    for position, step in steps { text.add("at{position}: {step.source_text()}\n") }
    text.add("at{steps.size}:\nend\n")
  }

  text
}

fn Step.source_text(self) -> Text {
  operand = if @source is some(source) { register_names[source] } else { "{@number}" }
  match @op {
    "halt" | "fire" => @op
    "jump" => "jump at{@goto}"
    "below" | "atleast" => "{@op} {register_names[@register]} {operand} at{@goto}"
    else => "{@op} {register_names[@register]} {operand}"
  }
}

pub fn Design.network_text(self) -> Text {
  var text = ""
  for index in 0..layer_count { text.add("layer n{index} {width}x2 p{index}\n") }
  for row in @rows {
    x = ["x-1", "x", "x+1"][row.dx + 1]
    text.add("n{row.from}[x,y] n{row.to}[{x},y] {row.weight} {row.delay}\n")
  }

  text
}

pub data Sent { due: Int, cell: Int, weight: Int }

pub data Model {
  registers: List<[Int; 5]> = List.filled(cell_count, [0; 5]),
  spikes: List<Sent> = [],
}

pub data Expected { ran: List<Int> = [], fired: List<Int> = [], instructions: Int = 0 }

pub fn Model.step(edit self, design: Design, tick: Int) -> Expected {
  var expected = Expected {}
  for cell in 0..cell_count {
    steps = design.programs[cell / layer_size]
    for step in steps { step.decay_once(edit @registers[cell][step.register]) }
    arrived = @spikes.filter(spike => spike.due == tick and spike.cell == cell)
    if arrived.is_empty() { continue }

    @registers[cell][4] = arrived.sum(spike => spike.weight).clamp(-32_768, 32_767)
    executed = execute(steps, edit @registers[cell])
    expected.ran.push(cell)
    expected.instructions += executed.size
    if not executed.has("fire") { continue }

    expected.fired.push(cell)
    for row in design.rows {
      if row.from == cell / layer_size and 0 <= cell % width + row.dx < width {
        target = row.to * layer_size + cell % layer_size + row.dx
        @spikes.push(Sent { due: tick + row.delay, cell: target, weight: row.weight })
      }
    }
  }

  @spikes.retain(spike => spike.due > tick)
  expected
}

fn Step.decay_once(self, edit level: Int) {
  if @op == "decay" {
    level -= level.sign() * (level.abs() * @number).ceil_div(256)
  }

  if @op == "leak" { level -= level.sign() * min(level.abs(), @number) }
}

// Returns the names of the instructions that ran.
fn execute(steps: [Step], edit registers: [Int; 5]) -> List<Text> {
  var executed = List<Text>(), position = 0
  while position < steps.size and not executed.has("halt") {
    step = steps[position]
    executed.push(step.op)
    left = registers[step.register]
    right = if step.source is some(source) { registers[source] } else { step.number }
    exact = match step.op {
      "set" => right
      "add" => left + right
      "sub" => left - right
      "scale" => left * right / 256
      "min" => min(left, right)
      "max" => max(left, right)
      else => left
    }

    registers[step.register] = exact.clamp(-32_768, 32_767)
    jumps = step.op == "jump" or step.op == if left < right { "below" } else { "atleast" }
    position = if jumps { step.goto } else { position + 1 }
  }

  executed
}
