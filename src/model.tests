// A slow and obvious processor, for random designs. It decays every cell on every tick, keeps its
// spikes in one list, and calls none of the emulator's code, which only gets a design as text.
import random { Rng }

const layer_count = 3
const max_extent = 4
const max_shift = 2

const register_names: List<Text> = ["v", "a", "b", "c", "in"]

// The operand is the register `source` if there is one, and otherwise `number`.
type Step { op: Text, register: Int, source: Int? = none, number: Int, goto: Int = 0 }

// The variable plus `offset`, or just `offset`.
type Coordinate { varies: Bool, offset: Int }
type End { layer: Int, x: Coordinate, y: Coordinate }

// `pairs` has the cells that it connects.
type Row { from: End, to: End, pairs: List<(Int, Int)>, weight: Int, delay: Int }

pub data Grid { width: Int, height: Int }
pub data Place { layer: Int, x: Int, y: Int }

// Each layer has a program of its own. A cell's number is its position in `places`.
pub type Design {
  programs: List<List<Step>>,
  pub grids: List<Grid>,
  pub places: List<Place>,
  rows: List<Row>,
}

fn pick<T: Copy>(edit rng: Rng, choices: [T]) -> T { choices[rng.below(choices.size)] }

// Ties need tiny numbers, and clamping needs huge ones.
pub fn any_level(edit rng: Rng) -> Int {
  limit = pick(edit rng, [2, 200, 200, 32_768])
  rng.below(2 * limit) - limit
}

fn any_program(edit rng: Rng) -> List<Step> {
  var steps = List<Step>()
  for register in 0..4 {
    if rng.chance(0.3) { continue }
    number = pick(edit rng, [0, 1, 2, 9, 50, 128, 255, 256])
    steps.push(Step { op: pick(edit rng, ["decay", "leak"]), register, number })
  }

  steps.push(Step { op: "add", register: rng.below(4), source: 4, number: 0 })
  ops = "halt jump fire fire set add add sub scale min max below below atleast".words().list()
  size = steps.size + rng.below(10)
  while steps.size < size {
    steps.push(Step {
      op: pick(edit rng, ops),
      register: rng.below(5),
      source: if rng.chance(0.5) { rng.below(5) } else { none },
      number: any_level(edit rng),
      goto: steps.size + 1 + rng.below(size - steps.size),
    })
  }

  steps
}

pub fn any_design(edit rng: Rng, delays: [Int]) -> Design {
  programs = List.filled_by(layer_count, _ => any_program(edit rng))
  grids = List.filled_by(layer_count, _ => Grid {
    width: 1 + rng.below(max_extent),
    height: 1 + rng.below(max_extent),
  })

  var places = List<Place>()
  for layer, grid in grids {
    for y in 0..grid.height {
      for x in 0..grid.width { places.push(Place { layer, x, y }) }
    }
  }

  var rows = List<Row>()
  while rows.size < 8 {
    (from, to) = (any_end(edit rng), any_end(edit rng))
    pairs = pairs_between(from, to, places)
    if pairs.is_empty() { continue }
    rows.push(Row { from, to, pairs, weight: any_level(edit rng), delay: pick(edit rng, delays) })
  }

  Design { programs, grids, places, rows }
}

fn any_end(edit rng: Rng) -> End {
  End { layer: rng.below(layer_count), x: any_coordinate(edit rng), y: any_coordinate(edit rng) }
}

fn any_coordinate(edit rng: Rng) -> Coordinate {
  if rng.chance(0.2) {
    return Coordinate { varies: false, offset: rng.below(max_extent) }
  }

  Coordinate { varies: true, offset: pick(edit rng, [0, 0, 0, -1, 1, -max_shift, max_shift]) }
}

// Tries every x and y.
fn pairs_between(from: End, to: End, places: [Place]) -> List<(Int, Int)> {
  var pairs = List<(Int, Int)>()
  for y in -max_shift..max_extent + max_shift {
    for x in -max_shift..max_extent + max_shift {
      source = places.find(from.at(x, y)) else continue
      target = places.find(to.at(x, y)) else continue
      pairs.push_unique((source, target))
    }
  }

  pairs
}

fn End.at(self, x: Int, y: Int) -> Place {
  Place { layer: @layer, x: @x.offset + x * Int(@x.varies), y: @y.offset + y * Int(@y.varies) }
}

pub fn Design.programs_text(self) -> Text {
  var text = ""
  for index, steps in @programs {
    text.add("program p{index}\n")
    for position, step in steps { text.add("at{position}: {step.source_text()}\n") }
    text.add("at{steps.size}:\nend\n")
  }

  text
}

fn Step.source_text(self) -> Text {
  operand = if @source is some(source) { register_names[source] } else { "{@number}" }
  match @op {
    "halt" | "fire" => @op
    "jump" => "jump at{@goto}"
    "below" | "atleast" => "{@op} {register_names[@register]} {operand} at{@goto}"
    else => "{@op} {register_names[@register]} {operand}"
  }
}

pub fn Design.network_text(self) -> Text {
  var text = ""
  for index, grid in @grids {
    text.add("layer n{index} {grid.width}x{grid.height} p{index}\n")
  }

  for row in @rows {
    text.add("{row.from.source_text()} {row.to.source_text()} {row.weight} {row.delay}\n")
  }

  text
}

fn End.source_text(self) -> Text { "n{@layer}[{@x.source_text("x")},{@y.source_text("y")}]" }

fn Coordinate.source_text(self, variable: Str) -> Text {
  if not @varies { return "{@offset}" }
  if @offset == 0 { return variable }
  "{variable}{if @offset > 0 { "+" } else { "" }}{@offset}"
}

pub data Sent { due: Int, cell: Int, weight: Int }

pub data Model { registers: List<[Int; 5]>, spikes: List<Sent> = [] }

pub fn Model.new(design: Design) -> Model {
  Model { registers: List.filled(design.places.size, [0; 5]) }
}

pub data Expected { ran: List<Int> = [], fired: List<Int> = [], instructions: Int = 0 }

pub fn Model.step(edit self, design: Design, tick: Int) -> Expected {
  var expected = Expected {}
  due = @spikes.filter(spike => spike.due == tick)
  for cell, place in design.places {
    steps = design.programs[place.layer]
    for step in steps { step.decay_once(edit @registers[cell][step.register]) }
    arrived = due.filter(spike => spike.cell == cell)
    if arrived.is_empty() { continue }

    @registers[cell][4] = arrived.sum(spike => spike.weight).clamp(-32_768, 32_767)
    executed = execute(steps, edit @registers[cell])
    expected.ran.push(cell)
    expected.instructions += executed.size
    if not executed.has("fire") { continue }

    expected.fired.push(cell)
    for row in design.rows {
      for (from, to) in row.pairs {
        if from == cell {
          @spikes.push(Sent { due: tick + row.delay, cell: to, weight: row.weight })
        }
      }
    }
  }

  @spikes.retain(spike => spike.due > tick)
  expected
}

fn Step.decay_once(self, edit level: Int) {
  if @op == "decay" {
    level -= level.sign() * (level.abs() * @number).ceil_div(256)
  }

  if @op == "leak" { level -= level.sign() * min(level.abs(), @number) }
}

// Returns the names of the instructions that ran.
fn execute(steps: [Step], edit registers: [Int; 5]) -> List<Text> {
  var executed = List<Text>(), position = 0
  while position < steps.size and not executed.has("halt") {
    step = steps[position]
    executed.push(step.op)
    left = registers[step.register]
    right = if step.source is some(source) { registers[source] } else { step.number }
    exact = match step.op {
      "set" => right
      "add" => left + right
      "sub" => left - right
      "scale" => left * right / 256
      "min" => min(left, right)
      "max" => max(left, right)
      else => left
    }

    registers[step.register] = exact.clamp(-32_768, 32_767)
    jumps = step.op == "jump" or step.op == if left < right { "below" } else { "atleast" }
    position = if jumps { step.goto } else { position + 1 }
  }

  executed
}
