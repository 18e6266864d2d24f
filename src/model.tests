// A slow and obvious processor, for random designs. It decays every cell on every tick, keeps its
// spikes in one list, and calls none of the emulator's code, which only gets a design as text.
import random { Rng }

const layer_count = 3
const max_extent = 4
const max_shift = 2

const register_names: List<Text> = ["v", "a", "b", "c", "in"]

// The operand is the register `source` if there is one, and otherwise `number`.
type Instruction { op: Text, register: Int, source: Int? = none, number: Int, goto: Int = 0 }

// The variable plus `offset`, or just `offset`.
type Coordinate { varies: Bool, offset: Int }
type End { layer: Int, x: Coordinate, y: Coordinate }

// `pairs` has the cells that it connects.
type Row { from: End, to: End, pairs: List<(Int, Int)>, weight: Int, delay: Int }

pub data Grid { width: Int, height: Int }
pub data Place { layer: Int, x: Int, y: Int }

// Each layer has a program of its own. A cell's number is its position in `places`.
pub type Design {
  programs: List<List<Instruction>>,
  pub grids: List<Grid>,
  pub places: List<Place>,
  rows: List<Row>,
}

fn pick<T: Copy>(edit rng: Rng, choices: [T]) -> T { choices[rng.below(choices.size)] }

// Ties need tiny numbers, and clamping needs huge ones.
pub fn any_level(edit rng: Rng) -> Int {
  limit = pick(edit rng, [2, 200, 200, 32_768])
  rng.below(2 * limit) - limit
}

fn any_program(edit rng: Rng) -> List<Instruction> {
  var code = List<Instruction>()
  for register in 0..4 {
    if rng.chance(0.3) { continue }
    number = pick(edit rng, [0, 1, 2, 9, 50, 128, 255, 256])
    code.push(Instruction { op: pick(edit rng, ["decay", "leak"]), register, number })
  }

  code.push(Instruction { op: "add", register: rng.below(4), source: 4, number: 0 })
  ops = "halt jump fire fire set add add sub scale min max below below atleast".words().list()
  size = code.size + rng.below(10)
  while code.size < size {
    code.push(Instruction {
      op: pick(edit rng, ops),
      register: rng.below(5),
      source: if rng.chance(0.5) { rng.below(5) } else { none },
      number: any_level(edit rng),
      goto: code.size + 1 + rng.below(size - code.size),
    })
  }

  code
}

pub fn any_design(edit rng: Rng, delays: [Int]) -> Design {
  programs = List.filled_by(layer_count, _ => any_program(edit rng))
  grids = List.filled_by(layer_count, _ => Grid {
    width: 1 + rng.below(max_extent),
    height: 1 + rng.below(max_extent),
  })

  var places = List<Place>()
  for layer, grid in grids {
    for y in 0..grid.height {
      for x in 0..grid.width { places.push(Place { layer, x, y }) }
    }
  }

  var rows = List<Row>()
  while rows.size < 8 {
    (from, to) = (any_end(edit rng), any_end(edit rng))
    pairs = pairs_between(from, to, places)
    if pairs.is_empty() { continue }
    rows.push(Row { from, to, pairs, weight: any_level(edit rng), delay: pick(edit rng, delays) })
  }

  Design { programs, grids, places, rows }
}

fn any_end(edit rng: Rng) -> End {
  End { layer: rng.below(layer_count), x: any_coordinate(edit rng), y: any_coordinate(edit rng) }
}

fn any_coordinate(edit rng: Rng) -> Coordinate {
  if rng.chance(0.2) {
    return Coordinate { varies: false, offset: rng.below(max_extent) }
  }

  Coordinate { varies: true, offset: pick(edit rng, [0, 0, 0, -1, 1, -max_shift, max_shift]) }
}

// Tries every x and y.
fn pairs_between(from: End, to: End, places: [Place]) -> List<(Int, Int)> {
  var pairs = List<(Int, Int)>()
  for y in -max_shift..max_extent + max_shift {
    for x in -max_shift..max_extent + max_shift {
      source = places.find(from.at(x, y)) else continue
      target = places.find(to.at(x, y)) else continue
      pairs.push_unique((source, target))
    }
  }

  pairs
}

fn End.at(self, x: Int, y: Int) -> Place {
  Place { layer: @layer, x: @x.offset + x * Int(@x.varies), y: @y.offset + y * Int(@y.varies) }
}

pub fn Design.programs_text(self) -> Text {
  var text = ""
  for index, code in @programs {
    text.add("program p{index}\n")
    for position, instruction in code { text.add("at{position}: {instruction.source_text()}\n") }
    text.add("at{code.size}:\nend\n")
  }

  text
}

fn Instruction.source_text(self) -> Text {
  operand = if @source is some(source) { register_names[source] } else { "{@number}" }
  match @op {
    "halt" | "fire" => @op
    "jump" => "jump at{@goto}"
    "below" | "atleast" => "{@op} {register_names[@register]} {operand} at{@goto}"
    else => "{@op} {register_names[@register]} {operand}"
  }
}

pub fn Design.network_text(self) -> Text {
  var text = ""
  for index, grid in @grids {
    text.add("layer n{index} {grid.width}x{grid.height} p{index}\n")
  }

  for row in @rows {
    text.add("{row.from.source_text()} {row.to.source_text()} {row.weight} {row.delay}\n")
  }

  text
}

fn End.source_text(self) -> Text { "n{@layer}[{@x.source_text("x")},{@y.source_text("y")}]" }

fn Coordinate.source_text(self, variable: Str) -> Text {
  if not @varies { return "{@offset}" }
  if @offset == 0 { return variable }
  "{variable}{if @offset > 0 { "+" } else { "" }}{@offset}"
}

pub type Origin = stimulus(line: Int) | cell(sender: Int, tick: Int)

pub data Sent { due: Int, cell: Int, weight: Int, origin: Origin = :stimulus(0) }

// A `set` line.
pub data Store { tick: Int, cell: Int, register: Int, value: Int }

pub data Model { registers: List<[Int; 5]>, spikes: List<Sent> = [], stores: List<Store> = [] }

pub fn Model.new(design: Design) -> Model {
  Model { registers: List.filled(design.places.size, [0; 5]) }
}

// `entries` has the lines of each probed cell that has an entry.
pub data Expected {
  ran: List<Int> = [],
  fired: List<Int> = [],
  instructions: Int = 0,
  entries: Map<Int, List<Text>> = Map(),
}

pub data Probing { cells: List<Int> = [], has_steps: Bool = false }

pub fn Model.run_tick(
  edit self,
  design: Design,
  tick: Int,
  probing: Probing = Probing {},
) -> Expected {
  var expected = Expected {}
  due = @spikes.filter(spike => spike.due == tick)
  stores = @stores.filter(store => store.tick == tick)
  for cell, place in design.places {
    code = design.programs[place.layer]
    before = @registers[cell]
    for instruction in code {
      instruction.decay_once(edit @registers[cell][instruction.register])
    }

    for store in stores {
      if store.cell == cell { @registers[cell][store.register] = store.value }
    }

    arrived = due.filter(spike => spike.cell == cell)
    if arrived.is_empty() {
      if probing.cells.has(cell) and @registers[cell] != before {
        expected.entries[cell] = [heading(place, tick, "quiet", @registers[cell])]
      }

      continue
    }

    @registers[cell][4] = arrived.sum(spike => spike.weight).clamp(-32_768, 32_767)
    steps = execute(code, edit @registers[cell])
    has_fired = steps.any(step => code[step.position].op == "fire")
    if probing.cells.has(cell) {
      var lines = List<Text>()
      lines.push(heading(place, tick, if has_fired { "fired" } else { "ran" }, @registers[cell]))
      lines.append(design.spike_lines(arrived))
      if probing.has_steps {
        lines.append(steps.map(step => step.line(code[step.position])))
      }

      expected.entries[cell] = lines
    }

    expected.ran.push(cell)
    expected.instructions += steps.size
    if not has_fired { continue }

    expected.fired.push(cell)
    for row in design.rows {
      for (from, to) in row.pairs {
        if from == cell {
          @spikes.push(Sent {
            due: tick + row.delay,
            cell: to,
            weight: row.weight,
            origin: :cell(cell, tick),
          })
        }
      }
    }
  }

  @spikes.retain(spike => spike.due > tick)
  expected
}

fn Instruction.decay_once(self, edit level: Int) {
  if @op == "decay" {
    level -= level.sign() * (level.abs() * @number).ceil_div(256)
  }

  if @op == "leak" { level -= level.sign() * min(level.abs(), @number) }
}

// An instruction that ran.
type Step { position: Int, exact: Int, jumps: Bool }

fn execute(code: [Instruction], edit registers: [Int; 5]) -> List<Step> {
  var steps = List<Step>(), position = 0
  while position < code.size {
    instruction = code[position]
    left = registers[instruction.register]
    right = if instruction.source is some(source) { registers[source] } else { instruction.number }
    exact = match instruction.op {
      "set" => right
      "add" => left + right
      "sub" => left - right
      "scale" => left * right / 256
      "min" => min(left, right)
      "max" => max(left, right)
      else => left
    }

    registers[instruction.register] = exact.clamp(-32_768, 32_767)
    jumps = instruction.op == "jump"
      or instruction.op == if left < right { "below" } else { "atleast" }
    steps.push(Step { position, exact, jumps })
    if instruction.op == "halt" { break }
    position = if jumps { instruction.goto } else { position + 1 }
  }

  steps
}

pub fn Place.name(self) -> Text { "n{@layer}[{@x},{@y}]" }

pub fn Store.source_text(self, design: Design) -> Text {
  when = if @tick == 0 { "" } else { " on {@tick}" }
  "set {design.places[@cell].name()} {register_names[@register]} {@value}{when}\n"
}

fn heading(place: Place, tick: Int, state: Str, registers: [Int; 5]) -> Text {
  values = List.filled_by(4, register => "{register_names[register]} {registers[register]}")
  "probe {place.name()} tick {tick} {state}: {values.join(" ")}"
}

fn Design.spike_lines(self, arrived: [Sent]) -> List<Text> {
  var lines = List<(List<Int>, Text)>()
  for spike in arrived {
    match spike.origin {
      :stimulus(line) => lines.push(([0, line], "  {spike.weight} from stimulus line {line}"))
      :cell(sender, tick) => {
        place = @places[sender]
        order: List<Int> = [1, place.layer, place.y, place.x, tick, spike.weight]
        lines.push((order, "  {spike.weight} from {place.name()} on tick {tick}"))
      }
    }
  }

  lines.sorted().map(line => line.1) + ["  in {value_text(arrived.sum(spike => spike.weight))}"]
}

fn Step.line(self, instruction: Instruction) -> Text {
  // `list` gives a jump's position where the source has its label.
  start = "  {@position} {instruction.source_text().trim_suffix(" at{instruction.goto}")}"
  match instruction.op {
    "halt" | "fire" => start
    "jump" => "{start} -> {instruction.goto}"
    "below" | "atleast" => "{start} -> {instruction.goto}: {if @jumps { "yes" } else { "no" }}"
    else => "{start}: {register_names[instruction.register]} {value_text(@exact)}"
  }
}

fn value_text(exact: Int) -> Text {
  if exact > 32_767 { return "32767 (clamped from {exact})" }
  if exact < -32_768 { return "-32768 (clamped from {exact})" }
  "{exact}"
}
