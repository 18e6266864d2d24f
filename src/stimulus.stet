// Shapes that move over the layers. On each tick, a shape sends one spike to each cell it covers.
// A stimulus can also set a cell's register.
import ./instruction { KeptRegister, register_named }
import ./level { Level, Tick, max_level, min_level }
import ./names { find_cell, find_layer, read_cell_name }
import ./network { CellId, Layer, Network, max_cells }
import ./outline { Outline }
import ./shape { Shape, Visit }
import ./source { Line, Mistake, each_line }

// A `set` line.
pub data Preset { tick: Tick, cell: CellId, register: KeptRegister, value: Level }

// `waiting` has the shapes that haven't arrived yet, and `presets` has those that are still to
// come. Each has the next one last.
pub type Stimulus {
  pub readonly ticks: Tick,
  waiting: List<Visit>,
  showing: List<Visit> = [],
  presets: List<Preset>,
}

pub fn read_stimulus(text: Str, network: Network) -> Stimulus fails Mistake {
  claim never panics

  var visits = List<Visit>(), presets = List<Preset>()
  var already_set = Set<(Tick, CellId, KeptRegister)>()
  var ticks: Tick? = none
  each_line(text, line => match line.words {
    ["ticks", count] => {
      if ticks is not none { fail line.mistake("'ticks' was already given") }
      ticks = read_tick(line, count, "a number of ticks", 1)
    }
    ["box", _, size, ..] => {
      (width, height) = line.pair(size, 'x', "a size", 1, max_cells)
      visits.push(read_shape(line, :box(width, height), network))
    }
    ["disc", _, diameter, ..] => {
      visits.push(
        read_shape(line, :disc(line.integer(diameter, "a diameter", 1, max_cells)), network)
      )
    }
    ["set", ..] => {
      preset = read_preset(line, network)
      if not already_set.add((preset.tick, preset.cell, preset.register)) {
        fail line.mistake("this register of this cell was already set on tick {preset.tick}")
      }

      presets.push(preset)
    }
    else => fail line.mistake(
      "expected 'ticks N', 'box LAYER WIDTHxHEIGHT', 'disc LAYER DIAMETER' or 'set CELL REGISTER VALUE'"
    )
  })

  length = ticks else fail Mistake { line: 1, message: "a line such as 'ticks 40' is needed" }
  visits.sort_by_int(visit => visit.arrives)
  visits.reverse()
  presets.sort_by_int(preset => -Int(preset.tick))
  Stimulus { ticks: length, waiting: visits, presets }
}

fn read_preset(line: Line, network: Network) -> Preset {
  (cell, register, value, tick) = match line.words {
    [_, cell, register, value] => (cell, register, value, "0")
    [_, cell, register, value, "on", tick] => (cell, register, value, tick)
    else => fail line.mistake("expected 'set CELL REGISTER VALUE', and then 'on TICK' or nothing")
  }

  Preset {
    cell: read_cell(line, cell, network),
    register: read_register(line, register),
    value: Level(line.integer(value, "a value", min_level, max_level)),
    tick: read_tick(line, tick, "a tick", 0),
  }
}

fn read_cell(line: Line, word: Str, network: Network) -> CellId {
  name = read_cell_name(word) catch bad { fail line.mistake(bad.reason) }
  find_cell(name, network) catch bad { fail line.mistake("'{word}': {bad.reason}") }
}

fn read_register(line: Line, word: Str) -> KeptRegister {
  if register_named(word) is some(register) and register != :input { return register }
  fail line.mistake("the registers that can be set are v, a, b and c, not '{word}'")
}

fn read_shape(line: Line, outline: Outline, network: Network) -> Visit {
  layer = find_layer(line.words[1], network) catch bad { fail line.mistake(bad.reason) }
  var shape = Shape { line: line.number, layer, outline }, given = Set<Text>()
  for setting in line.words[3..].chunks(2) {
    [key, value] = setting else fail line.mistake("'{setting[0]}' has no value after it")
    if not given.add(key) { fail line.mistake("'{key}' was already given") }
    match key {
      "at" => shape.at = line.pair(value, ',', "a position", -max_cells, max_cells)
      "move" => shape.move = line.pair(value, ',', "a move", -max_cells, max_cells)
      "every" => shape.period = read_tick(line, value, "a number of ticks", 1)
      "from" => shape.from = read_tick(line, value, "a tick", 0)
      "until" => shape.until = read_tick(line, value, "a tick", 0)
      "weight" => shape.weight = Level(line.integer(value, "a weight", min_level, max_level))
      else => fail line.mistake("expected at, move, every, from, until or weight, not '{key}'")
    }
  }

  if given.has("until") and shape.until <= shape.from {
    fail line.mistake("'until' has to be later than 'from'")
  }

  shape.visit_to(network.layers[layer])
}

fn read_tick(line: Line, word: Str, what: Str, low: Tick) -> Tick {
  Tick(line.integer(word, what, low, Tick.max_value()))
}

// Calls `send` for each of a tick's spikes. The ticks have to come in order.
pub fn Stimulus.play(edit self, tick: Tick, layers: [Layer], send: fn(CellId, Level)) {
  while @waiting.last() is some(next) and next.arrives <= tick {
    @showing.push(next)
    _ = @waiting.pop()
  }

  @showing.retain(visit => tick < visit.leaves)
  for visit in @showing {
    visit.shape.send_spikes(tick, layers[visit.shape.layer], send)
  }
}

pub fn Stimulus.has_preset(self, tick: Tick) -> Bool {
  @presets.last() is some(next) and next.tick <= tick
}

// Removes and returns one of the presets for this tick, if any is left. The ticks have to come in
// order.
pub fn Stimulus.next_preset(edit self, tick: Tick) -> Preset? {
  if @has_preset(tick) { @presets.pop() } else { none }
}

// A spike from the shape that's on this line of the file.
pub data Touch { line: Int, weight: Level }

// The spikes that one cell was sent, by line. `tick` has to be the one that was just played.
pub fn Stimulus.touches(self, tick: Tick, layer: Size, x: Int, y: Int) -> List<Touch> {
  var touches = List<Touch>()
  for Visit { shape, .. } in @showing {
    if shape.layer == layer and shape.covers(tick, x, y) {
      touches.push(Touch { line: shape.line, weight: shape.weight })
    }
  }

  touches.sort_by_int(touch => touch.line)
  touches
}
