// Reads a stimulus file, which has the length of the run, the shapes and the `set` lines.
import ./instruction { KeptRegister, register_named }
import ./level { Level, Tick, max_level, min_level }
import ./names { find_cell, find_layer, read_cell_name }
import ./network { CellId, Network, max_cells }
import ./outline { Outline }
import ./set_queue { SetLine, SetQueue }
import ./shape { Shape, Visit }
import ./source { Line, Mistake, each_line }
import ./stimulus { Stimulus }

pub fn read_stimulus(text: Str, network: Network) -> Stimulus fails Mistake {
  claim never panics

  var visits = List<Visit>(), set_lines = List<SetLine>()
  var already_set = Set<(Tick, CellId, KeptRegister)>()
  var ticks: Tick? = none
  each_line(text, line => match line.words {
    ["ticks", count] => {
      if ticks is not none { fail line.mistake("'ticks' was already given") }
      ticks = read_tick(line, count, "a number of ticks", 1)
    }
    ["box", _, size, ..] => {
      (width, height) = line.pair(size, 'x', "a size", 1, max_cells)
      visits.push(read_shape(line, :box(width, height), network))
    }
    ["disc", _, diameter, ..] => {
      visits.push(
        read_shape(line, :disc(line.integer(diameter, "a diameter", 1, max_cells)), network)
      )
    }
    ["set", ..] => {
      set = read_set_line(line, network)
      if not already_set.add((set.tick, set.cell, set.register)) {
        fail line.mistake("this register of this cell was already set on tick {set.tick}")
      }

      set_lines.push(set)
    }
    else => fail line.mistake(
      "expected 'ticks N', 'box LAYER WIDTHxHEIGHT', 'disc LAYER DIAMETER' or 'set CELL REGISTER VALUE'"
    )
  })

  length = ticks else fail Mistake { line: 1, message: "a line such as 'ticks 40' is needed" }
  Stimulus(length, visits, SetQueue(set_lines))
}

fn read_set_line(line: Line, network: Network) -> SetLine {
  (cell, register, value, tick) = match line.words {
    [_, cell, register, value] => (cell, register, value, "0")
    [_, cell, register, value, "on", tick] => (cell, register, value, tick)
    else => fail line.mistake("expected 'set CELL REGISTER VALUE', and then 'on TICK' or nothing")
  }

  SetLine {
    cell: read_cell(line, cell, network),
    register: read_register(line, register),
    value: Level(line.integer(value, "a value", min_level, max_level)),
    tick: read_tick(line, tick, "a tick", 0),
  }
}

fn read_cell(line: Line, word: Str, network: Network) -> CellId {
  name = read_cell_name(word) catch bad { fail line.mistake(bad.reason) }
  find_cell(name, network) catch bad { fail line.mistake("'{word}': {bad.reason}") }
}

fn read_register(line: Line, word: Str) -> KeptRegister {
  if register_named(word) is some(register) and register != :input { return register }
  fail line.mistake("the registers that can be set are v, a, b and c, not '{word}'")
}

fn read_shape(line: Line, outline: Outline, network: Network) -> Visit {
  layer = find_layer(line.words[1], network) catch bad { fail line.mistake(bad.reason) }
  var shape = Shape { line: line.number, layer, outline }, given = Set<Text>()
  for setting in line.words[3..].chunks(2) {
    [key, value] = setting else fail line.mistake("'{setting[0]}' has no value after it")
    if not given.add(key) { fail line.mistake("'{key}' was already given") }
    match key {
      "at" => shape.at = line.pair(value, ',', "a position", -max_cells, max_cells)
      "move" => shape.move = line.pair(value, ',', "a move", -max_cells, max_cells)
      "every" => shape.period = read_tick(line, value, "a number of ticks", 1)
      "from" => shape.from = read_tick(line, value, "a tick", 0)
      "until" => shape.until = read_tick(line, value, "a tick", 0)
      "weight" => shape.weight = Level(line.integer(value, "a weight", min_level, max_level))
      else => fail line.mistake("expected at, move, every, from, until or weight, not '{key}'")
    }
  }

  if shape.until is some(until) and until <= shape.from {
    fail line.mistake("'until' has to be later than 'from'")
  }

  shape.visit_to(network.layers[layer])
}

fn read_tick(line: Line, word: Str, what: Str, low: Tick) -> Tick {
  Tick(line.integer(word, what, low, Tick.max_value()))
}
