// Shapes that move over the layers. On each tick, a shape sends one spike to each cell it covers.
import ./level { Level, Tick, max_level, min_level }
import ./network { CellId, Layer, Network, max_cells }
import ./source { Line, Mistake, each_line }

type Outline = box(width: Int, height: Int) | disc(diameter: Int)

// `at` is the top left corner on the tick `from`. The shape moves by `move` once every `period`
// ticks, and has gone on the tick `until`.
type Shape {
  layer: Size,
  outline: Outline,
  at: (Int, Int) = (0, 0),
  move: (Int, Int) = (0, 0),
  period: Tick = 1,
  from: Tick = 0,
  until: Tick = Tick.max_value(),
  weight: Level = 100,
}

// `waiting` has the shapes that haven't appeared yet, with the next one last.
pub type Stimulus { pub readonly ticks: Tick, waiting: List<Shape>, showing: List<Shape> = [] }

pub fn read_stimulus(text: Str, network: Network) -> Stimulus fails Mistake {
  claim never panics

  var shapes = List<Shape>()
  var ticks: Tick? = none
  each_line(text, line => match line.words {
    ["ticks", count] => {
      if ticks is not none { fail line.mistake("'ticks' was already given") }
      ticks = read_tick(line, count, "a number of ticks", 1)
    }
    ["box", _, size, ..] => {
      (width, height) = line.pair(size, 'x', "a size", 1, max_cells)
      shapes.push(read_shape(line, :box(width, height), network))
    }
    ["disc", _, diameter, ..] => {
      shapes.push(
        read_shape(line, :disc(line.integer(diameter, "a diameter", 1, max_cells)), network)
      )
    }
    else =>
      fail line.mistake("expected 'ticks N', 'box LAYER WIDTHxHEIGHT' or 'disc LAYER DIAMETER'")
  })

  length = ticks else fail Mistake { line: 1, message: "a line such as 'ticks 40' is needed" }
  shapes.sort_by_int(shape => -Int(shape.from))
  Stimulus { ticks: length, waiting: shapes }
}

fn read_shape(line: Line, outline: Outline, network: Network) -> Shape {
  name = line.words[1]
  layer = network.find_layer(name) else fail line.mistake("there's no layer named '{name}'")
  var shape = Shape { layer, outline }, given = Set<Text>()
  for setting in line.words[3..].chunks(2) {
    [key, value] = setting else fail line.mistake("'{setting[0]}' has no value after it")
    if not given.add(key) { fail line.mistake("'{key}' was already given") }
    match key {
      "at" => shape.at = line.pair(value, ',', "a position", -max_cells, max_cells)
      "move" => shape.move = line.pair(value, ',', "a move", -max_cells, max_cells)
      "every" => shape.period = read_tick(line, value, "a number of ticks", 1)
      "from" => shape.from = read_tick(line, value, "a tick", 0)
      "until" => shape.until = read_tick(line, value, "a tick", 0)
      "weight" => shape.weight = Level(line.integer(value, "a weight", min_level, max_level))
      else => fail line.mistake("expected at, move, every, from, until or weight, not '{key}'")
    }
  }

  if shape.until <= shape.from { fail line.mistake("'until' has to be later than 'from'") }
  shape
}

fn read_tick(line: Line, word: Str, what: Str, low: Tick) -> Tick {
  Tick(line.integer(word, what, low, Tick.max_value()))
}

// Calls `send` for each of a tick's spikes. The ticks have to come in order.
pub fn Stimulus.play(edit self, tick: Tick, layers: [Layer], send: fn(CellId, Level)) {
  while @waiting.last() is some(next) and next.from <= tick {
    @showing.push(next)
    _ = @waiting.pop()
  }

  @showing.retain(shape => tick < shape.until)
  for shape in @showing { shape.cover(tick, layers[shape.layer], send) }
}

fn Shape.cover(self, tick: Tick, layer: Layer, send: fn(CellId, Level)) {
  moves = Int((tick - @from) / @period)
  left = @at.0 + moves * @move.0
  top = @at.1 + moves * @move.1
  for y in max(top, 0)..min(top + @outline.height(), layer.height) {
    (start, end) = @outline.span(y - top)
    for x in max(left + start, 0)..min(left + end, layer.width) {
      send(layer.cell_at(x, y), @weight)
    }
  }
}

fn Outline.height(self) -> Int {
  match self {
    :box(_, height) => height
    :disc(diameter) => diameter
  }
}

// The first column that's covered in one of the shape's rows, and one past the last.
fn Outline.span(self, row: Int) -> (Int, Int) {
  match self {
    :box(width, _) => (0, width)
    :disc(diameter) => {
      // A disc covers the cells whose centers are inside it. These distances are in half cells.
      rise = 2 * row + 1 - diameter
      reach = (diameter * diameter - rise * rise).isqrt()
      margin = (diameter - reach) / 2
      (margin, diameter - margin)
    }
  }
}
