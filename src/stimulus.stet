// Shapes that move over the layers. On each tick, a shape sends one spike to each cell it covers.
// A stimulus can also set a cell's register.
import ./instruction { KeptRegister, register_named }
import ./level { Level, Tick, max_level, min_level }
import ./names { find_cell, find_layer, read_cell_name }
import ./network { CellId, Layer, Network, max_cells }
import ./source { Line, Mistake, each_line }

type Length = Int where 1 <= it <= max_cells
type Offset = Int where -max_cells <= it <= max_cells
type Period = Tick where it >= 1

type Outline = box(width: Length, height: Length) | disc(diameter: Length)

// `at` is the top left corner on the tick `from`. The shape moves by `move` once every `period`
// ticks, and has gone on the tick `until`.
type Shape {
  line: Int,
  layer: Size,
  outline: Outline,
  at: (Offset, Offset) = (0, 0),
  move: (Offset, Offset) = (0, 0),
  period: Period = 1,
  from: Tick = 0,
  until: Tick = Tick.max_value(),
  weight: Level = 100,
}

// A shape is only played on the ticks `arrives..leaves`, when it's over its layer. Otherwise a long
// stimulus would get slower with each shape that had gone by.
type Visit { shape: Shape, arrives: Int, leaves: Int }

// A `set` line.
pub data Preset { tick: Tick, cell: CellId, register: KeptRegister, value: Level }

// `waiting` has the shapes that haven't arrived yet, and `presets` has those that are still to
// come. Each has the next one last.
pub type Stimulus {
  pub readonly ticks: Tick,
  waiting: List<Visit>,
  showing: List<Visit> = [],
  presets: List<Preset>,
}

pub fn read_stimulus(text: Str, network: Network) -> Stimulus fails Mistake {
  claim never panics

  var visits = List<Visit>(), presets = List<Preset>()
  var already_set = Set<(Tick, CellId, KeptRegister)>()
  var ticks: Tick? = none
  each_line(text, line => match line.words {
    ["ticks", count] => {
      if ticks is not none { fail line.mistake("'ticks' was already given") }
      ticks = read_tick(line, count, "a number of ticks", 1)
    }
    ["box", _, size, ..] => {
      (width, height) = line.pair(size, 'x', "a size", 1, max_cells)
      visits.push(read_shape(line, :box(width, height), network))
    }
    ["disc", _, diameter, ..] => {
      visits.push(
        read_shape(line, :disc(line.integer(diameter, "a diameter", 1, max_cells)), network)
      )
    }
    ["set", ..] => {
      preset = read_preset(line, network)
      if not already_set.add((preset.tick, preset.cell, preset.register)) {
        fail line.mistake("this register of this cell was already set on tick {preset.tick}")
      }

      presets.push(preset)
    }
    else => fail line.mistake(
      "expected 'ticks N', 'box LAYER WIDTHxHEIGHT', 'disc LAYER DIAMETER' or 'set CELL REGISTER VALUE'"
    )
  })

  length = ticks else fail Mistake { line: 1, message: "a line such as 'ticks 40' is needed" }
  visits.sort_by_int(visit => visit.arrives)
  visits.reverse()
  presets.sort_by_int(preset => -Int(preset.tick))
  Stimulus { ticks: length, waiting: visits, presets }
}

fn read_preset(line: Line, network: Network) -> Preset {
  (cell, register, value, tick) = match line.words {
    [_, cell, register, value] => (cell, register, value, "0")
    [_, cell, register, value, "on", tick] => (cell, register, value, tick)
    else => fail line.mistake("expected 'set CELL REGISTER VALUE', and then 'on TICK' or nothing")
  }

  Preset {
    cell: read_cell(line, cell, network),
    register: read_register(line, register),
    value: Level(line.integer(value, "a value", min_level, max_level)),
    tick: read_tick(line, tick, "a tick", 0),
  }
}

fn read_cell(line: Line, word: Str, network: Network) -> CellId {
  name = read_cell_name(word) catch bad { fail line.mistake(bad.reason) }
  find_cell(name, network) catch bad { fail line.mistake("'{word}': {bad.reason}") }
}

fn read_register(line: Line, word: Str) -> KeptRegister {
  if register_named(word) is some(register) and register != :input { return register }
  fail line.mistake("the registers that can be set are v, a, b and c, not '{word}'")
}

fn read_shape(line: Line, outline: Outline, network: Network) -> Visit {
  layer = find_layer(line.words[1], network) catch bad { fail line.mistake(bad.reason) }
  var shape = Shape { line: line.number, layer, outline }, given = Set<Text>()
  for setting in line.words[3..].chunks(2) {
    [key, value] = setting else fail line.mistake("'{setting[0]}' has no value after it")
    if not given.add(key) { fail line.mistake("'{key}' was already given") }
    match key {
      "at" => shape.at = line.pair(value, ',', "a position", -max_cells, max_cells)
      "move" => shape.move = line.pair(value, ',', "a move", -max_cells, max_cells)
      "every" => shape.period = read_tick(line, value, "a number of ticks", 1)
      "from" => shape.from = read_tick(line, value, "a tick", 0)
      "until" => shape.until = read_tick(line, value, "a tick", 0)
      "weight" => shape.weight = Level(line.integer(value, "a weight", min_level, max_level))
      else => fail line.mistake("expected at, move, every, from, until or weight, not '{key}'")
    }
  }

  if given.has("until") and shape.until <= shape.from {
    fail line.mistake("'until' has to be later than 'from'")
  }

  shape.visit_to(network.layers[layer])
}

fn read_tick(line: Line, word: Str, what: Str, low: Tick) -> Tick {
  Tick(line.integer(word, what, low, Tick.max_value()))
}

fn Shape.visit_to(self, layer: Layer) -> Visit {
  // It's played on every tick of its life when the box around it overlaps the layer, and no other.
  claim result.shape == self
  claim every tick: Tick {
    moves = (tick - @from) / @period
    (result.arrives <= tick < result.leaves)
      == (@from <= tick < @until
        and -@outline.width() < @at.0 + moves * @move.0 < layer.width
        and -@outline.height() < @at.1 + moves * @move.1 < layer.height)
  }

  x = @ticks_inside(@at.0, @move.0, @outline.width(), layer.width)
  y = @ticks_inside(@at.1, @move.1, @outline.height(), layer.height)
  Visit { shape: self, arrives: max(max(x.0, y.0), @from), leaves: min(min(x.1, y.1), @until) }
}

// The first tick on which the shape overlaps its layer along one axis, and one past the last.
fn Shape.ticks_inside(
  self,
  start: Offset,
  step: Offset,
  length: Length,
  extent: Length,
) -> (Int, Int) {
  claim every tick in Int(@from)..@until {
    (result.0 <= tick < result.1) == (-length < start + (tick - @from) / @period * step < extent)
  }

  if step == 0 {
    return if -length < start < extent { (@from, @until) } else { (0, 0) }
  }

  // How far its leading edge starts past the side of the layer that it comes in by.
  lead = if step > 0 { start + length } else { extent - start }
  moves_in = (1 - lead).ceil_div(step.abs())
  moves_out = (extent + length - lead).ceil_div(step.abs())
  (@from + moves_in * @period, @from + moves_out * @period)
}

// Calls `send` for each of a tick's spikes. The ticks have to come in order.
pub fn Stimulus.play(edit self, tick: Tick, layers: [Layer], send: fn(CellId, Level)) {
  while @waiting.last() is some(next) and next.arrives <= tick {
    @showing.push(next)
    _ = @waiting.pop()
  }

  @showing.retain(visit => tick < visit.leaves)
  for visit in @showing { visit.shape.cover(tick, layers[visit.shape.layer], send) }
}

pub fn Stimulus.has_preset(self, tick: Tick) -> Bool {
  @presets.last() is some(next) and next.tick <= tick
}

// Removes and returns one of the presets for this tick, if any is left. The ticks have to come in
// order.
pub fn Stimulus.next_preset(edit self, tick: Tick) -> Preset? {
  if @has_preset(tick) { @presets.pop() } else { none }
}

// A spike from the shape that's on this line of the file.
pub data Touch { line: Int, weight: Level }

// The spikes that one cell was sent, by line. `tick` has to be the one that was just played.
pub fn Stimulus.touches(self, tick: Tick, layer: Size, x: Int, y: Int) -> List<Touch> {
  var touches = List<Touch>()
  for Visit { shape, .. } in @showing {
    if shape.layer == layer and shape.covers(tick, x, y) {
      touches.push(Touch { line: shape.line, weight: shape.weight })
    }
  }

  touches.sort_by_int(touch => touch.line)
  touches
}

fn Shape.covers(self, tick: Tick, x: Int, y: Int) -> Bool {
  claim result == @is_over(tick, x, y)

  (left, top) = @corner(tick)
  if not (top <= y < top + @outline.height()) { return false }
  (start, end) = @outline.span(y - top)
  left + start <= x < left + end
}

fn Shape.corner(self, tick: Tick) -> (Int, Int) {
  moves = Int((tick - @from) / @period)
  (@at.0 + moves * @move.0, @at.1 + moves * @move.1)
}

fn Shape.cover(self, tick: Tick, layer: Layer, send: fn(CellId, Level)) {
  // It picks all the cells that the shape has moved onto, however far that is, and no others.
  claim before Layer.cell_at(_, x, y) { @is_over(tick, x, y) }
  claim every y in 0..layer.height { @is_row_picked(tick, y, layer.width) }

  // On a tick when it's played, it works out at most two more rows than it picks cells, however
  // many rows miss the layer.
  spec is_played = -@outline.width() < @at.0 + (tick - @from) / @period * @move.0 < layer.width
  claim before Outline.span(_, _) {
    not is_played or Outline.span.calls.size <= Layer.cell_at.calls.size + 1
  }

  (left, top) = @corner(tick)
  (first_row, end_row) = @outline.rows_reaching(-left, layer.width - left)
  for y in max(top + first_row, 0)..min(top + end_row, layer.height) {
    // The rows above are done, including any that the shape doesn't reach.
    invariant every row in 0..y { @is_row_picked(tick, row, layer.width) }
    invariant not is_played or Outline.span.calls.size <= Layer.cell_at.calls.size + 1

    (start, end) = @outline.span(y - top)
    for x in max(left + start, 0)..min(left + end, layer.width) {
      invariant every column in max(left + start, 0)..x { is_picked(column, y) }

      send(layer.cell_at(x, y), @weight)
    }
  }
}

spec fn Shape.is_over(self, tick: Int, x: Int, y: Int) -> Bool {
  moves = (tick - @from) / @period
  (column, row) = (x - @at.0 - moves * @move.0, y - @at.1 - moves * @move.1)
  0 <= row < @outline.height() and @outline.row_has(row, column)
}

spec fn Shape.is_row_picked(self, tick: Int, y: Int, width: Int) -> Bool {
  every x in 0..width { not @is_over(tick, x, y) or is_picked(x, y) }
}

// A claim can't name the calls of `send`, so this names the call that finds each one's cell.
spec fn is_picked(x: Int, y: Int) -> Bool {
  any Layer.cell_at(_, column, row) returned _ { column == x and row == y }
}

fn Outline.width(self) -> Length {
  match self {
    :box(width, _) => width
    :disc(diameter) => diameter
  }
}

fn Outline.height(self) -> Length {
  match self {
    :box(_, height) => height
    :disc(diameter) => diameter
  }
}

// A disc covers the cells whose centers are inside it. Distances here are in half cells.
spec fn Outline.row_has(self, row: Int, column: Int) -> Bool {
  opaque
  match self {
    :box(width, _) => 0 <= column < width
    :disc(diameter) => {
      (across, down) = (2 * column + 1 - diameter, 2 * row + 1 - diameter)
      across * across + down * down <= diameter * diameter
    }
  }
}

// The first column that's covered in one of the shape's rows, and one past the last.
fn Outline.span(self, row: Int) -> (Int, Int) {
  claim every column: Int { (result.0 <= column < result.1) == @row_has(row, column) }

  match self {
    :box(width, _) => (0, width)
    :disc(diameter) => {
      rise = 2 * row + 1 - diameter
      reach = (diameter * diameter - rise * rise).isqrt()
      margin = (diameter - reach) / 2
      (margin, diameter - margin)
    }
  }
}

// The first row that covers any of the columns `start..end`, and one past the last. Some of those
// columns have to be in the box around the outline.
fn Outline.rows_reaching(self, start: Int, end: Int) -> (Int, Int) {
  proved require start < end
  claim 0 <= result.0 and result.1 <= @height()

  // None is left out.
  claim every row in 0..@height() {
    every column in start..end { not @row_has(row, column) or result.0 <= row < result.1 }
  }

  // Each covers the column that's nearest to the middle.
  claim if start < @width() and 0 < end {
    every row in result.0..result.1 { @row_has(row, (@width() / 2).clamp(start, end - 1)) }
  }

  match self {
    :box(_, height) => (0, height)
    :disc(diameter) => {
      tallest = (diameter / 2).clamp(start, end - 1)

      // A column this near the middle has every row. That saves most discs a square root.
      across = 2 * tallest + 1 - diameter
      if across * across < 2 * diameter { return (0, diameter) }

      // A disc's columns have the same spans as its rows.
      prove every row: Int {
        every column in start..end { not @row_has(row, column) or @row_has(tallest, row) }
      } by {
        proof nearer_is_taller(diameter, row, column, tallest)
      }

      @span(tallest)
    }
  }
}

proof fn nearer_is_taller(diameter: Length, row: Int, column: Int, nearer: Int) {
  require column <= nearer <= diameter / 2 or diameter / 2 <= nearer <= column

  spec disc = Outline.disc(diameter)
  claim if disc.row_has(row, column) { disc.row_has(nearer, row) }
}
