// Reads a network file, which has the layers and the table of connections.
import ./level { Level, max_level, min_level }
import ./names { split_cell_name }
import ./network {
  Axis, CellId, Delay, Layer, Network, Projection, Series, max_cells, max_connections,
}
import ./program { Program }
import ./source { Line, Mistake, each_line }

type Plan {
  layers: List<Layer> = [],
  layer_by_name: Map<Text, Size> = Map(),
  projections: List<Projection> = [],
  cells: Int = 0,
  connections: Int = 0,
}

pub fn read_network(text: Str, programs: Map<Text, Program>) -> Network fails Mistake {
  var plan = Plan {}
  each_line(text, line => match line.words {
    ["layer", name, size, program] => plan.add_layer(
      line,
      name,
      size,
      programs.get(program) else fail line.mistake("there's no program named '{program}'"),
    )
    ["layer", ..] => fail line.mistake("expected 'layer NAME WIDTHxHEIGHT PROGRAM'")
    [from, to, weight, delay] => plan.add_row(line, from, to, weight, delay)
    else => fail line.mistake("expected a layer, or 'FROM[x,y] TO[x,y] WEIGHT DELAY'")
  })

  Network(take plan.layers, take plan.projections)
}

fn Plan.add_layer(edit self, line: Line, name: Str, size: Str, program: Program) {
  line.check_name(name)
  if @layer_by_name.has(name) { fail line.mistake("there's already a layer named '{name}'") }
  (width, height) = line.pair(size, 'x', "a size", 1, max_cells)
  first = CellId(@cells)
  @cells += width * height
  if @cells > max_cells {
    fail line.mistake("the processor has only {max_cells} cells")
  }

  @layer_by_name[name] = @layers.size
  @layers.push(Layer { name, first, width, height, program })
}

fn Plan.add_row(edit self, line: Line, from: Str, to: Str, weight: Str, delay: Str) {
  source = @read_end(line, from)
  target = @read_end(line, to)
  projection = Projection {
    source: source.layer,
    target: target.layer,
    x: pair_up(source.x, target.x),
    y: pair_up(source.y, target.y),
    weight: Level(line.integer(weight, "a weight", min_level, max_level)),
    delay: Delay(line.integer(delay, "a delay", 1, u16.max_value())),
  }

  if projection.size() == 0 {
    fail line.mistake("this connects nothing: an end is always outside its layer")
  }

  @connections += projection.size()
  if @connections > max_connections {
    fail line.mistake("the processor has only {max_connections} connections")
  }

  @projections.push(projection)
}

// One end of a row, such as eye[x-1,0].
type End { layer: Size, x: Coordinate, y: Coordinate }

// A number, or x or y plus a number if it `varies`. `extent` is the layer's width or height.
type Coordinate { varies: Bool, offset: Int, extent: Int }
  where -max_cells <= offset <= max_cells and 1 <= extent <= max_cells

spec fn Coordinate.at(self, value: Int) -> Int {
  if @varies { value + @offset } else { @offset }
}

fn Plan.read_end(self, line: Line, word: Str) -> End {
  (name, x, y) =
    split_cell_name(word) else fail line.mistake("expected cells such as eye[x+1,y], not '{word}'")
  layer = @layer_by_name.get(name)
    else fail line.mistake("there's no layer named '{name}' above this line")
  End {
    layer,
    x: read_coordinate(line, x, "x", @layers[layer].width),
    y: read_coordinate(line, y, "y", @layers[layer].height),
  }
}

fn read_coordinate(line: Line, word: Str, variable: Str, extent: Int) -> Coordinate {
  if word == variable { return Coordinate { varies: true, offset: 0, extent } }
  varies = word.starts_with("{variable}+") or word.starts_with("{variable}-")
  digits = if varies { word.trim_prefix(variable) } else { word }
  if digits.to_int() is none {
    fail line.mistake("expected a number, {variable}, {variable}+N or {variable}-N, not '{word}'")
  }

  Coordinate { varies, offset: line.integer(digits, "a coordinate", -max_cells, max_cells), extent }
}

// Finds the values of x, or of y, that put both ends inside their layers.
fn pair_up(source: Coordinate, target: Coordinate) -> Axis {
  // Its pairs are those of a run of values, which has every value that fits and no other.
  spec first = if source.varies {
    result.source.start - source.offset
  } else {
    result.target.start - target.offset
  }

  claim result.source.start == source.at(first) and result.source.stride == Int(source.varies)
  claim result.target.start == target.at(first) and result.target.stride == Int(target.varies)
  claim every value: Int {
    fits = 0 <= source.at(value) < source.extent and 0 <= target.at(value) < target.extent
    if source.varies or target.varies {
      fits == (0 <= value - first < result.count)
    } else {
      result.count == Int(fits)
    }
  }

  (source_low, source_high) = source.inside_range()
  (target_low, target_high) = target.inside_range()
  low = max(source_low, target_low)
  count = max(min(source_high, target_high) - low, 0)
  Axis {
    count: if source.varies or target.varies { count } else { min(count, 1) },
    source: source.series_from(low),
    target: target.series_from(low),
  }
}

// The first value of the variable that puts this inside the layer, and one past the last.
fn Coordinate.inside_range(self) -> (Int, Int) {
  if @varies { return (-@offset, @extent - @offset) }
  if 0 <= @offset < @extent { (-max_cells, 2 * max_cells) } else { (0, 0) }
}

fn Coordinate.series_from(self, low: Int) -> Series {
  if @varies {
    Series { start: low + @offset, stride: 1 }
  } else {
    Series { start: @offset, stride: 0 }
  }
}
