// The cells, and the connections between them, laid out as the processor reads them.
import ./level { Level }
import ./program { Program }

// The processor's memory has room for this many of each.
pub const max_cells = 1 << 22
pub const max_connections = 1 << 26

// Cells are numbered through all the layers, a row at a time.
pub type CellId = u32

// A spike can't arrive on the tick that sent it, or the order in which cells ran would matter.
pub type Delay = u16 where it >= 1

// A grid of cells that run the same program.
pub data Layer { name: Text, first: CellId, width: Int, height: Int, program: Program }
  where 1 <= width <= max_cells and 1 <= height <= max_cells

pub fn Layer.size(self) -> Size { @width * @height }

pub fn Layer.cell_at(self, x: Int, y: Int) -> CellId {
  require 0 <= x < @width, 0 <= y < @height

  CellId(Int(@first) + y * @width + x)
}

// The values that one coordinate takes in a row of the table. `step` is 0 if it's fixed.
pub data Series { start: Int, step: Int }

pub fn Series.at(self, index: Int) -> Int { @start + @step * index }

// The pairs of columns, or of rows, that a row of the table connects.
pub data Axis { count: Size, source: Series, target: Series }

// One row of the table, which may stand for many connections. `source` and `target` are layers.
pub data Projection { source: Size, target: Size, x: Axis, y: Axis, weight: Level, delay: Delay }

pub fn Projection.size(self) -> Int { @x.count * @y.count }

fn Projection.each_pair(self, layers: [Layer], visit: fn(CellId, CellId)) {
  source = layers[@source]
  target = layers[@target]
  for row in 0..@y.count {
    for column in 0..@x.count {
      visit(
        source.cell_at(@x.source.at(column), @y.source.at(row)),
        target.cell_at(@x.target.at(column), @y.target.at(row)),
      )
    }
  }
}

pub data Connection { target: CellId, weight: Level, delay: Delay }

// The connections that leave a cell are at `starts[cell]..starts[cell + 1]`, shortest delay first.
pub type Network {
  pub readonly layers: List<Layer>,
  layer_by_name: Map<Text, Size>,
  pub readonly starts: List<u32>,
  pub readonly connections: List<Connection>,
  pub readonly longest_delay: Delay,
}

// Groups the connections by their source with a counting sort, which keeps the order of the delays.
pub fn Network.new(take layers: List<Layer>, take projections: List<Projection>) -> Network {
  projections.sort_by_int(projection => projection.delay)
  cells = layers.sum(layer => layer.size())
  var starts = List.filled(cells + 1, u32(0))
  for projection in projections {
    projection.each_pair(layers, (source, _) => { starts[source + 1] += 1 })
  }

  for cell in 0..cells { starts[cell + 1] += starts[cell] }

  var next_free = copy starts
  var connections = List.filled(starts[cells], Connection { target: 0, weight: 0, delay: 1 })
  for projection in projections {
    projection.each_pair(layers, (source, target) => {
      connections[next_free[source]] = Connection {
        target,
        weight: projection.weight,
        delay: projection.delay,
      }

      next_free[source] += 1
    })
  }

  var layer_by_name = Map<Text, Size>()
  for index, layer in layers { layer_by_name[layer.name] = index }

  Network {
    layers,
    layer_by_name,
    starts,
    connections,
    longest_delay: projections.last()?.delay else 1,
  }
}

pub fn Network.cell_count(self) -> Size { @starts.size - 1 }

pub fn Network.find_layer(self, name: Str) -> Size? { @layer_by_name.get(name) }
