// The cells, and the connections between them, laid out as the processor reads them.
part proofs/network

import ./level { Level }
import ./program { Program }

// The processor's memory has room for this many of each.
pub const max_cells = 1 << 22
pub const max_connections = 1 << 26

// Cells are numbered through all the layers, a row at a time.
pub type CellId = u32

// A spike can't arrive on the tick that sent it, or the order in which cells ran would matter.
pub type Delay = u16 where it >= 1

// A grid of cells that run the same program.
pub data Layer { name: Text, first: CellId, width: Int, height: Int, program: Program }
  where 1 <= width <= max_cells and 1 <= height <= max_cells and first + width * height <= max_cells

pub fn Layer.size(self) -> Size { @width * @height }

pub fn Layer.has(self, cell: CellId) -> Bool { @first <= cell < @first + @size() }

pub fn Layer.cell_at(self, x: Int, y: Int) -> CellId {
  require 0 <= x < @width, 0 <= y < @height

  CellId(Int(@first) + y * @width + x)
}

// A cell's x and y.
pub fn Layer.place_of(self, cell: CellId) -> (Int, Int) {
  require @has(cell)

  ((cell - @first) % @width, (cell - @first) / @width)
}

// The values that one coordinate takes in a row of the table. `stride` is 0 if it's fixed.
pub data Series { start: Int, stride: Int }

pub fn Series.at(self, index: Int) -> Int { @start + @stride * index }

// The pairs of columns, or of rows, that a row of the table connects.
pub data Axis { count: Size, source: Series, target: Series }

// One row of the table, which may stand for many connections. `source` and `target` are layers.
pub data Projection { source: Size, target: Size, x: Axis, y: Axis, weight: Level, delay: Delay }

pub fn Projection.size(self) -> Int { @x.count * @y.count }

// `visited` lets a caller's invariant say which connections it has been given so far.
fn Projection.each_pair(
  self,
  layers: [Layer],
  edit visited: ProofOnly<List<Link>>,
  visit: fn(CellId, CellId),
) {
  source = layers[@source]
  target = layers[@target]
  spec earlier: List<Link> = visited
  for row in 0..@y.count {
    invariant visited
      == earlier + range_list(0, row).flat_map(each => @row_links(layers, each, @x.count))

    spec above: List<Link> = visited
    for column in 0..@x.count {
      invariant visited == above + @row_links(layers, row, column)

      visit(
        source.cell_at(@x.source.at(column), @y.source.at(row)),
        target.cell_at(@x.target.at(column), @y.target.at(row)),
      )
      visited = proof_only(visited + [@link(layers, row, column)])
    }
  }
}

// One of the connections that a row of the table stands for.
pub spec data Link { source: Int, target: Int, weight: Level, delay: Delay }

pub spec fn Projection.links(self, layers: [Layer]) -> [Link] {
  claim every link in result { link.delay == @delay }

  range_list(0, @y.count).flat_map(row => @row_links(layers, row, @x.count))
}

spec fn Projection.row_links(self, layers: [Layer], row: Int, columns: Int) -> [Link] {
  range_list(0, columns).map(column => @link(layers, row, column))
}

spec fn Projection.link(self, layers: [Layer], row: Int, column: Int) -> Link {
  Link {
    source: cell_number(layers, @source, @x.source, @y.source, row, column),
    target: cell_number(layers, @target, @x.target, @y.target, row, column),
    weight: @weight,
    delay: @delay,
  }
}

spec fn cell_number(
  layers: [Layer],
  index: Int,
  x: Series,
  y: Series,
  row: Int,
  column: Int,
) -> Int {
  layer = layers.get(index) else return -1
  layer.first + (y.start + y.stride * row) * layer.width + x.start + x.stride * column
}

pub spec fn links_of(layers: [Layer], projections: [Projection]) -> [Link] {
  projections.flat_map(projection => projection.links(layers))
}

pub spec fn leaving(links: [Link], cell: Int) -> [Link] {
  links.filter(link => link.source == cell)
}

pub data Connection { target: CellId, weight: Level, delay: Delay }

spec fn Connection.from(self, source: Int) -> Link {
  Link { source, target: @target, weight: @weight, delay: @delay }
}

// The connections that leave a cell are at `starts[cell]..starts[cell + 1]`, shortest delay first.
pub type Network {
  pub readonly layers: List<Layer>,
  layer_by_name: Map<Text, Size>,
  pub readonly starts: List<u32>,
  pub readonly connections: List<Connection>,
  pub readonly longest_delay: Delay,
}
  claim @starts.size >= 1 and @starts[0] == 0 and @starts[@starts.size - 1] == @connections.size
  claim @starts.size == @layers.sum(layer => layer.size()) + 1
  claim every name, index in @layer_by_name { index < @layers.size and @layers[index].name == name }
  claim is_rising(@starts)
  claim every cell in 0..@starts.size - 1 {
    every later in Int(@starts[cell])..@starts[cell + 1] {
      every earlier in Int(@starts[cell])..later {
        @connections[earlier].delay <= @connections[later].delay
      }
    }
  }
  claim every connection in @connections { connection.delay <= @longest_delay }

// Groups the connections by their source with a counting sort, which keeps the order of the delays.
pub fn Network.new(take layers: List<Layer>, take projections: List<Projection>) -> Network {
  // Each cell gets all the connections that the table's rows give it, and no others.
  claim every cell in 0..result.cell_count() {
    is_permutation(result.links_from(cell), leaving(links_of(old layers, old projections), cell))
  }

  projections.sort_by_int(projection => projection.delay)
  starts = find_starts(layers, projections)
  connections = place_connections(layers, projections, starts)
  proof same_rows_same_links(layers, projections, old projections)
  spec links = links_of(layers, projections)
  prove every cell in 0..starts.size - 1 { is_by_delay(leaving(links, cell)) } by {
    delays_stay_sorted(layers, projections, cell)
  }

  prove every cell in 0..starts.size - 1 {
    connections[starts[cell]..starts[cell + 1]].map(connection => connection.from(cell))
      == leaving(links, cell)
  }

  prove every index in 0..connections.size {
    connections[index].delay <= (projections.last()?.delay else 1)
  } by {
    delays_stay_sorted(layers, projections, owner(starts, index))
  }

  var layer_by_name = Map<Text, Size>()
  for index, layer in layers { layer_by_name[layer.name] = index }

  Network {
    layers,
    layer_by_name,
    starts,
    connections,
    longest_delay: projections.last()?.delay else 1,
  }
}

fn find_starts(layers: [Layer], projections: [Projection]) -> List<u32> {
  claim result.size == layers.sum(layer => layer.size()) + 1
  claim makes_room(result, links_of(layers, projections)) and is_rising(result)

  cells = layers.sum(layer => layer.size())
  var starts = List.filled(cells + 1, u32(0))
  var seen: ProofOnly<List<Link>> = proof_only([])
  for done, projection in projections {
    invariant seen == links_of(layers, projections[..done])
    invariant starts[0] == 0
      and every cell in 0..cells { starts[cell + 1] == leaving(seen, cell).size }

    projection.each_pair(layers, edit seen, (source, _) => {
      invariant starts[0] == 0
        and every cell in 0..cells { starts[cell + 1] == leaving(seen, cell).size }

      starts[source + 1] += 1
    })
  }

  for cell in 0..cells {
    invariant starts[0] == 0
    invariant every each in 0..cells {
      starts[each + 1] == leaving(seen, each).size + if each < cell { starts[each] } else { 0 }
    }

    starts[cell + 1] += starts[cell]
  }

  starts
}

fn place_connections(
  layers: [Layer],
  projections: [Projection],
  starts: [u32],
) -> List<Connection> {
  proved require makes_room(starts, links_of(layers, projections)), is_rising(starts)
  claim starts.last() is some(end) and end == result.size
  claim holds(result, starts, links_of(layers, projections))

  var seen: ProofOnly<List<Link>> = proof_only([])
  var next_free = copy starts
  var connections =
    List.filled(starts[starts.size - 1], Connection { target: 0, weight: 0, delay: 1 })
  for done, projection in projections {
    invariant seen == links_of(layers, projections[..done])
    invariant is_placed(connections, starts, next_free, seen)

    projection.each_pair(layers, edit seen, (source, target) => {
      invariant is_placed(connections, starts, next_free, seen)

      connections[next_free[source]] = Connection {
        target,
        weight: projection.weight,
        delay: projection.delay,
      }

      next_free[source] += 1
    })
  }

  connections
}

pub fn Network.cell_count(self) -> Size { @starts.size - 1 }

pub fn Network.layer_named(self, name: Str) -> Size? { @layer_by_name.get(name) }

// The position of the layer that a cell is in.
pub fn Network.layer_of(self, cell: CellId) -> Size {
  @layers.partition_point(layer => layer.first <= cell) - 1
}

// The cell that the connection at this index leaves.
pub fn Network.sender(self, index: Size) -> CellId {
  require index < @connections.size
  claim result == @source_of(index)

  CellId(@starts.partition_point(start => start <= index) - 1)
}

pub spec fn Network.links_from(self, cell: Int) -> [Link] {
  require 0 <= cell < @starts.size - 1

  @connections[@starts[cell]..@starts[cell + 1]].map(connection => connection.from(cell))
}

// The cell that the connection at this index leaves.
pub spec fn Network.source_of(self, index: Int) -> Int {
  opaque

  claim if 0 <= index < @connections.size {
    0 <= result < @starts.size - 1 and @starts[result] <= index < @starts[result + 1]
  }

  owner(@starts, index)
}

spec fn owner(starts: [u32], index: Int) -> Int {
  (starts.find_where(start => start > index) else 0) - 1
}

pub spec fn is_rising(starts: [u32]) -> Bool {
  every later in 0..starts.size {
    every earlier in 0..=later { starts[earlier] <= starts[later] }
  }
}
