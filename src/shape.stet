// A box or a disc that moves over a layer: when it's there, and which cells it covers on a tick.
import ./level { Level, Tick }
import ./network { CellId, Layer, max_cells }
import ./outline { Length, Outline }

type Offset = Int where -max_cells <= it <= max_cells
type Period = Tick where it >= 1

// `at` is the top left corner on the tick `from`. The shape moves by `move` once every `period`
// ticks, and has gone on the tick `until`, if it has one.
pub data Shape {
  line: Int,
  layer: Size,
  outline: Outline,
  at: (Offset, Offset) = (0, 0),
  move: (Offset, Offset) = (0, 0),
  period: Period = 1,
  from: Tick = 0,
  until: Tick? = none,
  weight: Level = 100,
}

// A shape is only played on the ticks `arrives..leaves`, when it's over its layer. Otherwise a long
// stimulus would get slower with each shape that had gone by.
pub data Visit { shape: Shape, arrives: Int, leaves: Int }

pub fn Shape.visit_to(self, layer: Layer) -> Visit {
  // It's played on every tick of its life when the box around it overlaps the layer, and no other.
  claim result.shape == self
  claim every tick: Tick {
    moves = (tick - @from) / @period
    (result.arrives <= tick < result.leaves)
      == (@from <= tick
        and not (@until is some(until) and until <= tick)
        and -@outline.width() < @at.0 + moves * @move.0 < layer.width
        and -@outline.height() < @at.1 + moves * @move.1 < layer.height)
  }

  x = @ticks_inside(@at.0, @move.0, @outline.width(), layer.width)
  y = @ticks_inside(@at.1, @move.1, @outline.height(), layer.height)
  var leaves = min(x.1, y.1)
  if @until is some(until) { leaves = min(leaves, until) }
  Visit { shape: self, arrives: max(max(x.0, y.0), @from), leaves }
}

// One past the last tick.
const end_of_clock = Int(Tick.max_value()) + 1

// The first tick on which the shape overlaps its layer along one axis, and one past the last.
fn Shape.ticks_inside(
  self,
  start: Offset,
  stride: Offset,
  length: Length,
  extent: Length,
) -> (Int, Int) {
  claim every tick in Int(@from)..end_of_clock {
    (result.0 <= tick < result.1) == (-length < start + (tick - @from) / @period * stride < extent)
  }

  if stride == 0 {
    return if -length < start < extent { (@from, end_of_clock) } else { (0, 0) }
  }

  // How far its leading edge starts past the side of the layer that it comes in by.
  lead = if stride > 0 { start + length } else { extent - start }
  moves_in = (1 - lead).ceil_div(stride.abs())
  moves_out = (extent + length - lead).ceil_div(stride.abs())
  (@from + moves_in * @period, @from + moves_out * @period)
}

pub fn Shape.covers(self, tick: Tick, x: Int, y: Int) -> Bool {
  claim result == @is_over(tick, x, y)

  (left, top) = @corner(tick)
  if not (top <= y < top + @outline.height()) { return false }
  (start, end) = @outline.span(y - top)
  left + start <= x < left + end
}

fn Shape.corner(self, tick: Tick) -> (Int, Int) {
  moves = Int((tick - @from) / @period)
  (@at.0 + moves * @move.0, @at.1 + moves * @move.1)
}

// Calls `send` for each cell of its layer that it covers on this tick.
pub fn Shape.send_spikes(self, tick: Tick, layer: Layer, send: fn(CellId, Level)) {
  // It picks all the cells that the shape has moved onto, however far that is, and no others.
  claim before Layer.cell_at(_, x, y) { @is_over(tick, x, y) }
  claim every y in 0..layer.height { @is_row_picked(tick, y, layer.width) }

  // On a tick when it's played, it works out at most two more rows than it picks cells, however
  // many rows miss the layer.
  spec is_played = -@outline.width() < @at.0 + (tick - @from) / @period * @move.0 < layer.width
  claim before Outline.span(_, _) {
    not is_played or Outline.span.calls.size <= Layer.cell_at.calls.size + 1
  }

  (left, top) = @corner(tick)
  (first_row, end_row) = @outline.rows_reaching(-left, layer.width - left)
  for y in max(top + first_row, 0)..min(top + end_row, layer.height) {
    // The rows above are done, including any that the shape doesn't reach.
    invariant every row in 0..y { @is_row_picked(tick, row, layer.width) }
    invariant not is_played or Outline.span.calls.size <= Layer.cell_at.calls.size + 1

    (start, end) = @outline.span(y - top)
    for x in max(left + start, 0)..min(left + end, layer.width) {
      invariant every column in max(left + start, 0)..x { is_picked(column, y) }

      send(layer.cell_at(x, y), @weight)
    }
  }
}

spec fn Shape.is_over(self, tick: Int, x: Int, y: Int) -> Bool {
  moves = (tick - @from) / @period
  (column, row) = (x - @at.0 - moves * @move.0, y - @at.1 - moves * @move.1)
  0 <= row < @outline.height() and @outline.row_has(row, column)
}

spec fn Shape.is_row_picked(self, tick: Int, y: Int, width: Int) -> Bool {
  every x in 0..width { not @is_over(tick, x, y) or is_picked(x, y) }
}

// A claim can't name the calls of `send`, so this names the call that finds each one's cell.
spec fn is_picked(x: Int, y: Int) -> Bool {
  any Layer.cell_at(_, column, row) returned _ { column == x and row == y }
}
