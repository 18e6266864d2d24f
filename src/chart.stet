// Draws the spikes of a page of ticks.
import ./names { name_in_layer }
import ./network { CellId, Layer }
import ./processor { Activity }

pub type Style = raster | frames | off

// Whatever depends on all the layers is worked out once, so that a raster's page does no work for
// the quiet ones.
pub type Chart {
  style: Style,
  pub readonly budget: Int,   // For marking the overloaded ticks.
  layers: List<Layer>,        // In the order that they're drawn, perhaps with repeats.
  in_cell_order: List<Size>,  // The positions in `layers`, sorted by their first cells.
  margin: Int,                // The columns for each row's label.
  widest_layer: Int,
}

const raster_ticks = 60
const frame_columns = 88

pub fn Chart.new(style: Style, take layers: List<Layer>, budget: Int) -> Chart {
  var margin = if style == :raster { "overloaded".size } else { "tick".size }, widest_layer = 0
  for layer in layers {
    last_cell = layer.cell_at(layer.width - 1, layer.height - 1)
    label = if style == :raster { name_in_layer(last_cell, layer) } else { layer.name }
    margin = max(margin, label.size)
    widest_layer = max(widest_layer, layer.width)
  }

  var in_cell_order = List.filled_by(layers.size, position => Size(position))
  in_cell_order.sort_by_int(position => layers[position].first)
  Chart { style, budget, layers, in_cell_order, margin, widest_layer }
}

// How many ticks go side by side.
pub fn Chart.page_size(self, ticks: Int) -> Int {
  claim result >= 1

  match @style {
    :raster => raster_ticks
    :frames => max(frame_columns / @frame_width(ticks - 1), 1)
    :off => 1
  }
}

pub fn Chart.draw<E>(self, page: [Activity], write: fn([u8]) fails E) {
  require page.size > 0

  match @style {
    :raster => @draw_raster(page, write)
    :frames => @draw_frames(page, write)
    :off => return
  }

  write("\n")
}

// Ends what's printed under a page's chart, such as its overloads, with a blank line. With no
// chart, the pages run together.
pub inline fn Chart.end_section<E>(self, write: fn([u8]) fails E) {
  if @style != :off { write("\n") }
}

// A spike, in the column of its tick.
type Mark { cell: CellId, column: u8 }

// The keys are positions in `layers`. A layer that didn't fire has no entry.
fn Chart.spikes_by_layer(self, page: [Activity]) -> Map<Size, List<Mark>> {
  var spikes = Map<Size, List<Mark>>()
  for column, activity in page {
    // A layer's spikes tend to come together, so each run of them shares a lookup.
    var rest = activity.fired[..]
    while rest.first() is some(next) {
      positions = @positions_showing(next)
      run = match positions.first() {
        some(position) => rest.find_where(cell => not @layers[position].has(cell)) else rest.size
        none => 1
      }

      for position in positions {
        edit marks = spikes.get_or_insert(position, [])
        for cell in rest[..run] { marks.push(Mark { cell, column: u8(column) }) }
      }

      rest = rest[run..]
    }
  }

  spikes
}

fn Chart.positions_showing(self, cell: CellId) -> [Size] {
  start = @in_cell_order.partition_point(each => @layers[each].first + @layers[each].size() <= cell)
  end = @in_cell_order.partition_point(each => @layers[each].first <= cell)
  @in_cell_order[start..end]
}

// A column for each tick, and a row for each cell that fired on any of them.
fn Chart.draw_raster<E>(self, page: [Activity], write: fn([u8]) fails E) {
  write(@labeled("tick", ruler_for(page)))

  var by_layer = @spikes_by_layer(page)
  for position in by_layer.keys().sorted() {
    edit spikes = by_layer.get(position) else panic("it's one of the map's keys")
    spikes.sort_by_int(spike => spike.cell)
    for row in spikes.chunks_by(spike => spike.cell) {
      var marks = List.filled(page.size, u8('.'))
      for spike in row { marks[spike.column] = '|' }
      write(@labeled(name_in_layer(row[0].cell, @layers[position]), marks.utf8_lossy()))
    }
  }

  if page.any(activity => activity.exceeds(@budget)) {
    marks = page.map(activity => if activity.exceeds(@budget) { "!" } else { " " })
    write(@labeled("overloaded", marks.join("")))
  }
}

fn ruler_for(page: [Activity]) -> Text {
  // A number of ten digits would touch the next.
  spacing = if "{page[page.size - 1].tick}".size < 10 { 10 } else { 20 }
  side_by_side(page.chunks(spacing).map(ticks => "{ticks[0].tick}"), spacing)
}

// A picture of each layer on each tick, like a strip of film.
fn Chart.draw_frames<E>(self, page: [Activity], write: fn([u8]) fails E) {
  width = @frame_width(page[page.size - 1].tick)
  titles = page.map(activity => "{activity.tick}{if activity.exceeds(@budget) { "!" } else { "" }}")
  write(@labeled("tick", side_by_side(titles, width)))

  by_layer = @spikes_by_layer(page)
  for position, layer in @layers {
    if position > 0 { write("\n") }
    var pictures = List.filled(page.size, List.filled(layer.size(), u8('.')))
    if by_layer.get(position) is some(spikes) {
      for spike in spikes { pictures[spike.column][spike.cell - layer.first] = '#' }
    }

    for y in 0..layer.height {
      rows = pictures.map(pixels => pixels[y * layer.width..(y + 1) * layer.width].utf8_lossy())
      write(@labeled(if y == 0 { layer.name } else { "" }, side_by_side(rows, width)))
    }
  }
}

// The columns for one frame: room for the widest layer, or for the longest title, and then a gap.
fn Chart.frame_width(self, last_tick: Int) -> Int { max(@widest_layer, "{last_tick}!".size) + 2 }

// The last part isn't padded, or each row of a narrow layer would cost as much as the widest's.
fn side_by_side(parts: [Text], width: Int) -> Text {
  var line = ""
  for index, part in parts {
    while line.size < index * width { line.push(' ') }
    line.add(part)
  }

  line
}

fn Chart.labeled(self, label: Str, body: Str) -> Text {
  "{label.pad_end(@margin)}  {body.trim_end()}\n"
}
