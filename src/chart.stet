// Draws the spikes of a page of ticks.
import ./network { CellId, Layer }
import ./processor { Activity }

pub type Style = raster | frames | off

// `budget` is for marking the overloaded ticks.
pub data Chart { style: Style, layers: List<Layer>, budget: Int }

const raster_ticks = 60
const frame_columns = 88

// How many ticks go side by side.
pub fn Chart.page_size(self, ticks: Int) -> Int {
  claim result >= 1

  match @style {
    :raster => raster_ticks
    :frames => max(frame_columns / @frame_width(ticks - 1), 1)
    :off => 1
  }
}

pub fn Chart.draw<E>(self, page: [Activity], write: fn([u8]) fails E) {
  require page.size > 0

  match @style {
    :raster => @draw_raster(page, write)
    :frames => @draw_frames(page, write)
    :off => return
  }

  write("\n")
}

// A column for each tick, and a row for each cell that fired on any of them.
fn Chart.draw_raster<E>(self, page: [Activity], write: fn([u8]) fails E) {
  var margin = "overloaded".size
  for layer in @layers {
    margin = max(margin, cell_name(layer, layer.size() - 1).size)
  }

  ruler = page.chunks(10).map(ten => "{ten[0].tick}".pad_end(10)).join("")
  write(labeled("tick", margin, ruler))

  spikes = spikes_by_cell(page)
  for layer in @layers {
    start = spikes.partition_point(spike => spike.cell < layer.first)
    end = spikes.partition_point(spike => spike.cell < layer.first + layer.size())
    for row in spikes[start..end].chunks_by(spike => spike.cell) {
      var marks = List.filled(page.size, u8('.'))
      for spike in row { marks[spike.column] = '|' }
      write(labeled(cell_name(layer, row[0].cell - layer.first), margin, marks.utf8_lossy()))
    }
  }

  if page.any(activity => activity.exceeds(@budget)) {
    marks = page.map(activity => if activity.exceeds(@budget) { "!" } else { " " })
    write(labeled("overloaded", margin, marks.join("")))
  }
}

type Mark { cell: CellId, column: u8 }

fn spikes_by_cell(page: [Activity]) -> List<Mark> {
  var spikes = List<Mark>()
  for column, activity in page {
    for cell in activity.fired { spikes.push(Mark { cell, column: u8(column) }) }
  }

  spikes.sort_by_int(spike => spike.cell)
  spikes
}

fn cell_name(layer: Layer, index: Int) -> Text {
  "{layer.name}[{index % layer.width},{index / layer.width}]"
}

// A picture of each layer on each tick, like a strip of film.
fn Chart.draw_frames<E>(self, page: [Activity], write: fn([u8]) fails E) {
  var margin = "tick".size
  for layer in @layers { margin = max(margin, layer.name.size) }

  width = @frame_width(page[page.size - 1].tick)
  titles = page.map(activity => "{activity.tick}{if activity.exceeds(@budget) { "!" } else { "" }}")
  write(labeled("tick", margin, side_by_side(titles, width)))

  for index, layer in @layers {
    if index > 0 { write("\n") }
    pictures = page.map(activity => picture(layer, activity.fired))
    for y in 0..layer.height {
      rows = pictures.map(pixels => pixels[y * layer.width..(y + 1) * layer.width].utf8_lossy())
      write(labeled(if y == 0 { layer.name } else { "" }, margin, side_by_side(rows, width)))
    }
  }
}

// The columns for one frame: room for the widest layer, or for the longest title, and then a gap.
fn Chart.frame_width(self, last_tick: Int) -> Int {
  var width = "{last_tick}!".size
  for layer in @layers { width = max(width, layer.width) }
  width + 2
}

fn picture(layer: Layer, fired: [CellId]) -> List<u8> {
  var pixels = List.filled(layer.size(), u8('.'))
  for cell in fired {
    if layer.first <= cell < layer.first + layer.size() { pixels[cell - layer.first] = '#' }
  }

  pixels
}

fn side_by_side(parts: [Text], width: Int) -> Text {
  parts.map(part => part.pad_end(width)).join("")
}

fn labeled(label: Str, margin: Int, body: Str) -> Text {
  "{label.pad_end(margin)}  {body.trim_end()}\n"
}
