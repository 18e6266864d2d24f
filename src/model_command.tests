// A slow and obvious `neuron run`, for random experiments. It plays shapes to the slow processor,
// and writes each mark of a chart at its own column. It calls none of the emulator's code.
import random { Rng }
import ./model { Design, Expected, Model, Place, Probing, Sent, Store, any_design, any_level }

type Bar {
  corner: Place,
  size: (Int, Int),
  move: (Int, Int),
  period: Int,
  from: Int,
  until: Int,
  weight: Int,
}

// `shown` has the layers that --show names.
pub type Experiment {
  pub design: Design,
  bars: List<Bar>,
  stores: List<Store> = [],
  ticks: Int,
  budget: Int,
  shown: List<Int>,
  probing: Probing = Probing {},
  probe_from: Int? = none,
  probe_until: Int? = none,
}

pub fn any_experiment(edit rng: Rng) -> Experiment {
  design = any_design(edit rng, [1, 1, 2, 7, 61])
  layers = design.grids.size
  ticks = 1 + rng.below(140)
  Experiment {
    design,
    bars: List.filled_by(6, _ => any_bar(edit rng, layers, ticks)),
    ticks,
    budget: 1 + rng.below(60),
    shown: List.filled_by(
      if rng.chance(0.3) { 0 } else { 1 + rng.below(6) },
      _ => rng.below(layers),
    ),
  }
}

// The same cell may be named twice, and the window may reach past the run.
pub fn Experiment.with_any_probes(self, edit rng: Rng) -> Experiment {
  cells = List.filled_by(1 + rng.below(8), _ => rng.below(@design.places.size))
  from: Int? = if rng.chance(0.5) { rng.below(@ticks + 3) } else { none }
  Experiment {
    ..self,
    probing: Probing { cells, has_steps: rng.chance(0.7) },
    probe_from: from,
    probe_until: if rng.chance(0.5) { (from else 0) + 1 + rng.below(@ticks) } else { none },
  }
}

// Each burst sets a register on a few ticks in a row, often to a value that it already has. Most
// are for probed cells, and some come after the run's end.
pub fn Experiment.with_any_sets(self, edit rng: Rng) -> Experiment {
  var stores = List<Store>(), taken = Set<(Int, Int, Int)>()
  for _ in 0..1 + rng.below(20) {
    cell = if rng.chance(0.7) and rng.choice(@probing.cells) is some(probed) {
      probed
    } else {
      rng.below(@design.places.size)
    }

    first = if rng.chance(0.2) { @probe_from else 0 } else { rng.below(@ticks + 2) }
    (register, value) = (rng.below(4), any_level(edit rng))
    for tick in first..=first + rng.below(3) {
      if taken.add((tick, cell, register)) { stores.push(Store { tick, cell, register, value }) }
    }
  }

  Experiment { ..self, stores }.with_sets_shuffled(edit rng)
}

pub fn Experiment.with_sets_shuffled(self, edit rng: Rng) -> Experiment {
  var stores = @stores
  rng.shuffle(edit stores)
  Experiment { ..self, stores }
}

// This many `set` lines are at the top of the file, and the rest are at the bottom.
fn Experiment.sets_above(self) -> Int { @stores.size / 2 }

fn any_bar(edit rng: Rng, layers: Int, ticks: Int) -> Bar {
  from = rng.below(ticks)
  Bar {
    corner: Place { layer: rng.below(layers), x: rng.below(4) - 1, y: rng.below(4) - 1 },
    size: (1 + rng.below(4), 1 + rng.below(4)),
    move: (rng.below(3) - 1, rng.below(3) - 1),
    period: 1 + rng.below(9),
    from,
    until: from + 1 + rng.below(ticks),
    weight: any_level(edit rng),
  }
}

pub fn Experiment.stimulus_text(self) -> Text {
  sets = @stores.map(store => store.source_text(@design))
  var text = "{sets[..@sets_above()].join("")}ticks {@ticks}\n"
  for bar in @bars {
    text.add("box n{bar.corner.layer} {bar.size.0}x{bar.size.1} at {bar.corner.x},{bar.corner.y}")
    text.add(" move {bar.move.0},{bar.move.1} every {bar.period}")
    text.add(" from {bar.from} until {bar.until} weight {bar.weight}\n")
  }

  text + sets[@sets_above()..].join("")
}

pub fn Experiment.options(self) -> Text {
  var options = "--budget {@budget}{@shown.map(layer => " --show n{layer}").join("")}"
  for cell in @probing.cells { options.add(" --probe {@design.places[cell].name()}") }
  if @probing.has_steps { options.add(" --steps") }
  if @probe_from is some(tick) { options.add(" --probe-from {tick}") }
  if @probe_until is some(tick) { options.add(" --probe-until {tick}") }
  options
}

fn Bar.covers(self, place: Place, tick: Int) -> Bool {
  moves = (tick - @from) / @period
  place.layer == @corner.layer
    and @from <= tick < @until
    and 0 <= place.x - @corner.x - moves * @move.0 < @size.0
    and 0 <= place.y - @corner.y - moves * @move.1 < @size.1
}

fn Experiment.play(self) -> List<Expected> {
  var slow = Model(@design), ticks = List<Expected>()
  slow.stores = @stores
  for tick in 0..@ticks {
    for cell, place in @design.places {
      for index, bar in @bars {
        if bar.covers(place, tick) {
          slow.spikes.push(Sent {
            due: tick,
            cell,
            weight: bar.weight,
            origin: :stimulus(@sets_above() + index + 2),
          })
        }
      }
    }

    ticks.push(slow.run_tick(@design, tick, @probing))
  }

  ticks
}

pub fn Experiment.output(self, style: Str) -> Text { @deliveries(style).join("") }

// The output, cut after each page that has an overloaded tick. The last piece has the totals.
pub fn Experiment.deliveries(self, style: Str) -> List<Text> {
  ticks = @play()
  page_size = match style {
    "raster" => 60
    "frames" => 88 / @frame_width(@ticks - 1)
    else => 1
  }

  var lines = List<Text>(), deliveries = List<Text>()
  for first in 0..@ticks by page_size {
    page = ticks[first..].first_items(page_size)
    if style == "raster" { lines.append(@raster(page, first)) }
    if style == "frames" { lines.append(@frames(page, first)) }
    entries = @entries(page, first)
    lines.append(entries)
    if style != "off" and not entries.is_empty() { lines.push("") }
    for index, tick in page {
      if tick.instructions > @budget {
        lines.push(
          "tick {first + index} overloaded: {tick.instructions} instructions, budget {@budget}"
        )
      }
    }

    if style != "off" and lines.last() != "" { lines.push("") }
    if page.any(tick => tick.instructions > @budget) {
      deliveries.push(joined(lines))
      lines.clear()
    }
  }

  deliveries.push(joined(lines + @totals(ticks)))
  deliveries
}

fn Experiment.entries(self, page: [Expected], first: Int) -> List<Text> {
  var lines = List<Text>()
  for index, tick in page {
    if not ((@probe_from else 0) <= first + index < (@probe_until else @ticks)) { continue }
    for position, cell in @probing.cells {
      if @probing.cells[..position].has(cell) { continue }
      if tick.entries.get(cell) is some(entry) { lines.extend(entry) }
    }
  }

  lines
}

fn joined(lines: [Text]) -> Text { lines.map(line => "{line}\n").join("") }

fn Experiment.layers(self) -> List<Int> {
  if @shown.is_empty() { List.filled_by(@design.grids.size, layer => layer) } else { @shown }
}

fn put(edit line: Text, column: Int, mark: Str) { line = line.pad_end(column) + mark }

// Every cell's name here is shorter than the word "overloaded", so that sets the margin.
fn Experiment.raster(self, page: [Expected], first: Int) -> List<Text> {
  margin = "overloaded  ".size
  var ruler = "tick", overloads = "overloaded"
  for index, tick in page {
    if index % 10 == 0 { put(edit ruler, margin + index, "{first + index}") }
    if tick.instructions > @budget { put(edit overloads, margin + index, "!") }
  }

  var lines: List<Text> = [ruler]
  for layer in @layers() {
    for cell, place in @design.places {
      if place.layer != layer { continue }
      var row = "n{layer}[{place.x},{place.y}]"
      for index, tick in page {
        put(edit row, margin + index, if tick.fired.has(cell) { "|" } else { "." })
      }

      if row.contains("|") { lines.push(row) }
    }
  }

  if overloads.contains("!") { lines.push(overloads) }
  lines.push("")
  lines
}

fn Experiment.frame_width(self, last_tick: Int) -> Int {
  widest = @layers().map(layer => @design.grids[layer].width).max() else 0
  max(widest, "{last_tick}!".size) + 2
}

fn Experiment.frames(self, page: [Expected], first: Int) -> List<Text> {
  margin = "tick  ".size
  width = @frame_width(first + page.size - 1)
  var titles = "tick"
  for index, tick in page {
    put(edit titles, margin + index * width, "{first + index}")
    if tick.instructions > @budget { titles.add("!") }
  }

  var lines: List<Text> = [titles]
  for layer in @layers() {
    var rows = List<Text>.filled(@design.grids[layer].height, "")
    rows[0] = "n{layer}"
    for index, tick in page {
      for cell, place in @design.places {
        if place.layer != layer { continue }
        mark = if tick.fired.has(cell) { "#" } else { "." }
        put(edit rows[place.y], margin + index * width + place.x, mark)
      }
    }

    lines.append(rows)
    lines.push("")
  }

  lines
}

fn Experiment.totals(self, ticks: [Expected]) -> List<Text> {
  var lines = List<Text>()
  for layer in 0..@design.grids.size {
    spikes = ticks.sum(tick => tick.fired.count(cell => @design.places[cell].layer == layer))
    lines.push("n{layer}: {spikes.with_noun("spike")}")
  }

  runs = ticks.sum(tick => tick.ran.size).with_noun("cell run")
  counts = ticks.map(tick => tick.instructions)
  overloaded = counts.count(count => count > @budget).with_noun("tick")
  peak = (counts.max() else 0).with_noun("instruction")
  lines.push("{@ticks.with_noun("tick")}, {runs}, {counts.sum().with_noun("instruction")}")
  lines.push("{overloaded} overloaded: the busiest ran {peak}, budget {@budget}")
  lines
}
