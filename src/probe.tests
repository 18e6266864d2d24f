import ./fixtures { network_of }
import ./stimulus_file { read_stimulus }

fn entries_of(network_text: Str, stimulus_text: Str, cells: [CellId]) -> List<Entry> {
  network = network_of(network_text)
  var stimulus = read_stimulus(stimulus_text, network)
  var processor = Processor(network), probes = Probes(network, cells, Settings {})
  for tick in 0..stimulus.ticks {
    stimulus.play(tick, network.layers, (cell, weight) => processor.stimulate(cell, weight))
    probes.watch(processor, stimulus)
    _ = processor.run_tick()
  }

  probes.take_entries()
}

test "a cell has entries when it runs, and for as long as it then decays" {
  stimulus = "ticks 12\nbox n 1x1 from 1 until 2\nbox n 1x1 from 8 until 9 weight -50"
  entries = entries_of("layer n 1x1 drain", stimulus, [0])
  expect entries.map(entry => (Int(entry.tick), Int(entry.registers[0]), entry.run is not none))
    == [
      (1, 100, true),
      (2, 60, false),
      (3, 20, false),
      (4, 0, false),
      (8, -50, true),
      (9, -10, false),
      (10, 0, false),
    ]
}

// The tick and `v` of each entry, for a quiet cell whose `v` is set to these values on these ticks.
fn entries_when_set(values: [(Int, Level)], from: Int = 0) -> List<(Int, Int)> {
  network = network_of("layer n 1x1 drain")
  stimulus = read_stimulus("ticks 12", network)
  var processor = Processor(network), probes = Probes(network, [0], Settings { from })
  for tick in 0..stimulus.ticks {
    for (on, value) in values {
      if on == tick { processor.set(0, :v, value) }
    }

    probes.watch(processor, stimulus)
    _ = processor.run_tick()
  }

  probes.take_entries().map(entry => (Int(entry.tick), Int(entry.registers[0])))
}

test "a cell that's set has entries, on tick 0 or after it has settled" {
  expect entries_when_set([(0, 50), (8, -9)]) == [(0, 50), (1, 10), (2, 0), (8, -9), (9, 0)]
}

test "a set that changes nothing has no entry" { expect entries_when_set([(0, 0), (5, 0)]) == [] }

test "a set that puts back what decay took has no entry, and the decay after it does" {
  expect entries_when_set([(2, 50), (3, 50)]) == [(2, 50), (4, 10), (5, 0)]
}

test "a set on a window's first tick is compared with the tick before" {
  expect entries_when_set([(1, 90), (3, 50)], from: 3) == [(4, 10), (5, 0)]
  expect entries_when_set([(1, 90), (3, 10)], from: 3) == [(3, 10), (4, 0)]
}

test "cells keep the order in which they were first named" {
  entries = entries_of("layer n 3x1 relay", "ticks 2\nbox n 3x1", [2, 0, 2, 1, 0])
  expect entries.map(entry => entry.cell) == [2, 0, 1, 2, 0, 1]
}

test "a spike is traced to its sender, after the longest delay" {
  network = "layer eye 3x2 relay\nlayer out 1x1 relay\neye[x,y] out[0,0] -7 65535"
  stimulus = "ticks 65540\nbox eye 1x1 at 1,1 from 2 until 3\nbox out 1x1 from 65537 until 65538"
  run = CellRun {
    touches: [Touch { line: 3, weight: 100 }],
    spikes: [CellSpike { sender: 4, sent: 2, weight: -7 }],
    input: 93,
    steps: [],
    fired: true,
  }

  expect entries_of(network, stimulus, [6])
    == [Entry { cell: 6, tick: 65_537, registers: [0; 4], run }]
}
