import ./assembler { assemble }
import ./stimulus { read_stimulus }
import ./wiring { read_network }

const programs = "program relay\nfire\nend\nprogram hold\nleak v 40\nadd v in\nend"

fn entries_of(network_text: Str, stimulus_text: Str, cells: [CellId]) -> List<Entry> {
  network = read_network(network_text, assemble(programs))
  var stimulus = read_stimulus(stimulus_text, network)
  var processor = Processor(network), probes = Probes(network, cells, Settings {})
  for tick in 0..stimulus.ticks {
    stimulus.play(tick, network.layers, (cell, weight) => processor.stimulate(cell, weight))
    probes.watch(processor, stimulus)
    _ = processor.step()
  }

  probes.take_entries()
}

test "a cell has entries when it runs, and for as long as it then decays" {
  stimulus = "ticks 12\nbox n 1x1 from 1 until 2\nbox n 1x1 from 8 until 9 weight -50"
  entries = entries_of("layer n 1x1 hold", stimulus, [0])
  expect entries.map(entry => (Int(entry.tick), Int(entry.registers[0]), entry.run is not none))
    == [
      (1, 100, true),
      (2, 60, false),
      (3, 20, false),
      (4, 0, false),
      (8, -50, true),
      (9, -10, false),
      (10, 0, false),
    ]
}

test "cells keep the order in which they were first named" {
  entries = entries_of("layer n 3x1 relay", "ticks 2\nbox n 3x1", [2, 0, 2, 1, 0])
  expect entries.map(entry => entry.cell) == [2, 0, 1, 2, 0, 1]
}

test "a spike is traced to its sender, after the longest delay" {
  network = "layer eye 3x2 relay\nlayer out 1x1 relay\neye[x,y] out[0,0] -7 65535"
  stimulus = "ticks 65540\nbox eye 1x1 at 1,1 from 2 until 3\nbox out 1x1 from 65537 until 65538"
  run = CellRun {
    touches: [Touch { line: 3, weight: 100 }],
    spikes: [CellSpike { sender: 4, sent: 2, weight: -7 }],
    input: 93,
    steps: [],
    fired: true,
  }

  expect entries_of(network, stimulus, [6])
    == [Entry { cell: 6, tick: 65_537, registers: [0; 4], run }]
}
