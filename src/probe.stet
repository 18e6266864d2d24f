// Looks inside a few cells, just before each tick runs. It can only read the processor and the
// stimulus, so it can't change a run.
import ./decay { Decayer }
import ./level { Level, Tick }
import ./network { CellId, Network }
import ./processor { Processor }
import ./program { Registers, Step }
import ./stimulus { Stimulus, Touch }
import ./traffic { Taps }

// What happened to one cell on one tick. `registers` are as the tick left them.
pub data Entry { cell: CellId, tick: Tick, registers: Registers, run: CellRun? }

pub data CellRun {
  touches: List<Touch>,
  spikes: List<CellSpike>,
  input: Int,         // The exact sum of both.
  steps: List<Step>,  // These are left out unless they were asked for.
  fired: Bool,
}

pub data CellSpike { sender: CellId, sent: Tick, weight: Level }

// Once a quiet tick has changed nothing, nor will any other, so the cell is settled until it runs.
type Probe { cell: CellId, is_settled: Bool = false }

// Only the ticks `from..until` have entries.
pub data Settings { has_steps: Bool = false, from: Int = 0, until: Int? = none }

fn Settings.includes(self, tick: Tick) -> Bool {
  @from <= tick and not (@until is some(until) and until <= tick)
}

pub type Probes {
  network: read Network,
  settings: Settings,
  probes: List<Probe>,
  taps: Taps,
  decayer: Decayer,
  pub readonly entries: List<Entry> = [],  // Those since the last `take_entries`.
}

pub fn Probes.new(network: Network, cells: [CellId], settings: Settings) -> Probes {
  Probes {
    network,
    settings,
    probes: Set.of(cells).keys().map(cell => Probe { cell }),
    taps: Taps(network, cells),
    decayer: Decayer(),
  }
}

// Adds the entries for the processor's next tick, whose stimulus has just been played.
pub fn Probes.watch(edit self, processor: Processor, stimulus: Stimulus) {
  if not @settings.includes(processor.now) { return }

  // An empty tick is so quick that looking each cell up would double its time.
  if processor.is_idle() and @probes.all(probe => probe.is_settled) { return }

  all_due = processor.due_at(@taps)
  for position in 0..@probes.size {
    Probe { cell, is_settled } = @probes[position]
    due = all_due.to(cell)
    if processor.input_of(cell, due) is some(input) {
      @probes[position].is_settled = false
      entry = @run_entry(processor, stimulus, cell, due, input)
      @entries.push(entry)
    } else if not is_settled {
      match @quiet_entry(processor, cell) {
        some(entry) => @entries.push(entry)
        none => @probes[position].is_settled = true
      }
    }
  }
}

pub fn Probes.take_entries(edit self) -> List<Entry> { replace(edit @entries, []) }

fn Probes.quiet_entry(edit self, processor: Processor, cell: CellId) -> Entry? {
  tick = processor.now
  if tick == 0 { return none }
  registers = processor.faded(cell, tick, edit @decayer)
  if registers == processor.faded(cell, tick - 1, edit @decayer) { return none }
  Entry { cell, tick, registers, run: none }
}

fn Probes.run_entry(
  edit self,
  processor: Processor,
  stimulus: Stimulus,
  cell: CellId,
  due: [Int],
  input: Int,
) -> Entry {
  tick = processor.now
  trace = processor.trace(cell, input, edit @decayer)
  position = @network.layer_of(cell)
  (x, y) = @network.layers[position].place_of(cell)
  run = CellRun {
    touches: stimulus.touches(tick, position, x, y),
    spikes: spikes_across(@network, due, tick),
    input,
    steps: if @settings.has_steps { trace.steps } else { [] },
    fired: trace.fired,
  }

  Entry { cell, tick, registers: trace.kept, run }
}

fn spikes_across(network: Network, due: [Int], tick: Tick) -> List<CellSpike> {
  var spikes = due.map(index => {
    connection = network.connections[index]
    CellSpike {
      sender: network.sender(index),
      sent: tick - connection.delay,
      weight: connection.weight,
    }
  })

  // Cells are numbered by layer, then y, and then x.
  spikes.sort_by(spike => (spike.sender, spike.sent, spike.weight))
  spikes
}
