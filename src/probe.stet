// Looks inside a few cells, just before each tick runs. It can only read the processor and the
// stimulus, so it can't change a run.
import ./decay { Decayer }
import ./level { Level, Tick }
import ./network { CellId, Network }
import ./processor { Processor }
import ./program { Registers, Step }
import ./stimulus { Stimulus, Touch }
import ./traffic { Taps }

// What happened to one cell on one tick. `registers` are as the tick left them.
pub data Entry { cell: CellId, tick: Tick, registers: Registers, run: CellRun? }

pub data CellRun {
  touches: List<Touch>,
  spikes: List<CellSpike>,
  input: Int,         // The exact sum of both.
  steps: List<Step>,  // These are left out unless they were asked for.
  fired: Bool,
}

pub data CellSpike { sender: CellId, sent: Tick, weight: Level }

// Once a tick of decay has changed nothing, nor will any other, so the cell is settled until it
// runs or is set.
type Probe { cell: CellId, is_settled: Bool = false }

// Only the ticks `from..until` have entries.
pub data Settings { has_steps: Bool = false, from: Int = 0, until: Int? = none }

fn Settings.includes(self, tick: Tick) -> Bool {
  @from <= tick and not (@until is some(until) and until <= tick)
}

pub type Probes {
  pub readonly network: read Network,
  settings: Settings,
  probes: List<Probe>,
  taps: Taps,
  decayer: Decayer,
  pub readonly entries: List<Entry> = [],  // Those since the last `take_entries`.
}
  claim every probe in @probes { @taps.cover(@network, probe.cell) }

pub spec fn Probes.has(self, cell: CellId) -> Bool { @probes.any(probe => probe.cell == cell) }

pub fn Probes.new(network: Network, cells: [CellId], settings: Settings) -> Probes {
  claim every cell: CellId { result.has(cell) == cells.has(cell) }

  Probes {
    network,
    settings,
    probes: Set.of(cells).keys().map(cell => Probe { cell }),
    taps: Taps(network, cells),
    decayer: Decayer(),
  }
}

spec fn Entry.is_true(self, processor: Processor, settings: Settings) -> Bool {
  @tick == processor.now and match @run {
    some(run) => processor.will_run(@cell, run.input, @registers, run.fired)
      and if settings.has_steps {
        processor.will_take(@cell, run.steps)
      } else {
        run.steps.size == 0
      }
    none => not processor.wakes(@cell)
      and processor.has(@cell)
      and @registers == processor.starting_registers(@cell)
      and @registers != processor.previous_registers(@cell)
  }
}

spec fn is_unchanged(processor: Processor, cell: CellId) -> Bool {
  processor.has(cell) and processor.starting_registers(cell) == processor.previous_registers(cell)
}

// Adds the entries for the processor's next tick, whose stimulus has just been played.
pub fn Probes.watch(edit self, processor: Processor, stimulus: Stimulus) {
  proved require identical(@network, processor.network)

  // Each new entry is true.
  spec earlier = old @entries.size
  claim earlier <= @entries.size and @entries[..earlier] == old @entries
  claim every entry in @entries[earlier..] { entry.is_true(processor, @settings) }
  claim every entry in @entries[earlier..] {
    if entry.run is some(run) {
      any Processor.due_at returned due {
        processor.is_due(due.to(entry.cell), entry.cell)
          and are_spikes_of(run.spikes, @network, due.to(entry.cell), entry.tick)
      }
    }
  }

  // No run inside the window is left out.
  claim every probe in old @probes {
    if @settings.includes(processor.now) and processor.wakes(probe.cell) {
      any entry in @entries[earlier..] { entry.cell == probe.cell }
    }
  }

  // Nor is a tick on which a cell is set, if its registers then differ from the tick before.
  claim every probe in old @probes {
    if @settings.includes(processor.now) and processor.will_set(probe.cell) {
      is_unchanged(processor, probe.cell)
        or any entry in @entries[earlier..] { entry.cell == probe.cell }
    }
  }

  if not @settings.includes(processor.now) { return }

  // An empty tick is so quick that looking each cell up would double its time.
  if processor.is_idle() and @probes.all(probe => probe.is_settled) { return }

  all_due = processor.due_at(@taps)
  for position in 0..@probes.size {
    Probe { cell, is_settled } = @probes[position]
    due = all_due.to(cell)
    if processor.input_of(cell, due) is some(input) {
      @probes[position].is_settled = false
      entry = @run_entry(processor, stimulus, cell, due, input)
      @entries.push(entry)
    } else if not is_settled or processor.will_set(cell) {
      quiet = @quiet_entry(processor, cell)

      // A `set` may have put back just what decay took, and then the next tick takes it again.
      @probes[position].is_settled = quiet is none and not processor.will_set(cell)
      if quiet is some(entry) { @entries.push(entry) }
    }
  }
}

pub fn Probes.take_entries(edit self) -> List<Entry> { replace(edit @entries, []) }

fn Probes.quiet_entry(edit self, processor: Processor, cell: CellId) -> Entry? {
  proved require not processor.wakes(cell)
  claim if result is some(entry) { entry.cell == cell and entry.is_true(processor, @settings) }
  claim (result is none) == is_unchanged(processor, cell)

  registers = try processor.changed_registers(cell, edit @decayer)
  Entry { cell, tick: processor.now, registers, run: none }
}

fn Probes.run_entry(
  edit self,
  processor: Processor,
  stimulus: Stimulus,
  cell: CellId,
  due: [Int],
  input: Int,
) -> Entry {
  proved require identical(@network, processor.network), processor.is_due(due, cell)
  proved require processor.wakes(cell) and input == processor.input(cell)
  claim result.cell == cell and result.is_true(processor, @settings)
  claim result.run is some(run) and are_spikes_of(run.spikes, @network, due, processor.now)

  tick = processor.now
  trace = processor.trace(cell, input, edit @decayer)
  position = @network.layer_of(cell)
  (x, y) = @network.layers[position].place_of(cell)
  run = CellRun {
    touches: stimulus.touches(tick, position, x, y),
    spikes: spikes_across(@network, due, tick),
    input,
    steps: if @settings.has_steps { trace.steps } else { [] },
    fired: trace.fired,
  }

  Entry { cell, tick, registers: trace.kept, run }
}

// There's one for each of the connections in `due`, with its cell, its weight and its delay.
spec fn are_spikes_of(spikes: [CellSpike], network: Network, due: [Int], tick: Int) -> Bool {
  is_permutation(spikes.map(spike => spike.route(tick)), due.map(index => route_of(network, index)))
}

// A sender, a delay and a weight.
spec fn CellSpike.route(self, arrival: Int) -> (Int, Int, Level) {
  (Int(@sender), arrival - @sent, @weight)
}

spec fn route_of(network: Network, index: Int) -> (Int, Int, Level) {
  connection = network.connections.get(index) else return (-1, 0, 0)
  (network.source_of(index), Int(connection.delay), connection.weight)
}

fn spikes_across(network: Network, due: [Int], tick: Tick) -> List<CellSpike> {
  claim are_spikes_of(result, network, due, tick)

  var spikes = due.map(index => {
    connection = network.connections[index]
    CellSpike {
      sender: network.sender(index),
      sent: tick - connection.delay,
      weight: connection.weight,
    }
  })

  spec unsorted = spikes
  prove unsorted.map(spike => spike.route(tick)) == due.map(index => route_of(network, index))

  // Cells are numbered by layer, then y, and then x.
  spikes.sort_by(spike => (spike.sender, spike.sent, spike.weight))
  prove is_permutation(
    spikes.map(spike => spike.route(tick)),
    unsorted.map(spike => spike.route(tick)),
  )
  spikes
}
