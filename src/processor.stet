// Runs a network a tick at a time. It only touches the spikes that are due and the cells they
// reach. The probes' view of it is in preview.stet.
part preview, proofs/processor

import ./decay { Decayer }
import ./inbox { Inbox }
import ./instruction { Instruction, KeptRegister }
import ./level { Level, Tick }
import ./network { CellId, Network }
import ./program { Registers, Step, Trace, are_steps_of }
import ./semantics { Run, decayed, one_more_tick, run_of, turns_of }
import ./traffic { Due, Taps, Traffic, are_due, due_adds_up, is_any_due, total_due }

// `as_of` is the last tick on which the cell ran or was set. Its registers are as that left them.
type Cell { registers: Registers = [0; 4], as_of: Tick = 0, layer: u32 }

pub type Processor {
  pub readonly network: read Network,
  cells: List<Cell>,
  traffic: Traffic,
  inbox: Inbox,
  // All four registers of each cell that's being set, as the next tick will start with them.
  staged: Map<CellId, Registers> = Map(),
  decayer: Decayer,
  pub readonly now: Tick = 0,            // The next tick to run.
  pub readonly spike_counts: List<Int>,  // How many spikes each layer has fired.
}
  claim identical(@traffic.network, @network)
  claim @cells.size == @inbox.sums.size
  claim every cell in @cells { cell.as_of <= @now }
  claim every id, _ in @staged { id < @cells.size }

spec fn is_in_layer(network: Network, id: Int, index: Int) -> Bool {
  layer = network.layers.get(index) else return false
  0 <= id - network.layers[..index].sum(each => each.size()) < layer.size()
}

spec fn Cell.code(self, network: Network) -> [Instruction] {
  layer = network.layers.get(@layer) else return []
  layer.program.code
}

// What the registers have decayed to by this tick.
spec fn Cell.registers_at(self, network: Network, tick: Int) -> Registers {
  decayed(@code(network), @registers, tick - @as_of)
}

// Works that out. The tick can't be before the cell last ran or was set.
fn Cell.faded(self, network: Network, tick: Tick, edit decayer: Decayer) -> Registers {
  claim result == @registers_at(network, tick)

  network.layers[@layer].program.faded(@registers, tick - @as_of, edit decayer)
}

spec fn Cell.run_at(self, network: Network, tick: Int, input: Int) -> Run {
  opaque
  run_of(@code(network), @registers_at(network, tick), input)
}

// What a cell's registers hold on the next tick, before any program runs.
pub spec fn Processor.starting_registers(self, id: Int) -> Registers {
  require 0 <= id < @cells.size

  staged_for(@staged, id) else @cells[id].registers_at(@network, @now)
}

spec fn staged_for(staged: Map<CellId, Registers>, id: Int) -> Registers? {
  if 0 <= id <= CellId.max_value() and staged.get(CellId(id)) is some(registers) {
    registers
  } else {
    none
  }
}

spec fn Cell.with_staged(self, staged: Registers?, now: Tick) -> Cell {
  if staged is some(registers) { Cell { ..self, registers, as_of: now } } else { self }
}

// Whether any spike reaches a cell on the next tick, from outside or across a connection.
pub spec fn Processor.wakes(self, id: Int) -> Bool {
  0 <= id < @inbox.sums.size
    and (@inbox.sums[id] is not none or is_any_due(@network, @traffic.history, id))
}

// The exact sum of those spikes.
pub spec fn Processor.input(self, id: Int) -> Int {
  require 0 <= id < @inbox.sums.size

  (@inbox.sums[id] else 0) + total_due(@network, @traffic.history, id)
}

pub spec fn Processor.next_run(self, id: Int) -> Run {
  require 0 <= id < @cells.size
  claim result == run_of(@cells[id].code(@network), @starting_registers(id), @input(id))

  @cells[id].with_staged(staged_for(@staged, id), @now).run_at(@network, @now, @input(id))
}

pub spec fn Processor.next_cost(self, id: Int) -> Int {
  if @wakes(id) { @next_run(id).instructions } else { 0 }
}

// What happened on one tick. `fired` is in no particular order.
pub data Activity { tick: Tick, fired: List<CellId> = [], runs: Int = 0, instructions: Int = 0 }

pub fn Activity.exceeds(self, budget: Int) -> Bool { @instructions > budget }

pub fn Processor.new(network: Network) -> Processor {
  claim result.now == 0 and result.traffic.history.ticks == [[]] and result.staged.size == 0
  claim every id, cell in result.cells { cell.registers == [0; 4] and not result.wakes(id) }

  // Each cell has the program of the layer that it's in.
  claim every id, cell in result.cells { is_in_layer(network, id, cell.layer) }

  var cells = List<Cell>()
  for index, layer in network.layers {
    invariant cells.size == network.layers[..index].sum(each => each.size())

    cells.grow_by(layer.size(), Cell { layer: u32(index) })
  }

  Processor {
    network,
    cells,
    traffic: Traffic(network),
    inbox: Inbox(network.cell_count()),
    decayer: Decayer(),
    spike_counts: List.filled(network.layers.size, 0),
  }
}

// Sends a spike from outside, which arrives on the next tick.
pub fn Processor.stimulate(edit self, cell: CellId, weight: Level) {
  // It only adds to that cell's exact sum, so the order of these calls can't matter.
  claim @wakes(cell) and @input(cell) == (old self).input(cell) + weight
  claim every other in 0..@cells.size {
    other == cell
      or (@wakes(other) == (old self).wakes(other) and @input(other) == (old self).input(other))
  }

  claim @cells == old @cells and @now == old @now and identical(@traffic, old @traffic)
  claim identical(@staged, old @staged)

  @inbox.add(cell, weight)
}

// Gives a register the value that it has on the next tick, after that tick's decay.
pub fn Processor.set(edit self, id: CellId, register: KeptRegister, value: Level) {
  require id < @cells.size

  // It changes just that register, so the order of the calls for different ones can't matter.
  claim every other in 0..@cells.size {
    every index in 0..4 {
      @starting_registers(other)[index]
        == if other == id and index == Int(register) {
          value
        } else {
          (old self).starting_registers(other)[index]
        }
    }
  }

  // It isn't a spike, so it makes no cell run, and a cell that's quiet still costs nothing.
  claim every other in 0..@cells.size {
    @wakes(other) == (old self).wakes(other) and @input(other) == (old self).input(other)
  }

  claim @cells == old @cells and @now == old @now and identical(@traffic, old @traffic)

  faded = @cells[id].faded(@network, @now, edit @decayer)
  edit registers = @staged.get_or_insert(id, faded)
  registers[Int(register)] = value
}

pub fn Processor.run_tick(edit self) -> Activity {
  spec start = old self
  claim result.tick == start.now and @now == start.now + 1

  // A cell that any spike reaches runs once, on the sum of them all, so their order can't matter.
  // No other cell is touched, except to store what it was set to.
  claim @cells.size == start.cells.size
  claim every id, cell in start.cells {
    @cells[id]
      == if start.wakes(id) {
        Cell { ..cell, registers: start.next_run(id).kept(), as_of: start.now }
      } else {
        cell.with_staged(staged_for(start.staged, id), start.now)
      }
  }

  // It's as if every cell then decayed by one tick, whether or not it ran.
  claim every id, cell in start.cells {
    held = if start.wakes(id) { start.next_run(id).kept() } else { start.starting_registers(id) }
    @cells[id].registers_at(@network, @now) == decayed(cell.code(@network), held, 1)
  } by {
    // A quiet cell's spell has grown by a tick, which is the same as decaying it once more.
    one_more_tick(cell.code(@network), cell.registers, start.now - cell.as_of)
  }

  // The cells that fire are listed once each.
  claim every id: CellId {
    result.fired.count_of(id) == Int(start.wakes(id) and start.next_run(id).fired)
  }

  // Their spikes set out, and none that has arrived is left for the next tick.
  claim @traffic.history.ticks == [result.fired] + start.traffic.history.ticks
  claim every sum in @inbox.sums { sum is none }

  // Nothing is set a second time.
  claim @staged.size == 0

  // The count is of just the instructions that ran, and a quiet cell adds nothing to it.
  claim result.instructions == range_list(0, start.cells.size).sum(id => start.next_cost(id))
  claim result.runs == range_list(0, start.cells.size).count(id => start.wakes(id))

  if not @staged.is_empty() { @store_staged() }

  @traffic.advance(edit @inbox)
  prove every id in 0..@cells.size {
    pending_cost(@cells, @inbox.sums, @network, @now, id) == start.next_cost(id)
  }

  activity = @run_awake_cells()
  for id in activity.fired { @traffic.fire(id) }

  @now += 1
  activity
}

fn Processor.store_staged(edit self) {
  claim @staged.size == 0 and @cells.size == old @cells.size
  claim every id, cell in old @cells {
    @cells[id] == cell.with_staged(staged_for(old @staged, id), @now)
  }

  for id, registers in @staged { @cells[id] = Cell { ..@cells[id], registers, as_of: @now } }
  @staged = Map()
}

fn Processor.run_awake_cells(edit self) -> Activity {
  spec cells = old @cells
  spec sums = old @inbox.sums
  claim result.tick == @now and @cells.size == cells.size
  claim every sum in @inbox.sums { sum is none }
  claim every id in result.fired { id < cells.size }
  claim every id in 0..cells.size {
    has_run(@cells[id], cells[id], sums[id], result.fired.count(each => each == id), @network, @now)
  }

  claim result.runs == sums.count(sum => sum is not none)
  claim result.instructions == all_pending_cost(cells, sums, @network, @now)

  var activity = Activity { tick: @now }
  spec var pending = sums
  while @inbox.pop() is some((id, input)) {
    invariant pending == @inbox.sums
    invariant activity.runs + pending.count(sum => sum is not none)
      == sums.count(sum => sum is not none)
    invariant @inbox.sums.size == cells.size and @cells.size == cells.size
    invariant every each in activity.fired { each < cells.size }
    invariant every each in 0..cells.size {
      @inbox.sums[each] is none or @inbox.sums[each] == sums[each]
    }

    invariant every each in 0..cells.size {
      has_run(
        @cells[each],
        cells[each],
        if @inbox.sums[each] is none { sums[each] } else { none },
        activity.fired.count(fired => fired == each),
        @network,
        @now,
      )
    }

    invariant activity.instructions + all_pending_cost(cells, @inbox.sums, @network, @now)
      == all_pending_cost(cells, sums, @network, @now)

    proof one_less_pending(cells, pending, @network, @now, id)
    spec pending = @inbox.sums

    edit cell = @cells[id]
    program = @network.layers[cell.layer].program
    outcome = program.run(edit cell.registers, input, @now - cell.as_of, edit @decayer)
    cell.as_of = @now
    activity.runs += 1
    activity.instructions += outcome.instructions
    if outcome.fired {
      activity.fired.push(id)
      @spike_counts[cell.layer] += 1
    }
  }

  activity
}
