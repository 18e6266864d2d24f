// Lets a probe look at what the next tick will do to a cell, without changing the processor.
part of processor

pub spec fn Processor.is_due(self, due: [Int], id: Int) -> Bool {
  are_due(due, @network, @traffic.history, id)
}

pub spec fn Processor.has(self, id: Int) -> Bool { 0 <= id < @cells.size }

// What the last tick left in a cell's registers. Before the first, they're as they were made.
pub spec fn Processor.previous_registers(self, id: Int) -> Registers {
  require @has(id)

  @cells[id].registers_at(@network, @now - 1)
}

// The next tick runs this cell with that result, and on that exact sum.
pub spec fn Processor.will_run(self, id: Int, input: Int, kept: Registers, fired: Bool) -> Bool {
  @wakes(id)
    and input == @input(id)
    and kept == @next_run(id).kept()
    and fired == @next_run(id).fired
}

// These are the instructions that it runs for this cell, and that it counts.
pub spec fn Processor.will_take(self, id: Int, steps: [Step]) -> Bool {
  if not @wakes(id) { return false }
  code = @cells[id].code(@network)
  turns = turns_of(code, @starting_registers(id), @input(id))
  are_steps_of(steps, code, turns) and steps.size == @next_cost(id)
}

// Whether the next tick sets any of a cell's registers.
pub fn Processor.will_set(self, id: CellId) -> Bool {
  // Probes ask this on every tick, and even an empty Map is slow to search.
  not @staged.is_empty() and @staged.has(id)
}

// Whether no spike at all will arrive, and no register will be set.
pub fn Processor.is_idle(self) -> Bool {
  claim if result {
    every id: CellId { not @wakes(id) and not @will_set(id) }
  }

  @inbox.awake.is_empty() and @traffic.is_idle() and @staged.is_empty()
}

pub fn Processor.due_at(self, taps: Taps) -> Due {
  claim every id: CellId {
    if taps.cover(@network, id) { @is_due(result.to(id), id) }
  }

  @traffic.due_at(taps)
}

// The exact sum of the spikes that reach a cell, if any do. `due` has the connections that bring
// them.
pub fn Processor.input_of(self, id: CellId, due: [Int]) -> Int? {
  proved require @is_due(due, id)
  claim (result is not none) == @wakes(id)
  claim if result is some(sum) { sum == @input(id) }

  proof due_adds_up(due, @network, @traffic.history, id)
  if due.is_empty() { return @inbox.sums[id] }
  (@inbox.sums[id] else 0) + due.sum(index => Int(@network.connections[index].weight))
}

// The registers that the next tick starts a cell with, if decay or a `set` line has changed them.
pub fn Processor.changed_registers(self, id: CellId, edit decayer: Decayer) -> Registers? {
  claim @has(id)
  claim (result is none) == (@starting_registers(id) == @previous_registers(id))
  claim if result is some(registers) { registers == @starting_registers(id) }

  cell = @cells[id]
  starting = @work_out_starting_registers(id, edit decayer)
  previous = if @now == 0 { cell.registers } else { cell.faded(@network, @now - 1, edit decayer) }
  if starting == previous { none } else { starting }
}

pub fn Processor.trace(self, id: CellId, input: Int, edit decayer: Decayer) -> Trace {
  proved require @wakes(id) and input == @input(id)
  claim @will_run(id, input, result.kept, result.fired) and @will_take(id, result.steps)

  starting = @work_out_starting_registers(id, edit decayer)
  @network.layers[@cells[id].layer].program.trace(starting, input)
}

fn Processor.work_out_starting_registers(self, id: CellId, edit decayer: Decayer) -> Registers {
  claim @has(id) and result == @starting_registers(id)

  @staged.get(id) else @cells[id].faded(@network, @now, edit decayer)
}
