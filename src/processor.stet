// Runs a network a tick at a time. It only touches the spikes that are due and the cells they
// reach.
import ./decay { Decayer }
import ./inbox { Inbox }
import ./level { Level, Tick }
import ./network { CellId, Network }
import ./program { Registers }
import ./ring { Ring }

type Cell { registers: Registers = [0; 4], last_run: Tick = 0, layer: u32 }

// A spike that has yet to cross the connections `next..end`. Those are sorted by delay, so however
// many there are, it takes one place in the ring, and moves on each time that some of them are due.
type Spike { next: u32, end: u32 }

pub type Processor {
  network: read Network,
  cells: List<Cell>,
  ring: Ring<Spike>,
  inbox: Inbox,
  decayer: Decayer,
  pub readonly now: Tick = 0,
  pub readonly spike_counts: List<Int>,  // How many spikes each layer has fired.
}

// What happened on one tick. `fired` is in no particular order.
pub data Activity { tick: Tick, fired: List<CellId> = [], runs: Int = 0, instructions: Int = 0 }

pub fn Activity.exceeds(self, budget: Int) -> Bool { @instructions > budget }

pub fn Processor.new(network: Network) -> Processor {
  var cells = List<Cell>()
  for index, layer in network.layers { cells.grow_by(layer.size(), Cell { layer: u32(index) }) }
  Processor {
    network,
    cells,
    ring: Ring(network.longest_delay),
    inbox: Inbox(network.cell_count()),
    decayer: Decayer(),
    spike_counts: List.filled(network.layers.size, 0),
  }
}

// Sends a spike from outside, which arrives in the next `step`.
pub fn Processor.stimulate(edit self, cell: CellId, weight: Level) { @inbox.add(cell, weight) }

pub fn Processor.step(edit self) -> Activity {
  for spike in @ring.advance() { @deliver(spike) }

  var activity = Activity { tick: @now }
  while @inbox.pop() is some((id, input)) {
    edit cell = @cells[id]
    program = @network.layers[cell.layer].program
    outcome = program.run(edit cell.registers, input, @now - cell.last_run, edit @decayer)
    cell.last_run = @now
    activity.runs += 1
    activity.instructions += outcome.instructions
    if outcome.fired {
      activity.fired.push(id)
      @spike_counts[cell.layer] += 1
    }
  }

  for id in activity.fired {
    @send(Spike { next: @network.starts[id], end: @network.starts[id + 1] }, age: 0)
  }

  @now += 1
  activity
}

// Takes a spike across all the connections whose delay has just run out.
fn Processor.deliver(edit self, spike: Spike) {
  connections = @network.connections[..spike.end]
  age = connections[spike.next].delay
  var next = spike.next
  while next < spike.end and connections[next].delay == age {
    @inbox.add(connections[next].target, connections[next].weight)
    next += 1
  }

  @send(Spike { ..spike, next }, age)
}

// Puts a spike that was fired `age` ticks ago in the ring, unless it has nowhere left to go.
fn Processor.send(edit self, spike: Spike, age: u16) {
  if spike.next < spike.end {
    @ring.schedule(@network.connections[spike.next].delay - age, spike)
  }
}
