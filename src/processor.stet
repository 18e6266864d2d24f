// Runs a network a tick at a time. It only touches the spikes that are due and the cells they
// reach.
import ./decay { Decayer }
import ./inbox { Inbox }
import ./level { Level, Tick }
import ./network { CellId, Network }
import ./program { Registers }
import ./traffic { Traffic }

type Cell { registers: Registers = [0; 4], last_run: Tick = 0, layer: u32 }

pub type Processor {
  network: read Network,
  cells: List<Cell>,
  traffic: Traffic,
  inbox: Inbox,
  decayer: Decayer,
  pub readonly now: Tick = 0,
  pub readonly spike_counts: List<Int>,  // How many spikes each layer has fired.
}

// What happened on one tick. `fired` is in no particular order.
pub data Activity { tick: Tick, fired: List<CellId> = [], runs: Int = 0, instructions: Int = 0 }

pub fn Activity.exceeds(self, budget: Int) -> Bool { @instructions > budget }

pub fn Processor.new(network: Network) -> Processor {
  var cells = List<Cell>()
  for index, layer in network.layers { cells.grow_by(layer.size(), Cell { layer: u32(index) }) }
  Processor {
    network,
    cells,
    traffic: Traffic(network),
    inbox: Inbox(network.cell_count()),
    decayer: Decayer(),
    spike_counts: List.filled(network.layers.size, 0),
  }
}

// Sends a spike from outside, which arrives in the next `step`.
pub fn Processor.stimulate(edit self, cell: CellId, weight: Level) { @inbox.add(cell, weight) }

pub fn Processor.step(edit self) -> Activity {
  @traffic.advance(edit @inbox)

  var activity = Activity { tick: @now }
  while @inbox.pop() is some((id, input)) {
    edit cell = @cells[id]
    program = @network.layers[cell.layer].program
    outcome = program.run(edit cell.registers, input, @now - cell.last_run, edit @decayer)
    cell.last_run = @now
    activity.runs += 1
    activity.instructions += outcome.instructions
    if outcome.fired {
      activity.fired.push(id)
      @spike_counts[cell.layer] += 1
    }
  }

  for id in activity.fired { @traffic.fire(id) }

  @now += 1
  activity
}
