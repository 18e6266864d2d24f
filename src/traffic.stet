// Carries each spike from the cell that fired it, across that cell's connections.
import ./inbox { Inbox }
import ./network { CellId, Network }
import ./ring { Ring }

// A spike that has yet to cross the connections `next..end`. Those are sorted by delay, so however
// many there are, it takes one place in the ring, and moves on each time that some of them are due.
type Spike { next: u32, end: u32 }

pub type Traffic { network: read Network, ring: Ring<Spike> }

pub fn Traffic.new(network: Network) -> Traffic {
  Traffic { network, ring: Ring(network.longest_delay) }
}

pub fn Traffic.fire(edit self, cell: CellId) {
  Spike { next: @network.starts[cell], end: @network.starts[cell + 1] }.send(
    @network,
    edit @ring,
    age: 0,
  )
}

// Begins a tick, and delivers the spikes that are due on it.
pub fn Traffic.advance(edit self, edit inbox: Inbox) {
  for spike in @ring.advance() { spike.deliver(@network, edit @ring, edit inbox) }
}

// Takes a spike across all the connections whose delay has just run out.
fn Spike.deliver(self, network: Network, edit ring: Ring<Spike>, edit inbox: Inbox) {
  connections = network.connections[..@end]
  age = connections[@next].delay
  var next = @next
  while next < @end and connections[next].delay == age {
    inbox.add(connections[next].target, connections[next].weight)
    next += 1
  }

  Spike { ..self, next }.send(network, edit ring, age)
}

// Puts a spike that was fired `age` ticks ago in the ring, unless it has nowhere left to go.
fn Spike.send(self, network: Network, edit ring: Ring<Spike>, age: u16) {
  if @next < @end { ring.schedule(network.connections[@next].delay - age, self) }
}
