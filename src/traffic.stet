// Carries each spike from the cell that fired it, across that cell's connections.
part proofs/traffic

import ./inbox { Inbox }
import ./network { CellId, Network }
import ./ring { Ring }

// A spike that has yet to cross the connections `next..end`. Those are sorted by delay, so however
// many there are, it takes one place in the ring, and moves on each time that some of them are due.
type Spike { next: u32, end: u32 }

// The cells that fired on each tick, with the current tick first.
pub spec data History { ticks: List<List<CellId>> }

pub spec fn History.times_fired(self, cell: Int, ticks_ago: Int) -> Int {
  fired = @ticks.get(ticks_ago) else return 0
  fired.count(each => each == cell)
}

pub type Traffic {
  pub readonly network: read Network,
  ring: Ring<Spike>,
  pub readonly history: ProofOnly<History>,
}
  claim @history.ticks.size >= 1
  claim all_fit(@ring, @network)
  // Each spike that was fired is waiting just where its age says, and the ring holds no others.
  claim every index in 0..@network.connections.size {
    every ticks: Wait {
      waiting(@ring, ticks, index)
        == if ticks <= gap(@network, index) {
          @history.times_fired(@network.source_of(index), @network.connections[index].delay - ticks)
        } else {
          0
        }
    }
  }

// The rule for delays. These are the spikes that cross a connection on the next tick: one for each
// time that its cell fired, as many ticks before that as the connection's delay.
pub spec fn crossings(network: Network, history: History, index: Int) -> Int {
  connection = network.connections.get(index) else return 0
  history.times_fired(network.source_of(index), connection.delay - 1)
}

// The total weight of those that reach a cell. Nothing here depends on the order of the spikes.
pub spec fn total_due(network: Network, history: History, cell: Int) -> Int {
  range_list(0, network.connections.size)
    .sum(index => crossings(network, history, index) * weight_for(network, index, cell))
}

pub spec fn is_any_due(network: Network, history: History, cell: Int) -> Bool {
  any index in 0..network.connections.size {
    leads_to(network, index, cell) and crossings(network, history, index) > 0
  }
}

spec fn leads_to(network: Network, index: Int, cell: Int) -> Bool {
  0 <= index < network.connections.size and network.connections[index].target == cell
}

spec fn weight_for(network: Network, index: Int, cell: Int) -> Int {
  if leads_to(network, index, cell) { network.connections[index].weight } else { 0 }
}

pub fn Traffic.new(network: Network) -> Traffic {
  claim result.history.ticks == [[]]

  Traffic {
    network,
    ring: Ring(network.longest_delay),
    history: proof_only(History { ticks: [[]] }),
  }
}

pub fn Traffic.fire(edit self, cell: CellId) {
  claim @history.ticks == (old @history).ticks.with_item_at(0, (old @history).ticks[0] + [cell])

  spike = Spike { next: @network.starts[cell], end: @network.starts[cell + 1] }
  spike.send(@network, edit @ring, age: 0)
  @history =
    proof_only(History { ticks: @history.ticks.with_item_at(0, @history.ticks[0] + [cell]) })
}

// Begins a tick, and delivers the spikes that are due on it.
pub fn Traffic.advance(edit self, edit inbox: Inbox) {
  claim @history.ticks == [[]] + (old @history).ticks
  claim inbox.sums.size == old inbox.sums.size
  claim every cell, sum in inbox.sums {
    (sum else 0) == ((old inbox.sums)[cell] else 0) + total_due(@network, old @history, cell)
  }

  claim every cell, sum in inbox.sums {
    (sum is none)
      == ((old inbox.sums)[cell] is none and not is_any_due(@network, old @history, cell))
  }

  var crossed: ProofOnly<List<Int>> = proof_only([])
  due = @ring.advance()
  prove every spike in due { spike.fits(@network) }
  deliver_all(due, @network, edit @ring, edit inbox, edit crossed)
  prove every index in 0..@network.connections.size {
    starting_at(due, group_start(@network, index)) == crossings(@network, @history, index)
  } by {
    prove starting_at(due, group_start(@network, index))
      == waiting(old @ring, 1, group_start(@network, index))
  }

  prove every cell in 0..inbox.sums.size {
    crossed.sum(index => weight_for(@network, index, cell)) == total_due(@network, @history, cell)
      and crossed.any(index => leads_to(@network, index, cell))
        == is_any_due(@network, @history, cell)
  } by {
    order_of_crossings_is_ignored(@network, @history, crossed, cell)
  }

  @history = proof_only(History { ticks: [[]] + @history.ticks })
}

fn deliver_all(
  due: [Spike],
  network: Network,
  edit ring: Ring<Spike>,
  edit inbox: Inbox,
  edit crossed: ProofOnly<List<Int>>,
) {
  proved require crossed.size == 0,
    all_fit(ring, network),
    every spike in due { spike.fits(network) }
  claim all_fit(ring, network)
  claim has_received(inbox.sums, old inbox.sums, network, crossed)
  claim has_crossed(crossed, network, due)
  claim has_moved_on(ring, old ring, network, due)

  for done, spike in due {
    invariant all_fit(ring, network)
    invariant has_received(inbox.sums, old inbox.sums, network, crossed)
    invariant has_crossed(crossed, network, due[..done])
    invariant has_moved_on(ring, old ring, network, due[..done])

    spike.deliver(network, edit ring, edit inbox)
    crossed = proof_only(crossed + group(network, spike.next))
  }
}

// Takes a spike across all the connections whose delay has just run out.
fn Spike.deliver(self, network: Network, edit ring: Ring<Spike>, edit inbox: Inbox) {
  proved require @fits(network), all_fit(ring, network)
  claim all_fit(ring, network)
  claim has_received(inbox.sums, old inbox.sums, network, group(network, @next))
  claim has_moved_on(ring, old ring, network, [self])

  connections = network.connections[..@end]
  age = connections[@next].delay
  var next = @next
  while next < @end and connections[next].delay == age {
    invariant @next <= next <= @end
    invariant has_received(inbox.sums, old inbox.sums, network, range_list(@next, next))

    inbox.add(connections[next].target, connections[next].weight)
    next += 1
  }

  proof group_is_range(network, @next, next)
  Spike { ..self, next }.send(network, edit ring, age)
}

// Puts a spike that was fired `age` ticks ago in the ring, unless it has nowhere left to go.
fn Spike.send(self, network: Network, edit ring: Ring<Spike>, age: u16) {
  proved require all_fit(ring, network)
  proved require if @next < @end {
    @fits(network) and gap(network, @next) == network.connections[@next].delay - age
  }

  claim all_fit(ring, network)
  claim every index in 0..network.connections.size {
    every ticks: Wait {
      waiting(ring, ticks, index)
        == waiting(old ring, ticks, index)
          + Int(index == @next and @next < @end and ticks == gap(network, index))
    }
  }

  if @next < @end { ring.schedule(network.connections[@next].delay - age, self) }
}

// Whether no spike will cross a connection on the next tick.
pub fn Traffic.is_idle(self) -> Bool {
  claim if result {
    every index in 0..@network.connections.size { crossings(@network, @history, index) == 0 }
  }

  @ring.peek().is_empty()
}

// The connections that lead to a few cells. From each connection, `skips` has how far it is to the
// next of those, or as much of the way as fits, so a spike's others needn't be looked at.
pub type Taps { skips: List<u8> }
  claim every index, skip in @skips {
    every later in index..min(index + skip, @skips.size) { @skips[later] > 0 }
  }

pub spec fn Taps.cover(self, network: Network, cell: Int) -> Bool {
  @skips.size == network.connections.size
    and every index, skip in @skips { skip == 0 or not leads_to(network, index, cell) }
}

pub fn Taps.new(network: Network, cells: [CellId]) -> Taps {
  claim every cell in cells { result.cover(network, cell) }

  var is_tapped = List.filled(network.cell_count(), false)
  for cell in cells { is_tapped[cell] = true }

  var skips = List.filled(network.connections.size, u8(0)), skip = 0
  for index, connection in reverse network.connections {
    skip = if is_tapped[connection.target] { 0 } else { min(skip + 1, 255) }
    skips[index] = u8(skip)
  }

  Taps { skips }
}

// The connections that spikes will cross on the next tick, by the cell that they lead to.
pub type Due { by_cell: Map<CellId, List<Int>> = Map() }

pub fn Due.to(self, cell: CellId) -> [Int] {
  if @by_cell.get(cell) is some(indexes) { indexes } else { [] }
}

// Each connection that leads to the cell is listed once for each spike that crosses it.
pub spec fn are_due(indexes: [Int], network: Network, history: History, cell: Int) -> Bool {
  (every index in indexes { leads_to(network, index, cell) })
    and every index in 0..network.connections.size {
      if leads_to(network, index, cell) {
        indexes.count_of(index) == crossings(network, history, index)
      }
    }
}

// It leaves out the cells that aren't tapped.
pub fn Traffic.due_at(self, taps: Taps) -> Due {
  claim every cell: CellId {
    if taps.cover(@network, cell) { are_due(result.to(cell), @network, @history, cell) }
  } by {
    due_spikes_cross(self)
  }

  var due = Due {}
  spikes = @ring.peek()
  for done, spike in spikes {
    invariant has_tapped(due, taps, @network, spikes[..done])

    spike.tap(@network, taps, edit due)
  }

  due
}

fn Spike.tap(self, network: Network, taps: Taps, edit due: Due) {
  proved require @fits(network)
  claim has_gained(due, old due, taps, network, @next, network.connections.size)

  connections = network.connections
  var index = Int(@next) + taps.skips[@next]
  while index < @end and connections[index].delay == connections[@next].delay {
    invariant @next <= index
    invariant has_gained(due, old due, taps, network, @next, index)

    if taps.skips[index] == 0 {
      due.by_cell.get_or_insert(connections[index].target, []).push(index)
    }

    index += max(taps.skips[index], 1)
  }
}
