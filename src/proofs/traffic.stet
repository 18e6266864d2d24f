// Why a spike that hops from one delay to the next crosses each connection once, and on time. A
// group is those of a cell's connections that have the same delay, which a spike crosses together.
part of traffic

type Wait = Int where it >= 1

spec fn is_first(network: Network, index: Int) -> Bool {
  require 0 <= index < network.connections.size

  index == network.starts[network.source_of(index)]
}

// How long a spike waits in the ring before this connection. It's 0 unless that begins a group.
spec fn gap(network: Network, index: Int) -> Int {
  require 0 <= index < network.connections.size
  claim 0 <= result <= network.connections[index].delay

  earlier = if is_first(network, index) { 0 } else { Int(network.connections[index - 1].delay) }
  network.connections[index].delay - earlier
}

spec fn group_start(network: Network, index: Int) -> Int {
  require 0 <= index < network.connections.size
  claim 0 <= result <= index and gap(network, result) > 0
  claim network.source_of(result) == network.source_of(index)
  claim network.connections[result].delay == network.connections[index].delay

  if gap(network, index) > 0 { index } else { group_start(network, index - 1) }
}

spec fn group(network: Network, start: Int) -> [Int] {
  opaque

  claim every index in result { 0 <= index < network.connections.size }
  claim every index in 0..network.connections.size {
    result.count_of(index) == Int(group_start(network, index) == start)
  }

  range_list(0, network.connections.size).filter(index => is_in_group(network, index, start))
}

spec fn is_in_group(network: Network, index: Int, start: Int) -> Bool {
  0 <= index < network.connections.size and group_start(network, index) == start
}

proof fn group_is_range(network: Network, start: Int, end: Int) {
  require 0 <= start < end <= network.connections.size
  require every index in start..end { group_start(network, index) == start }
  require end == network.connections.size or gap(network, end) > 0
  claim group(network, start) == range_list(start, end)

  prove every size in 0..=network.connections.size {
    range_list(0, size).filter(index => is_in_group(network, index, start))
      == range_list(start, min(size, end))
  }
}

// It waits at the start of a group, and ends where its cell's connections do.
spec fn Spike.fits(self, network: Network) -> Bool {
  @next < network.connections.size
    and gap(network, @next) > 0
    and @end == network.starts[network.source_of(@next) + 1]
}

spec fn all_fit(ring: Ring<Spike>, network: Network) -> Bool {
  every ticks: Int {
    every spike in ring.due_in(ticks) { spike.fits(network) }
  }
}

spec fn starting_at(spikes: [Spike], index: Int) -> Int {
  spikes.count(spike => spike.next == index)
}

spec fn waiting(ring: Ring<Spike>, ticks: Int, index: Int) -> Int {
  starting_at(ring.due_in(ticks), index)
}

// The sums have gained a spike from each of the connections in `crossed`.
spec fn has_received(sums: [Int?], before: [Int?], network: Network, crossed: [Int]) -> Bool {
  sums.size == before.size and every cell in 0..sums.size {
    (sums[cell] else 0)
        == (before[cell] else 0) + crossed.sum(index => weight_for(network, index, cell))
      and (sums[cell] is none)
        == (before[cell] is none and not crossed.any(index => leads_to(network, index, cell)))
  }
}

// `crossed` lists each connection once for each of the spikes that were waiting for its group.
spec fn has_crossed(crossed: [Int], network: Network, spikes: [Spike]) -> Bool {
  (every index in crossed { 0 <= index < network.connections.size })
    and every index in 0..network.connections.size {
      crossed.count_of(index) == starting_at(spikes, group_start(network, index))
    }
}

// Each of the spikes is now waiting for its cell's next group, if there is one.
spec fn has_moved_on(
  ring: Ring<Spike>,
  before: Ring<Spike>,
  network: Network,
  spikes: [Spike],
) -> Bool {
  every index in 0..network.connections.size {
    every ticks: Wait {
      waiting(ring, ticks, index) - waiting(before, ticks, index)
        == if ticks == gap(network, index) and not is_first(network, index) {
          starting_at(spikes, group_start(network, index - 1))
        } else {
          0
        }
    }
  }
}

proof fn order_of_crossings_is_ignored(
  network: Network,
  history: History,
  crossed: [Int],
  cell: Int,
) {
  require every index in crossed { 0 <= index < network.connections.size }
  require every index in 0..network.connections.size {
    crossed.count_of(index) == crossings(network, history, index)
  }

  claim crossed.sum(index => weight_for(network, index, cell)) == total_due(network, history, cell)
  claim crossed.any(index => leads_to(network, index, cell)) == is_any_due(network, history, cell)

  sum_by_counts(crossed, network.connections.size, index => weight_for(network, index, cell))
}

proof fn sum_by_counts(items: [Int], limit: Int, value: fn(Int) -> Int) {
  require every item in items { 0 <= item < limit }
  claim items.sum(value) == range_list(0, limit).sum(item => items.count_of(item) * value(item))

  if items.last() is some(last) {
    rest = items[..items.size - 1]
    sum_by_counts(rest, limit, value)
    sum_differs_at(
      range_list(0, limit),
      last,
      item => items.count_of(item) * value(item),
      item => rest.count_of(item) * value(item),
    )
  }
}

proof fn due_spikes_cross(traffic: Traffic) {
  claim every index in 0..traffic.network.connections.size {
    waiting(traffic.ring, 1, group_start(traffic.network, index))
      == crossings(traffic.network, traffic.history, index)
  }
}

spec fn is_tapped(taps: Taps, network: Network, index: Int, cell: Int) -> Bool {
  leads_to(network, index, cell) and taps.skips.get(index) == 0
}

// `due` lists each tapped connection once for each of the spikes that are waiting for its group.
spec fn has_tapped(due: Due, taps: Taps, network: Network, spikes: [Spike]) -> Bool {
  every cell: CellId {
    every index: Int {
      due.to(cell).count_of(index)
        == if is_tapped(taps, network, index, cell) {
          starting_at(spikes, group_start(network, index))
        } else {
          0
        }
    }
  }
}

// `due` has gained the tapped connections of the group at `start` that come before `end`.
spec fn has_gained(
  due: Due,
  before: Due,
  taps: Taps,
  network: Network,
  start: Int,
  end: Int,
) -> Bool {
  every cell: CellId {
    every index: Int {
      due.to(cell).count_of(index) - before.to(cell).count_of(index) == Int(
        index < end and is_tapped(taps, network, index, cell) and is_in_group(network, index, start)
      )
    }
  }
}

pub proof fn due_adds_up(due: [Int], network: Network, history: History, cell: Int) {
  require are_due(due, network, history, cell)
  claim due.sum(index => Int(network.connections[index].weight))
    == total_due(network, history, cell)
  claim (due.size > 0) == is_any_due(network, history, cell)

  sum_by_counts(due, network.connections.size, index => weight_for(network, index, cell))
}
