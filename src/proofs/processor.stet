// Why the order in which the woken cells run makes no difference to a tick.
part of processor

// The cell has run on `sum`, and fired `spikes` times. If there's no sum, it has been left alone.
spec fn has_run(
  cell: Cell,
  before: Cell,
  sum: Int?,
  spikes: Int,
  network: Network,
  now: Tick,
) -> Bool {
  input = sum else return cell == before and spikes == 0
  run = before.run_at(network, now, input)
  cell == Cell { ..before, registers: run.kept(), as_of: now } and spikes == Int(run.fired)
}

// What it will cost to run a cell on the sum that's waiting for it.
spec fn pending_cost(cells: [Cell], sums: [Int?], network: Network, now: Int, id: Int) -> Int {
  if 0 <= id < min(cells.size, sums.size) and sums[id] is some(input) {
    cells[id].run_at(network, now, input).instructions
  } else {
    0
  }
}

spec fn all_pending_cost(cells: [Cell], sums: [Int?], network: Network, now: Int) -> Int {
  range_list(0, cells.size).sum(id => pending_cost(cells, sums, network, now, id))
}

proof fn one_less_pending(cells: [Cell], sums: [Int?], network: Network, now: Int, id: Int) {
  require 0 <= id < cells.size, sums.size == cells.size

  spec rest = sums.with_item_at(id, none)
  claim all_pending_cost(cells, sums, network, now)
    == all_pending_cost(cells, rest, network, now) + pending_cost(cells, sums, network, now, id)

  sum_differs_at(
    range_list(0, cells.size),
    id,
    each => pending_cost(cells, sums, network, now, each),
    each => pending_cost(cells, rest, network, now, each),
  )
}
