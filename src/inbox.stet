// Adds up the spikes that reach each cell on one tick, and lists the cells that they woke.
import ./level { Level }
import ./network { CellId }

// A sum is exact, and is only clamped when its cell runs. Clamping as each spike came would make
// their order matter. It's none for a cell that no spike has reached.
pub type Inbox { pub readonly sums: List<Int?>, pub readonly awake: List<CellId> }
  // The cells that will run are those that a spike has reached, and each is listed once.
  claim every cell: CellId {
    @awake.count_of(cell) == if cell < @sums.size and @sums[cell] is not none { 1 } else { 0 }
  }
  claim every index, sum in @sums { sum is none or index <= CellId.max_value() }

pub fn Inbox.new(cells: Size) -> Inbox { Inbox { sums: List<Int?>.filled(cells, none), awake: [] } }

pub fn Inbox.add(edit self, cell: CellId, weight: Level) {
  require cell < @sums.size
  claim @sums.size == old @sums.size
  claim @sums[cell] is some(sum) and sum == ((old @sums)[cell] else 0) + weight
  claim every other in 0..@sums.size {
    if other != cell { @sums[other] == (old @sums)[other] }
  }

  if @sums[cell] is none { @awake.push(cell) }
  @sums[cell] = (@sums[cell] else 0) + weight
}

// Removes a cell that's awake, and returns it with its sum.
pub fn Inbox.pop(edit self) -> (CellId, Int)? {
  claim (result is none) == (old @awake.size == 0)
  claim if result is none {
    @sums == old @sums and every sum in @sums { sum is none }
  }

  claim if result is some((cell, sum)) {
    (old @sums)[cell] == sum and @sums == (old @sums).with_item_at(cell, none)
  }

  cell = try @awake.pop()
  (cell, @sums[cell].take() else panic("a cell that's awake has a sum"))
}

pub data Arrival { cell: CellId, weight: Level }

// What a cell has after some calls of `add`. It's only here to state the rule about order.
pub fn sum_after(cells: Size, arrivals: [Arrival], cell: CellId) -> Int? {
  require cell < cells, arrivals.all(arrival => arrival.cell < cells)
  claim never panics
  claim (result is none) == arrivals.all(arrival => arrival.cell != cell)
  claim (result else 0) == arrivals.sum(arrival => share(arrival, cell))

  var inbox = Inbox(cells)
  for done, next in arrivals {
    invariant every sum in inbox.sums { -32_768 * done <= (sum else 0) <= 32_767 * done }

    inbox.add(next.cell, next.weight)
  }

  inbox.sums[cell]
}

pub spec fn share(arrival: Arrival, cell: CellId) -> Int {
  if arrival.cell == cell { arrival.weight } else { 0 }
}

pub proof fn order_is_ignored(cells: Size, arrivals: [Arrival], shuffled: [Arrival], cell: CellId) {
  require cell < cells, arrivals.all(arrival => arrival.cell < cells)
  require is_permutation(arrivals, shuffled)
  claim sum_after(cells, arrivals, cell) == sum_after(cells, shuffled, cell)
}

test "strong spikes that cancel out still wake their cell, once" {
  var inbox = Inbox(3)
  for weight in [30_000, 30_000, -30_000, -30_000] { inbox.add(1, Level(weight)) }
  expect inbox.pop() is some((1, 0))
  expect inbox.pop() is none
}
