// Adds up the spikes that reach each cell on one tick, and lists the cells that they woke.
//
// This is why the order of a tick's spikes doesn't matter. That rule is claimed on
// `Processor.stimulate` and `Processor.run_tick`, by which a cell runs once, on their exact sum.
import ./level { Level }
import ./network { CellId }

// A sum is exact, and is only clamped when its cell runs. Clamping as each spike came would make
// their order matter. It's none for a cell that no spike has reached.
pub type Inbox { pub readonly sums: List<Int?>, pub readonly awake: List<CellId> }
  // The cells that will run are those that a spike has reached, and each is listed once.
  claim every cell: CellId {
    @awake.count_of(cell) == if cell < @sums.size and @sums[cell] is not none { 1 } else { 0 }
  }
  claim every index, sum in @sums { sum is none or index <= CellId.max_value() }

pub fn Inbox.new(cells: Size) -> Inbox { Inbox { sums: List<Int?>.filled(cells, none), awake: [] } }

pub fn Inbox.add(edit self, cell: CellId, weight: Level) {
  require cell < @sums.size
  claim @sums.size == old @sums.size
  claim @sums[cell] is some(sum) and sum == ((old @sums)[cell] else 0) + weight
  claim every other in 0..@sums.size {
    if other != cell { @sums[other] == (old @sums)[other] }
  }

  if @sums[cell] is none { @awake.push(cell) }
  @sums[cell] = (@sums[cell] else 0) + weight
}

// Removes a cell that's awake, and returns it with its sum.
pub fn Inbox.pop(edit self) -> (CellId, Int)? {
  claim (result is none) == (old @awake.size == 0)
  claim if result is none {
    @sums == old @sums and every sum in @sums { sum is none }
  }

  claim if result is some((cell, sum)) {
    (old @sums)[cell] == sum and @sums == (old @sums).with_item_at(cell, none)
  }

  cell = try @awake.pop()
  (cell, @sums[cell].take() else panic("a cell that's awake has a sum"))
}

test "strong spikes that cancel out still wake their cell, once" {
  var inbox = Inbox(3)
  for weight in [30_000, 30_000, -30_000, -30_000] { inbox.add(1, Level(weight)) }
  expect inbox.pop() is some((1, 0))
  expect inbox.pop() is none
}
